# Chair Rent

This web app works out the rent in one barbershop. Barbers pay the shop a cut of their takings, up to a weekly ceiling for each chair. On a day off they can lend their chair, and the guest's rent comes off their ceiling. Each barber sees what they owe, and how much more they must take before the rest is theirs.

The owner sets the terms, gives out the chairs and records who has paid. They can also correct takings, and close a week to make its figures final. NOTES.md has the rules.

## A week's rent, step by step
Start the server in this folder.

    ADMIN_EMAIL=you@example.com ADMIN_PASSWORD=choose-a-password stet run

Open http://127.0.0.1:8080, and sign in with that address and password. You're the owner.

1. **Set the terms.** In Setup, enter 30 as the shop's cut and 200 as the weekly ceiling, and press "Save terms".
2. **Invite two barbers.** In People, invite Ann at ann@example.com and Cy at cy@example.com. Until mail is set up, their links are printed in the terminal. Open each link in a browser or a profile of its own, choose a password, and sign in.
3. **Give out a chair.** In Setup, add a chair called Window. Press "Choose barber", pick Ann, and save.
4. **Lend a day.** As Ann, in My week, press "Lend" beside today, and then "Offer my chair". As Cy, in Lent days, press "Take", and then "Take it".
5. **Enter takings.** As Cy, in My week, enter 150 as today's takings. As Ann, press "Enter" beside an earlier day of the week, and save 900. On a Monday there's no earlier day, so she enters it tomorrow.
6. **Read what each barber owes.** As the owner, open Bills. Each barber reads their own bill in My week.

| Barber | Takings | The shop's 30% | Their ceiling | They owe |
|-|-|-|-|-|
| Cy, the guest | $150.00 | $45.00 | $200.00 | $45.00 |
| Ann, the lender | $900.00 | $270.00 | $155.00 | $155.00 |

Cy's $45 comes off Ann's ceiling, so she pays $155, and the shop gets $200 for the chair.

## Limits on privacy and on names
Takings are private to their barber and the owner, with one exception that the owner accepts. A ceiling drops by the guests' rent, so a lender, or a guest whose day has come or who has a payment on that bill, can work that rent out. That gives away what a guest took, and with several guests, so does watching it drop from day to day. The owner's reasons are shown as they were typed, and every barber reads the one for a reopening.

Letters from different alphabets that look alike, such as a Latin A and a Cyrillic А, are allowed, so two names can look the same that way. A name that an older release saved can stay, so it can still clash with another, even once its case is changed, or draw the text after it backwards.

## What's proved
`stet prove` proves these of every change that the server saves, including any kind that's added later. They're also checked as each change is saved. src/rules.stet has the whole list.
- **The ceiling holds.** The payments for a chair's week, less its refunds, never pass its ceiling. A barber is never refunded more than they paid on a bill.
- **The past stays as it was.** A week's terms never go up once it has takings, and never change once it's over or has a payment. Who had a chair in a week that's over never changes, though their name can. A closed week's takings, guests, terms and regular barbers never change.
- **A lent day has one lender and one guest.** A barber has at most one regular chair in a week, and only they can offer it. A day gets a guest only while it has none. Once a guest's day has come, only the owner can free it, and never while it has takings.
- **Only the right person acts.** Only a barber or the owner changes that barber's takings, and never for a day that hasn't come. Only the owner changes the terms, the chairs and the payments, or closes or reopens a week.
- **The history is true.** Every change to takings, each guest whom the owner records or frees, and each closing and reopening leaves one true line. No line is ever changed or removed.
- **Names are kept apart.** Within the limits above, nobody is given someone else's name, and no chair is given another's. No new name looks blank or controls the direction of text. Someone whose invitation is withdrawn goes on being shown by the name that they had.

It also proves these of the bills, and of two of the owner's jobs.
- **Each bill that's sent adds up.** It has its week's terms, and all its barber's takings in that chair. Its rent is the shop's percentage, rounded down, or the barber's ceiling if that's lower. What's left to take is exact to the cent, and what's due is the rent less what has been paid.
- **A chair's bills share its ceiling.** As they're worked out, they never add up to more than the ceiling, and the lender's ceiling is the week's less the guests' rent. It's only tested that each screen is sent those same bills, and that guests pay in the right order.
- **A barber is sent only their own bills,** and only their own lines of history, with the closings and reopenings. A guest's rent and ceiling don't depend on what the lender took. It's only tested that other replies give away no more than a ceiling does.
- **Settling up records the sums that the owner's page sent,** and charges or refunds nobody else. It's only tested that those are the true balances, and that none is left out.
- **New terms apply from the week that the page sent,** and change no earlier week. It's only tested that the page sends the dates that the owner saw.

The proofs say that a change breaks no rule, and not that a valid request is accepted. They end at the server's reply, so they cover nothing on the page or in the spreadsheet, and they say nothing of a call that panics. They trust Stet's store and sign-in, and that the clock never goes back. They also trust the code that finds the shop's date and time, a chair's regular barber, a day's guest, whether a week is closed and a role's rank, and that looks up, compares and judges names. Some start from valid data, which a new shop is proved to have. Data that another release saved is checked when the server starts.

## What's only tested
Four rules are checked on every change, but aren't proved. A day's takings belong to whoever had the chair. Nobody borrows two chairs on one day, or has takings in two. Only the owner can set someone else's name. Nobody joins while their invitation is stopped.

`stet test` runs the tests, which need Node 22.15 or later.
- src/random_weeks.tests plays 5,760 calls on both the server and a plain model of NOTES.md. That tests that a valid call is accepted and does what it should, that any other is refused for a true reason, that each list has the right bills and days, and that a closed week's rents stay the same.
- src/invitations.tests plays 720 changes to the accounts against another model, to test that the right invitations are stopped.
- Other tests cover the example above, the accounts, all that the page shows, the search, the shop's date, the comparing of names, and opening shops that older releases saved. They also try races, stale screens, lost replies and crashes.

## The code
Start at src/state.stet, src/rules.stet and src/rent.stet. Most other files in src/ export what the screens in site/src/ call, and share/ has what both sides use. AGENTS.md has advice on changing it.

The page uses Stet's look, data table, dialogs, menus, tabs, toasts, combobox, avatars and icons. The lists of days, barbers, chairs and people aren't data tables, since each is a few rows with no columns to compare. Bills keeps the data table's search box, but picks the rows itself, since the table looks for each word apart. The rent meter is drawn by hand, as Stet has no charts.

## Putting it online
For a hosting service, run `stet release --verify --target x86_64-linux-gnu` and then `stet deploy docker`, which adds a Dockerfile and out/backup. Ship everything in out/, and give it these settings. `stet doc DEPLOY BACKUPS` has the rest.
- HOST=0.0.0.0 serves other machines, and PORT is 8080 by default. HOSTS lists the names that people call it by, separated by commas, such as notes.example.com or a router's nas.lan or nas.fritz.box. The server refuses any other, apart from an address or a local name such as localhost.
- STET_BEHIND_PROXY=https says that a proxy in front of it handles TLS. With no proxy, as on a local network, set it to `none`. Passwords and cookies then travel unencrypted.
- DATA is the folder that it saves in, which has to be on a disk that lasts. After the first start, set DATA_THERE=1, so that it won't start empty if that disk is missing. Back it up with `out/backup --from FOLDER --to NEW_FOLDER`, and never with cp.
- ADMIN_EMAIL and ADMIN_PASSWORD add the owner. Use an address that's yours, since its mail can reset the password. If no owner can sign in, a new address adds another. Owners can demote or disable each other.
- SMTP is the mail relay's HOST:PORT, and SMTP_LOGIN is user:password@HOST if it needs a login. MAIL_FROM is the sender's address, and SITE_URL is where a mail's links lead.
