# Chair Rent

A web app for one barbershop. Barbers pay the shop a cut of their takings, up to a weekly ceiling for each chair. They enter each day's takings, and see what they owe and how much more they must take before the rest is theirs. On a day off they can lend their chair, and the guest's rent comes off their ceiling. The owner sets the terms, gives out the chairs, and records who has paid, bill by bill or by settling up with a barber in one sum. From a week's floor they can correct takings, record who covered a chair, and close the week to make its figures final. Each week keeps a history of what was changed. NOTES.md has the rules.

Takings are private to their barber and the owner, with one exception that the owner accepts. A ceiling drops by the guests' rent, so a lender, or a guest whose day has come or who has a payment on that bill, can work that rent out. That gives away what a guest took, and with several guests, so does watching it drop from day to day. The owner's reasons are shown as they were typed, and every barber reads the one for a reopening.

    ADMIN_EMAIL=you@example.com ADMIN_PASSWORD=choose-a-password stet run

Open http://127.0.0.1:8080, sign in with those, and follow the three steps on the screen. Until mail is set up, each invitation's link is printed in the terminal.

## What's proved
For every change that the server saves, including any kind that's added later (src/rules.stet and src/validity.stet):
- The payments on record for a chair's week, less its refunds, never pass its ceiling, whether it's the payments or the terms that change.
- A barber is never refunded more than they paid on a bill.
- The terms of a week that's over or has a payment never change. Once there are takings, a new time zone can't bring back a week that's over.
- Who had a chair in a week that's over never changes. Their name can, by a rename or a second invitation to their address. Someone whose invitation is withdrawn goes on being shown by the name that they had.
- Neither the percentage nor the ceiling goes up for a week that has takings.
- A barber has at most one regular chair in any week.
- Only a chair's regular barber can offer it, and only they or the owner can withdraw the offer. It never outlives their time in the chair. Recording a guest makes no offer, and nor does freeing them.
- A day gets a guest only while it has none. Either they take an offer themselves, or the owner records them once the day has passed. Only that guest or the owner can free it again.
- Once a guest's day has come, only the owner can free it, and never while it has takings. A new time zone can't put it back in the future.
- A lent day that has passed stays as it was, and a new time zone can't bring it back. There are two exceptions. The owner can record or free its guest, and an offer that nobody took goes if its lender has takings for that day or loses the chair for that week.
- Only a barber or the owner can enter or change that barber's takings, and never for a day that hasn't come. Takings that are changed stay their barber's. Only the owner changes the terms, the chairs and the payments.
- Only the owner closes or reopens a week. It's closed only once it's over, and each guest's day in it has takings.
- While a week is closed, its takings, guests, terms and regular barbers never change, and a new time zone can't bring it back. That its rents then stay the same, whatever is paid, is only tested.
- Every change to takings leaves exactly one line in its week's history. So does each guest whom the owner records or frees, and each closing and reopening. A booking that's canceled because its chair changes hands needs none.
- A new line is true: it has who made the change, the shop's date and time, and any barber, chair, day and amounts that changed. It has a reason if it's for someone else's takings, a recorded guest or a reopening. No line is ever changed or removed.
- Nobody is given a name that someone else has, and no chair is given another's. That ignores case, the characters that Unicode marks as ignorable, and the number and kind of spaces. No new name looks blank, or has a character that controls the direction of text. Names that are already saved can stay, so an old one can still clash, even once its case is changed, or draw the text after it backwards. Letters from different alphabets that look alike, such as a Latin A and a Cyrillic А, are still allowed, so two names can look the same that way.

For each bill that the server sends, in a barber's week, the floor, a list or a statement (`Bill.agrees_with` in src/bills.stet):
- It has its week's terms, and all its own barber's takings in that chair in that week. It's marked as closed just when that week is.
- Its rent is the shop's percentage of that, rounded down, or the barber's ceiling if that's lower. That ceiling is never over the week's, or below zero.
- Taking the amount that's left to take reaches that ceiling, and a cent less doesn't.
- What's paid is that barber's payments less their refunds, and what's due is the rent less that.

For a chair's bills in a week, as they're worked out (`bills.for_chair` and `access.charges`):
- They never add up to more than that week's ceiling.
- The lender's ceiling is the week's, less the guests' rent. A guest's is the week's, less the rent of the guests who pay before them. It's the same whoever is looking.
- If the week has terms and the chair a regular barber, everyone with takings or payments there has exactly one bill.

It's only tested that each screen is sent those same bills, with those ceilings, and that the guests pay in the right order.

For a settling that's accepted (`settle_up` in src/payments.stet):
- All that the shop has been paid, less its refunds, moves by exactly the sum that the owner's page sent.
- What's paid on each bill in the page's list moves by the balance that the page sent for it. What's paid on any other bill stays as it was, and nobody else is charged or refunded.

It's only tested that those are the bills' true balances, and that the list leaves none out, so that the barber ends with nothing due.

Terms that are accepted (`set_terms` in src/shop.stet) apply from the week that the page sent, and no earlier week's change. They're accepted only if it's still the week in which the page says that the form was begun. That the page sends the dates that the owner saw is only tested.

Withdrawing an invitation (`withdraw` in src/people.stet) changes nobody's name as it's shown, and none of the terms, chairs, lent days, takings, payments, closings or history. That the screens then stay the same is only tested.

For what a barber can see:
- Each bill in their week, a list or a statement is their own. They're also that chair's regular barber, or one of their days there has come, or they have a payment on it (`Bill.may_be_shown_to`).
- Each line of history in their week is about their own day, or is a closing or a reopening (`Line.may_be_shown_to`).
- Saved takings, payments and lines can be read only by the checks on each change, and by src/access.stet, which gives a barber just their own and those lines.
- A guest's rent and ceiling don't depend on what the lender took (src/rent.stet).

It's only tested that a barber can't work out more from other replies, beyond what a ceiling gives away.

### Where the proofs stop
- They trust Stet's store and sign-in, and that the clock never goes back. They also trust the code that finds the shop's date and time, a chair's regular barber, a day's guest, whether a week is closed and a role's rank, and that looks up, compares and judges names (`Shop.clock`, `State.regular_of`, `State.guest_in`, `State.is_closed`, `Role.rank`, `account.name_of`, `unicode.name_key`, `spelling.key`, `naming.looks_blank` and `naming.turns_text`). They say nothing of a call that panics.
- They say that a change breaks no rule. They don't say that it accepts a valid request or, apart from a settling's amounts, that it saves what was asked. So it's only tested that a single payment is for no more than is due, and that a payment or a settling is dated today and recorded once.
- Some start from valid data, which a new shop is proved to have. Data that another release saved is checked when the server starts.
- They end at the server's reply, and cover nothing on the page or in the spreadsheet.

## What's only checked at run time
The rules in the first list above are also checked on every change. These are checked, but not proved:
- A day's takings belong to whoever had the chair, and a day that's still on offer has none.
- Nobody borrows two chairs on one day, or has takings in two.
- Only the owner can set someone else's name.
- Nobody joins while their invitation is stopped. That the right ones are stopped is only tested.

## What's only tested
src/random_weeks.tests plays 5,760 calls on both the server and a plain model of NOTES.md (src/plain_shop.tests). It covers:
- That a valid call about the terms, a chair's barber, a lent day, takings, a payment, a settling, a correction, a recorded guest or a closing is accepted and does what it should, and that any other is refused for a true reason.
- That guests pay in the order of their first day, and that a barber works in one chair a day.
- Which bills each list has, a statement's days, a barber's week, the list of lent days, and what the floor offers to free, correct, record or close.
- That each person gets all their lines, in order, and that the days off listed before a closing are right.

Other tests cover:
- Finding the shop's date, the accounts, adding and removing chairs, and all that the page shows, including its warnings.
- That disabling an owner, or making them a barber, stops every earlier invitation and no other. src/invitations.tests plays 720 changes to the accounts against a plain model.
- That the search on Bills finds just the rows that show what was typed, for phrases drawn from the table itself.
- That the owner can correct or record someone who is disabled, and not someone who is only invited.
- That a shop which was saved before there was a history still opens. test/older_shop/ has one. So does one with names that would now be refused, which is in test/lookalike_shop/.
- That names are compared and judged rightly, for every ignorable character, space and direction control in Unicode.
- Races, stale screens, lost replies and crashes. A payment from an old screen is tried against each later state of its bill. A settling is recorded whole or not at all, and is refused if its list has changed.
- That no reply lets another barber work out what someone took in their own chair, what they've paid, or whether the owner corrected it.
- That no reply tells a barber who has only booked days to come what a guest took in that chair.

`stet prove` and `stet test` run these. The tests need Node 22.15 or later.

## The code
Start at src/state.stet, src/rules.stet, src/validity.stet and src/rent.stet. The other files in src/ export what the screens in site/src/ call, and share/ has what both sides use. Run `stet accept` after changing a saved type.

The page uses Stet's look, data table, dialogs, menus, tabs, toasts, combobox, avatars and icons. A week's days, the lent days, the days to free, the days off, the barbers to settle up with, the chairs and the people are plain lists and not data tables, since each is a few rows with no columns to compare. Bills keeps the data table's search box, but picks the rows itself, since the table looks for each word apart. The rent meter is drawn by hand, as Stet has no charts.

## Putting it online
For a hosting service, run `stet release --verify --target x86_64-linux-gnu` and then `stet deploy docker`, which adds a Dockerfile and out/backup. Ship everything in out/, and give it these settings. `stet doc DEPLOY BACKUPS` has the rest.
- HOST=0.0.0.0 serves other machines, and PORT is 8080 by default. HOSTS lists the names that people call it by, separated by commas, such as notes.example.com or a router's nas.lan or nas.fritz.box. The server refuses any other, apart from an address or a local name such as localhost.
- STET_BEHIND_PROXY=https says that a proxy in front of it handles TLS. With no proxy, as on a local network, set it to `none`. Passwords and cookies then travel unencrypted.
- DATA is the folder that it saves in, which has to be on a disk that lasts. After the first start, set DATA_THERE=1, so that it won't start empty if that disk is missing. Back it up with `out/backup --from FOLDER --to NEW_FOLDER`, and never with cp.
- ADMIN_EMAIL and ADMIN_PASSWORD add the owner. Use an address that's yours, since its mail can reset the password. If no owner can sign in, a new address adds another. Owners can demote or disable each other.
- SMTP is the mail relay's HOST:PORT, and SMTP_LOGIN is user:password@HOST if it needs a login. MAIL_FROM is the sender's address, and SITE_URL is where a mail's links lead.
