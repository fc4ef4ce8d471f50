# Chair Rent

A web app for one barbershop. Barbers pay the shop a cut of their takings, up to a weekly ceiling for each chair. They enter each day's takings, and see what they owe and how much more they must take before the rest is theirs. On a day off they can lend their chair, and the guest's rent comes off their ceiling. The owner sets the terms, gives out the chairs, and records who has paid. NOTES.md has the rules, and the questions that the brief left open.

    ADMIN_EMAIL=you@example.com ADMIN_PASSWORD=choose-a-password stet run

Open http://127.0.0.1:8080, sign in with those, and follow the three steps on the screen. Until mail is set up, each invitation's link is printed in the terminal.

## What's proved
For every mutation, including any that's added later (src/rules.stet):
- Recording or striking out a payment never leaves more collected for a chair's week than its ceiling.
- Only a chair's regular barber can offer it, and only they or the owner can withdraw the offer.
- A lent day is taken only while it's free, by the guest themselves. Only that guest or the owner can free it again.
- Only a barber can enter or change their own takings. Only the owner changes the terms, the chairs and the payments.

For the functions that work out a chair's week (src/rent.stet and src/billing.stet):
- Its bills never add up to more than the ceiling, and none is below zero.
- Each is the shop's percentage of the takings, or the barber's ceiling if that's lower. The lender's ceiling is the chair's, less the guests' rent.
- Taking the amount that's left to take reaches that ceiling, and a cent less doesn't.

The functions in src/access.stet give a barber only their own takings, bills and payments, and nothing else but the rules can look inside those rows.

## What's only tested
- Finding the shop's date, a week's terms, a chair's regular barber and each barber's takings for a week. The proofs rely on these.
- What has been paid and is still due on a bill, and all that the page shows.
- The other rules in src/rules.stet, which are checked on every change. One keeps the terms of a week that has a payment from changing, so that a ceiling can't be lowered under what has been collected.
- That the mutations accept what they should, and cope with races, stale screens, lost replies and crashes.
- That no reply lets another barber work out what someone took in their own chair.

`stet prove` and `stet test` run these. The tests need Node 22.15 or later.

## The code
Start at src/state.stet, src/rules.stet and src/rent.stet. The other files in src/ export what the screens in site/src/ call, and share/ has what both sides use. Run `stet accept` after changing a saved type.

The page uses Stet's look, data table, dialogs, menus, tabs, toasts, combobox, avatars and icons. A week's days, the lent days, the chairs and the people are plain lists and not data tables, since each is a few rows of buttons with no columns to compare. The rent meter is drawn by hand, as Stet has no charts.

## Putting it online
For a hosting service, run `stet release --verify --target x86_64-linux-gnu` and then `stet deploy docker`, which adds a Dockerfile and out/backup. Ship everything in out/, and give it these settings. `stet doc DEPLOY BACKUPS` has the rest.
- HOST=0.0.0.0 serves other machines, and PORT is 8080 by default. HOSTS lists the names that people call it by, separated by commas, such as notes.example.com or a router's nas.lan or nas.fritz.box. The server refuses any other, apart from an address or a local name such as localhost.
- STET_BEHIND_PROXY=https says that a proxy in front of it handles TLS. With no proxy, as on a local network, set it to `none`. Passwords and cookies then travel unencrypted.
- DATA is the folder that it saves in, which has to be on a disk that lasts. After the first start, set DATA_THERE=1, so that it won't start empty if that disk is missing. Back it up with `out/backup --from FOLDER --to NEW_FOLDER`, and never with cp.
- ADMIN_EMAIL and ADMIN_PASSWORD add the owner. Use an address that's yours, since its mail can reset the password. If no owner can sign in, a new address adds another. Owners can demote or disable each other.
- SMTP is the mail relay's HOST:PORT, and SMTP_LOGIN is user:password@HOST if it needs a login. MAIL_FROM is the sender's address, and SITE_URL is where a mail's links lead.
