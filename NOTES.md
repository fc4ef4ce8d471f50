# Notes

## Open questions
None. Those that the owner has settled are at the end.

## Rules that always hold
Rent
- The shop never bills or collects more than the ceiling for one chair in a week.
- A guest's rent lowers the lender's ceiling by as much, and the lender's bill no further than zero.
- Nobody is billed more than the shop's percentage of what they took.
- A barber is never refunded more than they paid on a bill.
- The percentage and the ceiling never go up for a week that has takings.
- Terms start on the date that the owner saw when they filled them in, or aren't saved.
- The percentage and the ceiling never change for a week that's over, or that has a payment on record.

Settling up
- The sum that the owner confirms is exactly the payments recorded, less the refunds. The barber then has nothing due, and nobody else's bills change.
- A settling is recorded whole and once, or not at all, even if its reply is lost or the server stops.

Chairs
- A chair has at most one regular barber in a week, and a barber has at most one regular chair.
- Who had a chair in a week that's over never changes. Once there are takings or payments, a week that's over stays over.
- Only a chair's regular barber can offer it, and an offer never outlives their time in the chair. Recording a guest offers nothing.
- A chair has at most one guest a day, and never its regular barber. Guests take their days themselves, but the owner can record one for a day that has passed.
- Once a guest's day has come, only the owner can free it, and never while it has takings.
- A lent day that has passed stays as it was, unless the owner records or frees its guest, or it's an offer that lapses (see below).
- A day's takings belong to whoever had the chair that day, and a barber works in one chair a day.

Closed weeks
- Only the owner closes or reopens a week. It has to be over, and each guest's day in it has to have takings.
- While a week is closed, none of its takings, guests or rents change, even for the owner, and no time zone brings it back.

History
- Every change to takings leaves one true line. So does each guest whom the owner records or frees, and each closing and reopening.
- No line is ever changed or removed, even if its bill goes.
- Changing someone else's takings, recording a guest and reopening a week each need a reason.
- The history never shows a barber anyone else's takings. They read only the lines about their own takings or their being recorded or freed, and the closings and reopenings.

People
- A visitor sees only the shop's name and the sign-in form. Nobody joins without the owner's invitation.
- Once an owner who had joined is disabled or made a barber, no earlier invitation lets anyone in, whoever sent it. Enabling or promoting them revives none.
- Withdrawing an invitation changes nothing that a past week shows.
- A barber sees their own takings, bills and payments, and nobody else's. They see the terms, and every lent day that's still to come.
- Booking a day that hasn't come tells a barber nothing about anyone's takings.
- Nobody gets a name that someone else has, and no chair gets another's. No new name, of a person or a chair, looks blank or has a character that controls the direction of text.
- Only a barber or the owner can enter or change that barber's takings, and never for a day that hasn't come. They stay that barber's.
- The owner sees everything, and may have a chair too. Only the owner sets the terms, gives out chairs, invites people, records payments and settles up.

## Other rules
- A week runs from Monday to Sunday, in the shop's time zone. That can't be changed to one where a lent day that has passed isn't over, or a guest's day that has come hasn't begun, or to one where it's still last week, if that week is closed or the shop has takings or payments.
- The percentage is a whole number from 1 to 100. No takings can be entered for a week before the first terms.
- The cut is worked out on a barber's whole week in a chair, and rounded down to the cent.
- New terms, or a chair's new barber, start this week or next, and replace any change that was planned. Terms that start this week cover all of it.
- If the week has turned since the owner first typed or chose anything in the terms, nothing is saved, and they're asked to check. Their figures stay, the start goes back to the suggested week, and the next press saves.
- While a week has takings in any chair, even of 0, neither its percentage nor its ceiling can go up, even if the other comes down. The refusal says to start next week. Either can come down until the week has a payment. A lower percentage lowers the guests' rent too, so a lender or a later guest who had reached their ceiling can then owe more, though the chair's total never rises.
- A chair can't change hands this week once it has takings or a payment, or a guest's day in it has come. When it changes hands, the days that its old barber had lent from then on are canceled.
- A chair can be removed only if it has never had a barber. Otherwise it's left empty.
- A day can be offered from today to a year ahead, unless it has takings. One that has passed can't be offered, taken or withdrawn.
- A lender can withdraw an offer until it's taken. A guest can give a day back until it has come, and it's then on offer again. The owner can do either for them. A guest is warned of this before taking a day, and once it has come is told to ask the owner.
- The owner can free a guest's day, however old, if it has no takings and its week is open, from that week's floor and after confirming. An entry of 0 counts as takings. It's refused if the day's guest has changed since the owner saw it.
- A past day that's freed is like any offer that nobody took, so its lender can enter takings. If it was never offered, no offer is left. The week's bills are worked out without that booking, and all payments stay.
- A guest sees their bill for a chair's week only once one of their days there has come, or they have a payment on it. Until then they see their booked day and the terms.
- Takings in a barber's own chair, for a day that they'd offered and that nobody took, withdraw the offer, whoever enters them.
- A blank, or spaces alone, clears a day's takings. If it has none, the barber is asked for an amount.
- Takings can be corrected whenever their week is open. If the bill was paid, the difference shows as owed or as a refund.
- From a week's floor, the owner can enter, change or clear takings wherever that day's barber could. It's refused if the amount or the day's barber isn't what the owner saw. An owner needs no reason for their own takings.
- The owner can record a guest for a day that has passed, offered or not, if the chair has a regular barber that week, and no guest or takings that day. The guest can't have borrowed another chair or have takings that day. It's then like any guest's day. The floor shows no chairs before the first terms, so it offers this only from then on.
- The owner can correct the takings of someone who is disabled, or record them as a guest, but not someone who hasn't accepted their invitation. A guest can be recorded in such a person's chair.
- A reason is up to 140 characters, and not blank. Whoever reads a line reads its reason, so the form says who that is.
- Weeks can be closed in any order. If guests' days have no takings, the refusal names them.
- Before closing, the owner is shown the days that each regular barber could enter and hasn't, even one who is disabled or only invited. They count as days off. Closing is refused if the week's takings or guests have changed since then, even if they've been changed back.
- In a closed week, payments, refunds and striking out go on. The floor, My week and each bill say "Closed", and offer nothing that would be refused for it. A barber is told to ask the owner. The spreadsheet's last column is "Closed", with "Yes" or "No".
- A week's history is oldest first, on its floor and in My week. A line says who did it, and the date and time that the shop had then. Saving the same amount adds none. A week from before there was a history starts open, with no lines.
- A line shows people and chairs by the names that they have now. A chair that has been removed goes by the name that it had when the line was written.
- The owner's giving back a guest's day that's still to come counts as freeing it, and leaves a line. A day that a barber gives back, or that's canceled when its chair changes hands, leaves none.
- The app moves no money. The owner records each payment or refund, of up to what's due, and can strike out one that was a mistake, unless a barber would be left with more refunded than they paid, or the chair over its ceiling.
- A payment or a refund isn't recorded if the bill's balance or its payments have changed since the owner saw it.
- If a payment would take a chair over its ceiling, the owner first has to refund whoever has overpaid.
- The search on Bills finds a bill just when its row, as shown and read in order, contains what was typed as one phrase. That includes its badges, and not a hidden column. Case, extra spaces and invisible characters are ignored, and accents aren't. A match can't start or end between two digits. The totals and the download follow the search and the filters.
- On Bills, under "To settle", the owner has a "Settle up" button for each barber with a balance on any bill, in order of name. That includes someone who is disabled, an owner who has bills of their own, and a barber whose balances cancel out. A barber reads their own sum there instead.
- Settling up lists all of that barber's bills that have a balance, oldest week first and then by chair name, whatever the table's search and filters. Confirming records each whole balance as an ordinary payment or refund, dated today, which can be struck out by itself. It adds no line to the history.
- A settling is refused if the list's bills, or their balances or payments, aren't those that the owner saw, and the new list is shown. A new name, or a week's closing or reopening, doesn't stop it.
- An amount is at most 1,000,000, but a settling's sum has no limit. Changing the currency changes the symbol, and converts nothing.
- A rename or an invitation is refused if someone else has that name, even someone who is disabled or only invited.
- Names of people, and of chairs, are compared without their case, the characters that Unicode marks as ignorable, or the spaces around them. Any run of spaces, of whatever kind, counts as one. Accents count.
- A person or a chair may keep a saved name that would now be refused, so that person can be invited again. One that clashes may also have its case changed.
- Someone whose invitation was stopped stays on People as invited, and keeps any chair. People names them until they're invited again or withdrawn, unless they're disabled. Their link tells them to ask the owner, and so does any that "Forgot your password?" mails them.
- Making a disabled owner a barber stops invitations again. Disabling one who is already disabled doesn't. An owner whom an older release disabled or made a barber has stopped none.
- Someone whose invitation is withdrawn leaves People, and their name and address are free for a new invitation, which is for a new person. Past weeks keep the name that they had, so the Barber filter on Bills lists them together with anyone who has it now. A name that an older release lost shows as "Someone".
- An owner that ADMIN_EMAIL adds is called "Owner", or "Owner 2" and so on if that's taken.
- Someone who is disabled can't sign in or be given a chair. Their bills, chair and lent days stay until the owner deals with them. An invitation can't be withdrawn while its barber has a chair.

### Settled by the owner
The brief is silent on these, and the owner has decided them.
- A guest pays their cut even if the lender has already reached the ceiling, and the lender's bill drops by as much. If the lender has paid already, the shop owes them the difference.
- If guests alone would pass the ceiling, they pay in the order of their first day in that chair that week, until it's reached. The lender then pays nothing.
- A barber who has a chair may borrow another. That day's rent counts toward the lender's ceiling, and not their own. A barber may also have no chair, and only ever be a guest.
- An offer that nobody took stays on record after its day, but lapses if its lender enters takings for that day, or the chair changes hands that same week.
- If a chair changes hands in midweek, its new barber has the whole week. The old one can't enter takings that they hadn't yet, and pays no rent on them. The owner is warned of that, with the barber's name, before giving away or emptying a chair from this week.
- A barber may change takings that have been paid for, however old, while their week is open. The earlier figure stays in its history.
- A guest isn't told when their day is canceled, or its offer has changed. A day just leaves their list if its chair changes hands. If an offer is replaced while their press on Take is on its way, they get the new one, with its own note and lender.
- Until the shop has takings or payments, a new time zone can bring back a week that's over, and isn't closed, for some hours, so that a new shop can correct its zone. That week's terms and chairs can then be changed.
- A bill with nothing on it, such as a guest's whose only day is 0, is left out of the list of bills and the spreadsheet until its week is closed. A closed week lists every bill of each chair that has takings or payments.
- A settling that would take a chair over its ceiling is refused whole, naming the chair and the week, until whoever has overpaid there is refunded. If two barbers each hold up the other, one refund has to be recorded on its own bill.
