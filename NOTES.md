# Notes

## Open questions
None.

## Rules that always hold
Rent and payments
- The shop never bills or collects more than the ceiling for one chair in a week. Nobody is billed more than the shop's percentage of what they took, or refunded more than they paid on a bill.
- A guest's rent lowers the lender's ceiling by as much, and the lender's bill no further than zero.
- A week's percentage and ceiling never go up once it has takings, even of 0, and never change once it's over or has a payment. New terms start on the date that the owner saw when they filled them in, or aren't saved.
- A settling records exactly the sum that the owner confirmed, whole and once or not at all, even if its reply is lost or the server stops. The barber then has nothing due, and nobody else's bills change.

Chairs and days
- A chair has at most one regular barber in a week, and a barber at most one regular chair. Who had a chair in a week that's over never changes.
- Only a chair's regular barber can offer it, and only they or the owner can withdraw the offer, which never outlives their time in the chair. Recording or freeing a guest offers nothing.
- A chair has at most one guest a day, and never its regular barber. Guests take their days themselves, but the owner can record one for a day that has passed.
- Only its guest or the owner can free a day. Once it has come only the owner can, and never while it has takings, even of 0.
- A lent day that has passed stays as it was, unless the owner records or frees its guest, or it's an offer that lapses.
- A day's takings belong to whoever had the chair, and stay theirs. A barber works in one chair a day. Only that barber or the owner can enter or change them, and never for a day that hasn't come.

Closed weeks and the history
- A week is closed only once it's over, and each guest's day in it has takings. Its takings, guests and rents then never change, even for the owner, until it's reopened.
- No new time zone brings back a closed week or a lent day that has passed, or puts off a guest's day that has come. Once the shop has takings or payments, none brings back any week that's over.
- Every change to takings leaves one true line in its week's history. So does each guest whom the owner records or frees, and each closing and reopening. No line is ever changed or removed, even if its bill goes.
- Changing someone else's takings, recording a guest and reopening a week each need a reason.

People
- A visitor sees only the shop's name and the sign-in form. Nobody joins without the owner's invitation. Once an owner who had joined is disabled or made a barber, no earlier invitation lets anyone in, whoever sent it, and enabling or promoting them revives none.
- The owner sees everything, and may have a chair too. Only the owner sets up the shop, its terms and its chairs, invites or names other people, records payments, settles up, and closes or reopens a week.
- A barber sees the terms, every lent day that's to come, and only their own takings, bills and payments. In the history they read only their own lines, and the closings and reopenings. Booking a day that hasn't come tells them nothing about anyone's takings.
- Nobody gets a name that someone else has, even someone who is disabled or only invited, and no chair gets another's. No new name looks blank, or has a character that controls the direction of text.
- Withdrawing an invitation changes nothing that a past week shows.

## Other rules
Where SPEC.md is silent and the owner has decided, a rule says "(owner)".

Weeks and terms
- A week runs from Monday to Sunday, in the shop's time zone. A shop with no takings or payments can correct its zone even if that brings back last week for some hours, whose terms and chairs can then be changed (owner).
- The percentage is a whole number from 1 to 100. An amount is at most 1,000,000, but a settling's sum has no limit. A new currency changes the symbol, and converts nothing.
- New terms, or a chair's new barber, start this week or next, cover all of that week, and replace any change that was planned. In a week with takings, neither figure can go up even if the other comes down, and the refusal says to start next week.
- If the week has turned since the owner first typed or chose anything in the terms, they're asked once to check them. Their figures stay, and the start goes back to the suggested week.

Rent
- The cut is worked out on a barber's whole week in a chair, and rounded down to the cent. No takings can be entered, and the floor shows no chairs, for a week before the first terms.
- A guest pays their cut even if the lender has reached the ceiling, and the shop refunds a lender who has then overpaid. Guests pay in the order of their first day in that chair that week, until the ceiling is reached (owner). So a lower percentage can leave a lender or a later guest owing more, though the chair's total never rises.
- A barber may have no chair, or have one and borrow another. A borrowed day's rent counts toward the lender's ceiling, and not their own (owner).

Chairs
- A chair can't change hands this week once it has takings or a payment, or a guest's day in it has come. Otherwise its new barber has the whole week, and the old one can't enter or be billed for days already worked, which the owner is warned of by name (owner). The days that the old barber had lent from then on are canceled.
- A chair can be removed only if no week has a barber in it. Otherwise it's left empty.

Lent days
- A day with no takings can be offered from today to a year ahead, with a note of up to 140 characters. It can be taken or withdrawn until it has passed, but not withdrawn once it's taken. An offer that nobody took stays on record, but lapses if its lender gets takings for that day or loses the chair that week (owner).
- A guest is warned, before taking a day, that once it has come they must ask the owner to free it. They aren't told if their day is canceled. If an offer is replaced while their press on Take is on its way, they get the new one (owner).
- A guest sees their bill once one of their days in that chair's week has come, or they have a payment on it. Until then they see their booked day and the terms.
- The owner frees a day of any open week from its floor, after confirming, unless its guest has changed since they saw it. A freed day is on offer again if it ever was, and its lender can enter takings. The bills are worked out without it, and all payments stay. The owner's freeing leaves a line even for a day that's to come, but a guest's giving it back, or its being canceled, leaves none.
- The owner can record a guest for a day that has passed, offered or not, if the chair has a regular barber that week, and no guest or takings that day. The guest can't have borrowed another chair or have takings that day. It's then like any guest's day.

Takings
- Takings can be changed whenever their week is open, however old, and even if they've been paid for (owner). The difference shows as owed or as a refund. A blank, or spaces alone, clears them, or if there are none, is refused.
- From a week's floor, the owner can enter, change or clear takings wherever that day's barber could, unless the amount or the barber isn't what they saw.
- The owner can correct or record someone who is disabled, but not someone who is only invited, though a guest can be recorded in that person's chair.

Closing and the history
- Weeks can be closed in any order. The owner is first shown the days that each regular barber could enter and hasn't, even one who is disabled or only invited, which count as days off. A refusal names any guests' days with no takings. Closing is also refused if the week's takings or guests have changed since the owner looked, even if they've been changed back.
- A closed week still takes payments, refunds and strikings out. The floor, My week and each bill say "Closed", and offer nothing that would be refused, and a barber is told to ask the owner. The spreadsheet's last column is "Closed", with "Yes" or "No".
- A week's history is oldest first, on its floor and in My week. A line has who did it, the shop's date and time then, and any amounts before and after. It shows people and chairs by the names that they have now, or a removed chair by the one that it had then. Saving the same amount adds no line, and a week from before there was a history starts open, with none.
- A reason is up to 140 characters, and not blank. Whoever reads a line reads its reason, so the form says who that is.

Bills and payments
- The app moves no money. The owner records each payment or refund, of up to what's due and dated today, unless the bill's balance or payments have changed since they saw it. They can strike out a mistake. If either would take a chair over its ceiling, whoever has overpaid has to be refunded first.
- "Last 3 months" has the weeks that began less than 91 days ago. A bill with nothing on it is left out of Bills and the spreadsheet, but a closed week lists every bill of each chair that has takings or payments (owner).
- The search on Bills finds a bill just when its row, as shown and read in order, contains what was typed as one phrase. That includes its badges, and not a hidden column. Case, extra spaces and invisible characters are ignored, and accents aren't. A match can't start or end between two digits. The totals and the download follow the search and the filters.
- Under "To settle", a barber reads their own sum, and the owner has "Settle up" for each person with a balance on any bill, in order of name, even one who is disabled or an owner, or whose balances cancel out. It lists all those bills, oldest week first and then by chair name, whatever the table's search and filters. Confirming records each balance as an ordinary payment or refund, which can be struck out by itself and adds no line.
- A settling is refused, and the new list shown, if its bills, balances or payments have changed, but not for a new name, a closing or a reopening. One that would take a chair over its ceiling is refused whole, naming the chair and the week. If two barbers hold each other up, one refund has to be recorded on its own bill (owner).

Names and accounts
- A person's name is up to 100 characters, and a chair's up to 30. Names are compared without their case, the characters that Unicode marks as ignorable, or the spaces around them. Any run of spaces, of whatever kind, counts as one, and accents count. A saved name that would now be refused may be kept, even through a second invitation.
- A rename, or a second invitation to someone's address, changes the name that past weeks show too. An owner that ADMIN_EMAIL adds is called "Owner", or "Owner 2" and so on if that's taken.
- Someone who is disabled can't sign in or be given a chair. Their bills, chair and lent days stay until the owner deals with them.
- Someone whose invitation was stopped stays on People as invited, and keeps any chair. Unless they're disabled, People names them until they're invited again or withdrawn. Any link that they're mailed tells them to ask the owner. Making a disabled owner a barber stops invitations again, but disabling them again doesn't, and nor does what was done under an older release.
- An invitation can't be withdrawn while its barber has a chair. Once it is, they leave People, and their name and address are free for a new person. The Barber filter on Bills lists them with anyone who has that name now. A name that an older release lost shows as "Someone".
