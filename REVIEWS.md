# Reviews

## 2027-01-08, after "Settle up"
One small bug. I found no wrong sum, no chair over its ceiling, and no leak beyond the one that README.md names.

### Bug
**Withdrawing an invitation erases who had a chair in past weeks, even closed ones.**
- Input: on March 1, at 30% up to $200, invite Di, who doesn't accept, and give her the chair Back. On March 8, record Cy as its guest for March 2, have Cy enter $100, and close that week. Empty Back from March 8. On People, choose "Withdraw invitation" for Di. An owner who mistyped Di's address has to do this to invite her under her own name.
- Right answer: the first week still says that Back was Di's, or the withdrawal is refused. NOTES.md says that who had a chair in a week that's over never changes, and closing makes a week final.
- What it did: it withdrew her with no warning. The spreadsheet's rows `Di,Back,` and `Cy,Back,Di` became `Someone,Back,` and `Cy,Back,Someone`, and inviting Di again didn't bring the name back. With the week left open, the floor also says "Someone", and Cy reads "As Someone's guest in Back". No amount changes.

### For the owner to decide
- **Two barbers can block each other's settling.** Ann and Bo have each paid the $200 ceiling, and each then takes $100 as the other's guest that week. Both lists say "No money changes hands", and both are refused until one $30 refund is recorded on its own bill. The refusal names the chair and the week, but not who has overpaid. This is the open question in NOTES.md.
- **Two people can have names that look the same.** With an "Ann Lee" in the shop, Cy can become "Ann Lee" with two spaces, a no-break space, or a zero-width space at the end. "To settle" then has two rows for Ann Lee, one paying the shop $45 and one paid $15. A name can also be one invisible character (U+200E).
- **A guest's takings show through even when there are several guests.** README.md says that the ceiling gives them away with one other guest. Di was Wednesday's guest, behind Cy and Bo. Her ceiling fell by $45 on Thursday, when Cy had the chair, and by $72 on Friday, when Bo had it. That's Cy's $150 and Bo's $240.
- **A late confirmation can undo a striking out.** Settle Ann's $30, and strike that payment out. A second confirmation of the old list that reaches the server only now records the $30 again, since the list is as it was.
- **The search on Bills doesn't go by what the table shows.** "Guest", "Closed" and "$45.00" find nothing, and "Mar 1" also finds a bill from March 8. The totals and the download follow it.

### What I tried
- On the built server: all 41 calls but sign-in as a stranger and as a barber, three guests racing for a day, eight settlings at once, a repeat after a kill, amounts that are out of range, 3,000 edits in one week, and a data file cut short, which it refuses to open.
- On the page: amounts typed in English, German and French, a double press, a lost reply and a second press, a bill that turns into a refund under the payment form, a correction during a barber's edit, typing across midnight, a settling of 520 bills, an owner demoted with pages open, odd names in the filters and the spreadsheet, the calendar's ends, a phone's width, and 2,700 random steps.
- Two owners demoting each other at once, and ADMIN_EMAIL set to a barber's or an invited address.
- Two slips in a scratch copy, both of which `stet prove` passed: a statement with a ceiling and a rent of 0, and a settling whose balances are each $1 too high. README.md now says that those parts are only tested.
