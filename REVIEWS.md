# Reviews

## 2027-01-08, after "Settle up"
One small bug. I found no wrong sum, no chair over its ceiling, and no leak beyond the one that README.md names.

### Bug
**Withdrawing an invitation erases who had a chair in past weeks, even closed ones.**
- Input: on March 1, at 30% up to $200, invite Di, who doesn't accept, and give her the chair Back. On March 8, record Cy as its guest for March 2, have Cy enter $100, and close that week. Empty Back from March 8. On People, choose "Withdraw invitation" for Di. An owner who mistyped Di's address has to do this to invite her under her own name.
- Right answer: the first week still says that Back was Di's, or the withdrawal is refused. NOTES.md says that who had a chair in a week that's over never changes, and closing makes a week final.
- What it did: it withdrew her with no warning. The spreadsheet's rows `Di,Back,` and `Cy,Back,Di` became `Someone,Back,` and `Cy,Back,Someone`, and inviting Di again didn't bring the name back. With the week left open, the floor also says "Someone", and Cy reads "As Someone's guest in Back". No amount changes.

### For the owner to decide
- **Two barbers can block each other's settling.** Ann and Bo have each paid the $200 ceiling, and each then takes $100 as the other's guest that week. Both lists say "No money changes hands", and both are refused until one $30 refund is recorded on its own bill. The refusal names the chair and the week, but not who has overpaid. This is the open question in NOTES.md.
- **Two people can have names that look the same.** With an "Ann Lee" in the shop, Cy can become "Ann Lee" with two spaces, a no-break space, or a zero-width space at the end. "To settle" then has two rows for Ann Lee, one paying the shop $45 and one paid $15. A name can also be one invisible character (U+200E).
- **A guest's takings show through even when there are several guests.** README.md says that the ceiling gives them away with one other guest. Di was Wednesday's guest, behind Cy and Bo. Her ceiling fell by $45 on Thursday, when Cy had the chair, and by $72 on Friday, when Bo had it. That's Cy's $150 and Bo's $240.
- **A late confirmation can undo a striking out.** Settle Ann's $30, and strike that payment out. A second confirmation of the old list that reaches the server only now records the $30 again, since the list is as it was.
- **The search on Bills doesn't go by what the table shows.** "Guest", "Closed" and "$45.00" find nothing, and "Mar 1" also finds a bill from March 8. The totals and the download follow it.

### What I tried
- On the built server: all 41 calls but sign-in as a stranger and as a barber, three guests racing for a day, eight settlings at once, a repeat after a kill, amounts that are out of range, 3,000 edits in one week, and a data file cut short, which it refuses to open.
- On the page: amounts typed in English, German and French, a double press, a lost reply and a second press, a bill that turns into a refund under the payment form, a correction during a barber's edit, typing across midnight, a settling of 520 bills, an owner demoted with pages open, odd names in the filters and the spreadsheet, the calendar's ends, a phone's width, and 2,700 random steps.
- Two owners demoting each other at once, and ADMIN_EMAIL set to a barber's or an invited address.
- Two slips in a scratch copy, both of which `stet prove` passed: a statement with a ceiling and a rent of 0, and a settling whose balances are each $1 too high. README.md now says that those parts are only tested.

## 2027-01-08, a second look
No new bug. I looked where the review above didn't. The code hasn't changed since, so its bug still stands.

### For the owner to decide
- **New terms can start a week later than the owner chose.** At 23:58 on Sunday, March 7, type 40% in Setup and choose "Next week, from Mar 8". Press "Save terms" at 00:01. By then the choice has turned into March 15, and it's saved with no warning. Ann's $100 on March 8 is billed at 30%, and that week can no longer go up. A choice of "This week" is stopped instead.
- **Inviting an address that's already invited renames that person, with no warning.** Di is invited, and has Back, where Cy was a guest in a week that's now closed. Invite "Ed" with Di's address. The page says that the invitation is on its way. Ed now has Back, and the closed week has Ed's bill and Cy as Ed's guest. The form's role replaces hers too. No amount changes.
- **Striking out can ask for a refund that nobody is owed.** Ann pays the $200 ceiling, her guest Cy then enters $150, Ann is refunded $45, and Cy pays $45. Striking out Ann's payment says to strike out the refund first. Striking out the refund says "First refund whoever has overpaid", though nothing is due on either bill. NOTES.md has both refusals, but nothing tells the owner the way out, which is to strike out Cy's true payment first. Recording that again gives it today's date.
- **An owner's invitations outlast their being disabled.** One owner invites another address as an Owner, and is then disabled. That link still works, and whoever uses it is an owner. It has to be withdrawn on People too.
- **A barber's name can turn their sum backwards.** Ann adds an invisible U+202E to the end of her name. Under "To settle", the owner's "Ann pays the shop $90,799.81" is drawn as "Ann18.997,09$ pohs eht syap".
- **A new time zone can leave takings on a day that hasn't come.** A shop is still on UTC, and at 01:00 on Tuesday, March 2, Ann enters $100 for that day. The owner changes to America/New_York, where it's Monday evening. The $100 stays on her bill as Tuesday's, and neither of them can clear it until midnight there.

### What I tried
- A shop of 12 chairs and 14 barbers over ten years, with 7,306 bills. Every rent matched a model that I wrote apart from the code. Each call that I timed took under 0.1 seconds, including 13 settlings of about 520 bills. A scratch build with an earlier clock set up its terms, people and chairs, and the committed one did the rest.
- That shop in Chromium: sorting, filtering and downloading all its bills, eight languages, two forms for one day, Back with a dialog open, a name of 100 letters on a phone, two barbers on one device, a session that ends under a dialog, and an older copy of the data put back while pages were open.
- Accounts: wrong passwords, a changed password and a disabled owner across a restart, and invitations that have expired, been withdrawn or been disabled.
- A barber and a visitor fetching the owner's addresses, calls marked as cross-site, one request's key used by two people, odd addresses and time zones, and a second server on the same data.
- A full or failing disk while takings are saved, a settling confirmed offline while its bill changes, and a chosen day or barber that goes while its form is open.
- Not tried: `out/backup` and the Dockerfile, since `stet deploy` needs a tool that wasn't installed.
