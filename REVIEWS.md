# Reviews

## 8 January 2027, after "Count the chapter that's under way"
I found two small bugs, both on the page. I found no wrong count of days, no lost report, and no way to read or change another family's data, beyond what's listed for the owner. "Wren" is the child in TICKET.md's cases.

### What I tried
- **The built server.** 240 forecasts with random reports, skips and days so far all matched a model in exact fractions. I also tried a visitor, another family and an admin, a repeated call, eight saves at once, a kill and a restart, and odd labels, titles and addresses. With 30 children in four 200-chapter books, all their forecasts took 0.8 s.
- **Dates, in Chromium.** 25 random sets of weekdays, overlapping breaks, days so far and targets all matched a walk through the calendar. I also tried midnight at UTC+14, a target of 31 April, and dates past 9999.
- **Forms.** I tried odd numbers, double clicks, lost replies, Undo after the other parent's change, a chapter that's moved during typing, and a removed parent's open tabs. I looked at phone and desktop pictures.
- **Not tried:** backups, upgrading older data, and a real mail relay.

### Bugs
1. **An open tab keeps an old "today" for up to ten minutes, and can say "On track" when the child is short.**
   - Input: give Wren a target of 27 April. Open her page at 23:58 on Monday 1 March. At 00:07, go to "Our children" and back to her book.
   - Right answer: "1 study day short", with chapter 4 from 3 March, which is what a reload shows. NOTES.md says that study dates are "the days after today, on the reader's device".
   - It showed "On track", with chapter 4 from 2 March, which was that day.
   - It can be out by more than a day. I moved an open page's clock on a week, as a stand-in for a laptop that wakes from sleep. Twenty seconds later, and after changing screens, it still said "On track" with a chapter starting four days ago. A reload said "4 study days short". I didn't try a real sleep.
2. **Escape discards "Clear the days" without asking.**
   - Input: with 4 days so far on Wren's chapter 4, press "Change days so far", "Clear the days" and then Escape.
   - Right answer: "Discard what you've entered?", as after typing in that field. NOTES.md says that Escape asks before it discards what was entered.
   - The dialog closed at once, and the 4 days still counted.

### For the owner to decide
README.md or NOTES.md allows each of these, but each could hurt a family.
1. **A chapter that has run over counts for nothing, with no warning.** This is the open question in NOTES.md. A child who was 60 days into a last chapter of about 10 had 1 study day to go, so any target that leaves one study date is "On track". Should the page say that the chapter has run over?
2. **The medians give a forecast away,** though its screen says "Only your family can see this forecast." With two children in a book, Ann's took 3, 5, 4 and 8 days, and she was shown the other child's 9 and 20. That gives the other's exact forecast of 44 days. And five made-up children moved a median from 9 days to 365.
3. **A coordinator who is a later parent can get round "only the first parent invites".** Ann removed Cy from her family. Its other parent, a coordinator, disabled Ann, invited Cy and enabled Ann again. The invitation stayed open, and Cy accepted it and saw Ann's child.
4. **Removing a child's book doesn't warn that its days so far go.** With 12 days so far and no reports, it says just "That deletes 0 reports", and there's no Undo.
5. **A disabled last parent can't take their children's reports back.** They can't sign in, and the reports stay in the medians.
6. **Rounding a guess down adds up in a long book.** With 200 chapters, of which two had medians of 1 and 1.5 days, the forecast was 241 days. Without that rounding it's 250.

## 8 January 2027, a second look
I looked where the review above didn't, and found no new kind of bug. Its second bug is in one more dialog.

### What I tried
- **Upgrading.** I saved data with the first release (ab665aa), killed it and started this one, with a tab still open. Forecasts, sessions, days a week and a family of 32 children all came through. The old release then refused the data, and left it whole.
- **Damage.** The server refused to start on a journal that was cut short, had a bit flipped or was missing, on a folder that was in use, and on an empty one with DATA_THERE=1.
- **Mail and accounts,** through a stand-in SMTP relay without TLS. I tried refused addresses among good ones, a kill while the relay was down, used, replaced and withdrawn links, a password reset, and an ADMIN_EMAIL that's already a member's.
- **Changes under an open form, in Chromium.** The chosen book was retired, the chosen child was removed, a chapter was removed during a drag, and someone else changed the same report, break, weekdays or book. Nothing wrong was saved.
- **A shared device.** Back after signing out showed no label, and nor did another family's sign-in after a session had ended.
- **Size.** With 120 children and 72,000 reports, and nine tabs open, a report took under 0.2 s and a restart 0.7 s. I also tried odd line endings in a list of chapters, time zones west of UTC, and long titles on a phone and a tablet.
- **Not tried:** out/backup, since `stet deploy docker` needs a tool that this copy of Stet lacks, and a relay with TLS or a login.

### Bugs
1. **Escape also discards "Clear the date" without asking.**
   - Input: give Wren a target of 30 April. Press "Change the target", "Clear the date" and then Escape.
   - Right answer: "Discard what you've entered?". NOTES.md says that Escape asks before it discards what was entered.
   - The dialog closed at once, and the target stayed.

### For the owner to decide
Neither README.md nor NOTES.md rules these out, but each could hurt a family.
1. **The child who is furthest ahead can be "On track" on guesses alone.** In a book of 20 chapters, Lee took 1 day on the first and 10 on each of the next nine, and had no forecast. Another child then reported 1 day for the first. Lee's card changed to "10 study days to go", and "On track" for a target 16 study dates away. At 10 days a chapter, Lee needs 100. The book's screen says that the middle chapter stands in, but the card gives no warning. Should a forecast that's mostly guesses have a verdict?
2. **A disabled admin can come back through an invitation that they sent.** An admin invited a second address of their own as an admin, and was then disabled. The link still worked. The new account enabled the old one, and disabled the admin who had removed it. Disabling withdraws only invitations to a family. Should it withdraw those under People too?
3. **Two books with one title look the same to a family.** Jo started "Saxon Math" in editions 5/4 and 6/5. Both cards said just "Saxon Math", and the edition was nowhere on Jo's screen for 6/5. So a parent could report in the wrong book, or remove it with its reports.
4. **Two parents who have each added a child can't join without deleting one's reports.** Each was told "Remove the children that you've added first, or invite the sender to your family instead", though the other had already invited them. So only the first half of that advice works.
