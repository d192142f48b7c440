# Notes

## Open questions
None.

## Rules that always hold
Who may see and do what:
- Nobody can sign up. A visitor can only sign in or choose a password by a mailed link, and an account begins with an invitation under People.
- An invitation under People lets nobody in if whoever sent it last has since been disabled or demoted. It's withdrawn, and enabling or promoting them doesn't bring it back.
- Every member sees every book with its group figures. Only a coordinator or an admin can change a book, or invite and disable parents, and only an admin gives out roles.
- Only a family's own parents can see or change its children, with their labels, books, weekdays, targets, days so far, reports and forecasts. The same goes for its breaks, which tell when the house is empty. No role makes a difference to that. README.md says what a member may still work out from the medians.
- Someone who has left a family, or was removed, is sent nothing more of its children or its breaks, even if they repeat an old call that was accepted or refused. So no refusal quotes a label or a break.

Families:
- Nobody gets into a family unless its first parent invited them, and they accepted while that parent was still in it and wasn't disabled. The first parent is the one who joined earliest, among those who are still in the family and aren't disabled.
- A family that has children always has a parent, and no parent, by leaving, leaves them without one who can sign in.

Figures:
- A chapter's height is the median of the study days of the children who finished it. A child has at most one report for each chapter.
- A pace compares a child's finished chapters with those same chapters for everyone else. The child's own reports are left out of the figures that they're judged by.
- A skipped chapter never counts as zero days, in a median or in a pace.
- The days to go are the unreported chapters, stretched by the pace, added up and rounded up once. A child who has chapters left is never told that they need no more days.
- A chapter's days so far come off its own stretched time, down to nothing, and never off another chapter's. They never move a median, a count of reports, a pace, a chapter's own estimate or a hill.
- No weekday, break or target moves a median, a pace or the days to go.

Dates:
- No date that's forecast for a child is in one of their breaks, on a weekday that they don't study that book, or after its finish date.
- "On track" is said exactly when the finish date is no later than the target, and adding the suggested weekdays always makes it so.

Books:
- Nothing that a coordinator does to a book loses a family's report, or moves it to another chapter.

## Other rules
Books:
- A book has from 1 to 200 chapters. A chapter that has a report can be renamed or moved, but not removed.
- A book that a child has started can't be deleted. It can be retired, and then nobody new can start it, while those who have started carry on.
- A book can't be given the title and edition of another, and a child can't be given the label of another in their family. Capitals are ignored, and any run of white space counts as one space.
- A child's card, the screen of their book, its tab's title and the question before removing it give the book's edition, if it has one, as in "Saxon Math (6/5)". The group's book screen and the editor have the bare title in their tabs and in "Delete …?".

Reports and days so far:
- A finished chapter took from 1 to 365 whole study days. Chapters can be reported in any order, and a skip can be reported ahead of time. The report form warns that a child's days can be worked out.
- A chapter that has no report can have from 1 to 365 whole days so far, which change only when a parent changes them. They're shown, entered and cleared in "Up next" and in the chapter table, even if the book is set aside or has no forecast. "How it's worked out" says so if a forecast has taken some off.
- While a chapter has a report, its days so far aren't shown or counted, and can't be changed. Clearing the report, or Undo, brings them back.
- Days so far follow their chapter if it's moved or renamed. They don't stop its removal, and then no longer count.
- Removing a child, or a child's book, deletes its reports and days so far, and the reports leave the medians. Setting a book aside keeps them.

Figures and hills:
- A median is shown with its count of reports. Brothers and sisters count among everyone else.
- A chapter that nobody else has finished is guessed at the book's middle chapter, and is marked as a guess. The middle chapter is the median of the chapters' medians, rounded down to a tenth of a day.
- A chapter's estimate is worked out, and drawn, to a tenth of a day. If that's five days or more, it's written in whole days, with halves rounded up.
- A hill bridges a chapter that was skipped or has no median, and doesn't dip there. If a child skipped every chapter, their card and their large hill say so.
- The dashed line of the others' median runs from the start of the first chapter that has one to the end of the last.

Dates:
- A child studies each book on at least one weekday, and on Monday to Thursday by default.
- Any parent can add, change and remove their family's breaks, which are listed by first day. A break has a name of up to 40 characters that isn't blank, and a first and a last day, both included. It's for every child, present and future, or for one, and then goes if that child is removed. Breaks may overlap, and a family can have 100.
- Breaks and targets take dates from 2000 through 2099.
- "Today" is the date on the reader's device. A screen that's just been opened, or a tab that's just been shown again, uses it at once. One that stays in view catches up within ten seconds, even if the clock jumps, and keeps what's been typed.
- The study days until a chapter is reached, and until it ends, are counted as the days to go are, over the unreported chapters before it and through it. It begins on the study date after the previous one ends, or on its own end if that's earlier. So if the next chapter has run over, it's dated on the next study date, and the one after it is 1 study day away.
- The chapter table and "Hard climbs ahead" show when a chapter begins and ends, and the second also names the child's breaks in between. No date after 9999 is shown, so a chapter that would end later shows only when it begins.
- A parent can set, change or clear a target for a child's book. A child who is on track is told how many study days they have to spare. Otherwise the page says how many they're short, the last unreported chapter that ends by then, and which weekdays to add: the unused ones in order from Monday, until the book fits, or else that all seven wouldn't do. Of a target before today, it says only that it has passed.
- A card shows the target, and whether it's on track, short or passed. A book that's done, set aside or without a forecast has no forecast dates and no verdict, but still shows its target.

Families:
- Someone who has no family begins one by adding a child or a break, or by inviting. A family can have up to 30 children and 20 open invitations.
- A parent who isn't first is shown whom to ask for an invitation. One stays open if its sender stops being first because an earlier parent is enabled, and any of the family's parents can withdraw it.
- An invitation to a family isn't mailed. It shows when the person with that address signs in, and its sender isn't told whether the address is a member's.
- An account is in one family at a time. To accept an invitation, a parent first has to leave any family that they share, or remove the children that they added alone. The breaks that they added alone are deleted, and they're warned first.
- A parent can leave a family that has another parent, and is told why if the children would have none who can sign in. They can remove a parent who joined after them, whatever the server's clock said at the time. Either way, the children and the breaks stay.
- When a parent leaves, is removed or is disabled, the invitations to the family that they sent are withdrawn for good.

Accounts:
- Members can change their own name, but not their address. An invitation to a family shows both, and so does the family's list of parents.
- Both kinds of invitation refuse the same addresses, such as one with a letter outside ASCII.
- A coordinator can disable even a family's last parent. A disabled parent stays in their family and is marked on its screen, and their reports stay in the medians.

Dialogs:
- Escape, or a click outside a dialog, asks before it discards what was entered there, and Cancel doesn't. Pressing "Clear the days" or "Clear the date" counts as entering something.

Data from earlier releases:
- What would be refused today is kept: twin books, twin labels, a family that's over a limit, and an account whose address couldn't be invited. A twin can be edited so long as it doesn't then match a third, and such a family can't add more.
- A child's book that was saved as three days a week is studied from Monday to Wednesday, and so on.
- An invitation under People that was saved without its sender stays open, whoever is disabled or demoted.
