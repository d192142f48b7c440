# Notes

## Open questions
None.

## Rules that always hold
Who may see and do what:
- A visitor sees only the sign-in page. People join when a coordinator invites them.
- A parent sees every book with its group figures, and their own family's children, reports, forecasts and breaks.
- A coordinator is a parent who also lists books and chapters, and invites and disables parents. An admin is a coordinator who also gives out roles. Neither sees any more of another family's children than a parent does.
- An invitation under People lets nobody in if its known sender has since been disabled or demoted.

Privacy:
- A child's label and forecast are shown only to that child's family. README.md says what a member may still work out from the medians.
- Only a child's family can add, change or remove the child, their books or their reports.
- Only a family can see or change its breaks, weekdays and targets. A break tells when the house is empty.
- Only a child's family can see or change their days so far.
- Only a family's first parent can invite anyone into it. That's the one who joined earliest, among those who are still in the family and aren't disabled.
- Nobody gets into a family unless one of its parents invited them, and they accepted while that parent was still in it and wasn't disabled.
- Someone who has left a family, or was removed, is sent nothing more of its children or its breaks, even if they repeat an old call, whether it was accepted or refused. So no refusal quotes a label or a break.
- A family that has children always has a parent.
- No parent, by leaving, leaves children without a parent who can sign in.

Figures:
- A chapter's height is the median of the study days of the children who finished it.
- A skipped chapter never counts as zero days, in a median or in a pace.
- A child's own reports are left out of the group figures that their pace is judged by.
- A pace compares a child's finished chapters with those same chapters for everyone else.
- A child who has chapters left is never told that they need no more days.
- A child has at most one report for each chapter.
- No weekday, break or target moves a median, a pace or the days to go.
- Days so far never move a median, a count of reports or a pace.
- A chapter's days so far come off its own stretched time, and never off another chapter's.
- With no days so far, the days to go are the unreported chapters, stretched by the pace and rounded up once.

Dates:
- No date that's forecast for a child is in one of their breaks, on a weekday that they don't study that book, or after its finish date.
- "On track" is said exactly when the finish date is no later than the target, and adding the suggested weekdays always makes it so.

Books:
- Only a coordinator can change a book or its chapters.
- Nothing that a coordinator does to a book loses a family's report, or moves it to another chapter.

## Other rules
- A finished chapter took from 1 to 365 whole study days. Chapters can be reported in any order, and a skip can be reported ahead of time.
- A parent can enter, change or clear the days so far for any chapter that has no report, from "Up next" or the chapter table, which both show them. They're from 1 to 365 whole study days, and change only when a parent changes them.
- What's left of a chapter is its stretched time less its days so far, or nothing if they're more. What's left of several is added up and rounded up once, to at least one study day. That gives the days to go and the days until a hard climb. So a chapter that has run over adds nothing. If it's the last one left, the child has 1 study day to go until it's reported. If it's up next, it's dated on the next study date, and the chapter after it is 1 study day away. A chapter's own estimate, whether it's steep, and the hill take no notice of days so far.
- "How it's worked out" says that days so far were taken off, if there's a forecast and an unreported chapter has some.
- While a chapter has a report, its days so far aren't shown or counted, and can't be changed. Clearing the report, or Undo, brings them back.
- Days so far follow their chapter if it's moved or renamed. They don't stop its removal, and then no longer count. A book that's set aside, or has no forecast, keeps and shows them. They go when the child, or the child's book, is removed.
- A book has from 1 to 200 chapters.
- A book can't be given the title and edition of another. Capitals are ignored, and any run of white space counts as one space. Twins that are already on the shelf keep their reports, and can be retired, given another subject or renamed, so long as that doesn't match a third book.
- A child's card, the screen of their book, its tab's title and the question before removing it give the book's edition after its title, as in "Saxon Math (6/5)". A book with no edition shows just its title.
- A median shows from the first report, with its count. The report form warns that a child's days can be worked out.
- Brothers and sisters count among everyone else. Only the child's own reports are left out.
- A chapter that nobody else has finished is guessed at the book's middle chapter, and is marked as a guess. The middle chapter is the median of the chapters' medians, rounded down to a tenth of a day.
- A removed child's reports are deleted, and leave the medians. Setting a book aside keeps its reports.
- A hill bridges a chapter that was skipped or has no median, and doesn't dip there. If a child skipped every chapter, their card and their large hill say so.
- A chapter that has a report can be renamed or moved, but not removed.
- A book that a child has started can't be deleted. It can be retired, and then nobody new can start it, while those who have started carry on.
- A family can have up to 30 children and 20 open invitations. One that already has more keeps them, but can't add another.
- A child can't be given the label of another in their family. Labels are compared as titles are, and two that already match can stay.
- A chapter's estimate is worked out to a tenth of a day. If that's five days or more, it's shown in whole days, with halves rounded up. The hill is still drawn from the tenths.
- The dashed line of the others' median runs from the start of the first chapter that has one to the end of the last.
- A child studies each book on at least one weekday, and on Monday to Thursday by default. A plan that was saved as three days a week is Monday to Wednesday, and so on.
- Any parent can add, change and remove their family's breaks, which are listed by first day. A break has a name of up to 40 characters that isn't blank, and a first and a last day, both included. It's for every child, present and future, or for one. Breaks may overlap, and a family can have 100.
- Removing a child removes the breaks that are theirs alone. When a parent leaves or is removed, the breaks stay.
- Someone who has no family begins one by adding a break. If a family's only parent accepts an invitation, its breaks are deleted, and they're warned first.
- A book's study dates are the days after today, on the reader's device, that are on its weekdays and in none of that child's breaks. With N study days to go, the finish date is the Nth.
- A screen that's just been opened, or a tab that's just been shown again, uses the device's present date. One that stays in view catches up within ten seconds, even if the clock jumps. What's been typed in a form stays.
- An unreported chapter ends after as many study dates as what's left of the unreported chapters through it takes, counted as above. It begins on the study date after the previous unreported chapter ends, or on its own end if that's earlier. The chapter table and the hard climbs show both dates, and a hard climb names the child's breaks between them.
- No date after 9999 is shown, so a chapter that would end later shows only when it begins.
- A parent can set, change or clear a target for a child's book. If the study dates through that day cover the days to go, the child is on track, with the rest to spare. Otherwise the page says how many they're short, the last unreported chapter that ends by then, and which weekdays to add: the unused ones in order from Monday, until the book fits, or else that all seven wouldn't do. Of a target before today, it says only that it has passed.
- A card shows the target, and whether it's on track, short or passed. A book that's done, set aside or without a forecast has no forecast dates and no verdict, but still shows its target.
- Breaks and targets take dates from 2000 through 2099.
- An account is in one family at a time. To accept an invitation, a parent first has to leave any family that they share, or remove the children that they added alone.
- A parent can leave a family that has another parent. While it has children, one of the others has to be enabled, or else the parent is refused and told why.
- A parent can remove a parent who joined after them, whatever the server's clock said at the time. When a parent leaves or is removed, the children stay, and the invitations that the parent sent are withdrawn.
- A parent who can't invite is shown whom to ask. Someone who has no family can begin one by inviting. An invitation stays open if its sender stops being the first parent because an earlier one is enabled. Any of the family's parents can withdraw it.
- An invitation to a family isn't mailed. It shows when the person with that address signs in, and its sender isn't told whether the address is a member's.
- Escape, or a click outside a dialog, asks before it discards what was entered there. Pressing "Clear the days" or "Clear the date" counts as entering something. Cancel doesn't ask.
- A coordinator's invitation refuses the same addresses as a family's, such as one with a letter outside ASCII. An account that already has such an address stays.
- When someone is disabled or given a lower role, each invitation that they sent under People and that hasn't been accepted is withdrawn, as by "Withdraw invitation". Its sender is whoever sent it last. Enabling or promoting them doesn't bring it back. An invitation from a release that didn't save senders stays.
- Members can change their own name, but not their address. An invitation to a family shows both, and so does the family's list of parents.
- A coordinator can disable even a family's last parent. A disabled parent stays in their family and is marked on its screen, and their reports stay in the medians. The invitations to the family that they sent are withdrawn, and don't come back if they're enabled.
