# The Slow Chapters

A web app for one homeschooling cooperative. A coordinator lists the shared textbooks, and parents report the study days that each chapter took, or that it was skipped. For a chapter that's under way, they can enter the days so far. Each book is drawn as a range of hills, from each chapter's median. Each family sees its own children's pace, the hard climbs ahead and the study days still to go, with dates that follow the family's weekdays and breaks, and whether they'll meet a target.

    ADMIN_EMAIL=you@example.com ADMIN_PASSWORD=choose-one stet run

Open http://127.0.0.1:8080 and sign in with those. Add a book under Books, and invite parents under People. Their links are printed in place of mail. Parents can share their children under Family, where a family's first parent invites the others, and list their days off under Breaks. This needs Node 22.15 or later.

Admins give out roles, and can demote or disable each other. No role can see another family's children or breaks, but whoever runs the server can read its files.

**The app suits a cooperative whose members trust each other.** No child's label is sent outside their family. But a median shows from the first report, so a member may work out another child's days and forecast from the medians, or bend the medians with made-up children.

## How a forecast is made
Say that Wren spent 15 days on two chapters whose medians, without Wren, add up to 10. The chapters that are left add up to 21.5 days for the others, so Wren needs 21.5 × 15 / 10, which rounds up to 33.

Her *days so far* on a chapter come off that chapter's stretched time, before the sum is rounded. With 2 on one that stretches to 4.5, she needs 31. With 30 on it, she needs 28, since it has nothing left and takes nothing off the others. She needs at least one day until every chapter is reported.

With no chapter to compare yet, a child goes at the group's pace. If no other child has finished any of the book, there's no forecast. A chapter is steep from 1½ times the book's middle chapter, and gentle up to ⅔ of it.

Her *study dates* are the days after today that are on her weekdays for that book, and in none of her breaks. She finishes on the 33rd of those. The server sends only counts of days, and the page turns them into dates, since it knows the reader's today. NOTES.md has the other rules.

## What's proved, and what's tested
`stet prove` proves these for all inputs. It takes Stet's store and sign-in on trust, and says nothing of a call that panics.
- **Medians** (src/medians.stet). A chapter's figure is the median of its finished reports. Adding a skip doesn't move it, and adding a child's own report doesn't move the figures that they're judged by. Steep and gentle are just as above, so a chapter that's longer than a steep one is steep too.
- **Forecasts** (src/forecast.stet). A pace adds up just the chapters that both the child and someone else finished, so a skip doesn't move it. A chapter that nobody else has finished is guessed at the middle chapter, rounded down to a tenth of a day. What's left of an unreported chapter is its time, stretched by the pace, less its days so far, or else nothing. The days left are those added up and rounded up, and are zero only when no chapter is left. The days until a chapter begins, and until it ends, are worked out in the same way, and are never more than the days left. A chapter's own estimate is the nearest tenth of a day that isn't zero. Days so far move neither that nor the pace. They never make the days left more than without them, or fewer than if their chapter were skipped. With none, each count of days is just the chapters, stretched and rounded up.
- **What's served** (src/progress.stet, src/books.stet). A parent gets the forecast for each book that their family's children have started, and for no other. Each is built by those sums from that child's saved reports and days so far, and from the medians of all the other saved reports of the same chapters, so no weekday, break or target moves them. A chapter's days so far are sent just while it has no report. The medians on the shelf are from all the reports, so days so far move no median or count.
- **Reporting** (src/reports.stet). A report is accepted exactly when it's for a chapter of a book that the user's own child has started, and nobody has changed it unseen. It's saved as it was given, and no other report changes.
- **Days so far** (src/climbs.stet). They're accepted exactly when they're for an unreported chapter of a book that the user's own child has started, and nobody has changed them unseen. They're saved as they were given, and no other chapter's, no other part of a plan and no report changes. They're part of the child's plan, so what's said of plans below covers them, and a book that's just been started has none. That they outlast a report, and a coordinator's changes to the book, is only tested.
- **Plans and removals** (src/climbs.stet, src/children.stet). Starting a book, changing its weekdays or its target, or setting it aside saves just that, and changes no other plan and no report. Removing a child's book leaves every other plan and its reports, and removing a child leaves every other child's. That these calls are accepted when they should be is only tested.
- **Breaks** (src/breaks.stet, src/children.stet, src/family.stet). A parent's list has just their family's breaks, by first day. Adding, changing or removing one leaves the family's others as they were, and none is saved for another family's child. Removing a child removes just the breaks that are theirs alone. Accepting an invitation deletes a parent's breaks only if the call says how many they have. That these calls are accepted when they should be, that a change saves what was entered, that a first break begins a family, and that the page warns before it sends that number, is only tested.
- **Invitations to a family** (src/family.stet). Accepting one uses it up. Declining or withdrawing one ends just that one, and only if it's to the user's address or from their family.
- **Privacy** (src/access.stet, src/privacy.stet). Only two functions can get the right to read a saved child, plan, report or break. One returns it exactly when the user is a parent in that family, and the other returns a chapter's median and two counts. Changing a label, a plan with its weekdays, target and days so far, or a family's breaks makes no difference to an outsider's reply or refusal, when they ask for one forecast, one book, their children, their breaks, their family or their invitations. That doesn't cover timing, or what can be worked out from the medians (see above).
- **Changing** (src/state.stet), for every mutation. Only a coordinator changes a book, and such a change touches no report. Only a family changes its own children, plans, reports and breaks, or invites and removes its parents. When a parent leaves others behind, the breaks stay, and no breaks are ever left without a parent. Nobody joins others' family without an invitation to their address, which is never edited. A parent can't invite if they're disabled, or if the family has an earlier parent who isn't. A parent can't remove one who joined before them, and children always have a parent. When a parent leaves or is removed, any children keep one who isn't disabled. That the first parent can invite, and that a parent can leave when the rules allow it, is only tested. No child or invitation is added past a family's limit, as the store's indexes count them. Where a family is begun, the proof rests on a check, made on every call, that its id is new.
- **Nothing is stranded** (src/valid_state.stet). After every mutation, each plan has its book and its child, and each report has its plan and its chapter, all in one family. The proofs above about plans and reports rest on this. Rows that come from another release or a backup are checked for it when the server starts.
- **Dates** (site/src/timetable.stet, site/src/schedule.stet). The finish date, and the days on which each chapter begins and ends, are the study dates that a walk through the calendar would reach, and each is there unless it's after the year 9999. None is in one of the child's breaks, on a weekday that they don't study that book, or after the finish date. A book has no timetable to take dates or a verdict from if it's done, set aside or without a forecast. Which breaks a hard climb names is only tested.
- **Targets** (site/src/schedule.stet). A child is on track exactly when the finish date is no later than the target, and the days to spare or short are exact. A target has passed exactly when it's before today. Adding the suggested weekdays always puts the child on track, and if all seven are said not to do, no choice of weekdays would. That the suggestion goes from Monday and stops as soon as it can, and which chapter the child gets through, is only tested.
- **The rest of the page** (site/src/outlook.stet). The hard climbs are just the steep chapters that have no report. An estimate of five days or more is rounded from its tenths to the nearest whole day. That the hard climbs are in order is only tested. So is that the screens pass these functions, and those for dates and targets, the right figures and show their answers.

That an invitation to a family is from one of its parents, goes when they do, and lets nobody in if they're disabled, is checked on every save, and not proved.

The rest is only tested, by `stet test --scripts`:
- No reply by any route depends on a label, a plan or a break, for another family, an admin, a visitor, or someone who is only invited, has left or was removed. Nor does a reply to another family or an admin depend on which of two siblings made a report. Each export also keeps two families apart (src/access.tests).
- Mutations other than reports accept what they should, and save what was asked. Titles and labels aren't repeated, whatever their spaces, a coordinator's invitation refuses the same addresses as a family's, and lists are in order and have the right titles.
- A plan that was saved as days a week is read as that many weekdays, from Monday.
- Stale screens, lost replies, crashes and races. src/races.tests runs each race about 150 times on the store with `--thorough`. Two more go through the whole server, and try only about a dozen orders.
- Everything else on the page.
- test/largest_book.py, which needs Python, checks the built server against a separate model.

## The code
src/ is the server, site/ is the page, and share/ has what both use. A *climb* is one child's way through one book, with their plan for it and their days so far.

The page uses Stet's look, tables, sortable list, dialogs, menus, toasts, tooltips and icons. The hills are drawn by hand, since there's no part for charts, and they fit the screen, so zoomable isn't used. Books are picked with a plain select and not a combobox, since the list is short and phones have their own picker. For the same reason a break's child is a plain select, and the seven weekdays are checkboxes and not a MultiSelect. Breaks are a list and not a table, since they have one order and nothing to compare.

## Putting it online
Stet's pages are experimental, and `stet doc KNOWN.pages` lists their known bugs.

For a hosting service, run `stet release --verify --target x86_64-linux-gnu` and then `stet deploy docker`, which adds a Dockerfile and out/backup. Ship everything in out/, and give it these settings. `stet doc DEPLOY BACKUPS` has the rest.
- HOST=0.0.0.0 serves other machines, and PORT is 8080 by default. HOSTS lists the names that people call it by, separated by commas, such as notes.example.com or a router's nas.lan or nas.fritz.box. The server refuses any other, apart from an address or a local name such as localhost.
- STET_BEHIND_PROXY=https says that a proxy in front of it handles TLS. With no proxy, as on a local network, set it to `none`. Passwords and cookies then travel unencrypted.
- DATA is the folder that it saves in, which has to be on a disk that lasts. After the first start, set DATA_THERE=1, so that it won't start empty if that disk is missing. Back it up with `out/backup --from FOLDER --to NEW_FOLDER`, and never with cp.
- ADMIN_EMAIL and ADMIN_PASSWORD add an admin. Use an address that's yours, since its mail can reset the password. If no admin can sign in, a new address adds another.
- SMTP is the mail relay's HOST:PORT, and SMTP_LOGIN is user:password@HOST if it needs a login. MAIL_FROM is the sender's address, and SITE_URL is where a mail's links lead.

A release from before days so far can't open data that this one has saved, so take a backup before you upgrade.
