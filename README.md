# The Slow Chapters

A web app for one homeschooling cooperative. A coordinator lists the shared textbooks, and parents report the study days that each chapter took, or that it was skipped. For a chapter that's under way, they can enter the days so far. Each book is drawn as a range of hills, from each chapter's median. Each family sees its own children's pace, the hard climbs ahead and the study days still to go, with dates that follow the family's weekdays and breaks, and whether they'll meet a target.

    ADMIN_EMAIL=you@example.com ADMIN_PASSWORD=choose-one stet run

Open http://127.0.0.1:8080 and sign in with those. Add a book under Books, and invite parents under People. Their links are printed in place of mail. Parents can share their children under Family, where a family's first parent invites the others, and list their days off under Breaks. This needs Node 22.15 or later.

Admins give out roles, and can demote or disable each other. Whoever is disabled or demoted loses the invitations that they sent under People and that haven't been accepted. No role can see another family's children or breaks, but whoever runs the server can read its files.

**The app suits a cooperative whose members trust each other.** No child's label is sent outside their family. But a median shows from the first report, so a member may work out another child's days and forecast from the medians, or bend the medians with made-up children.

It has these limits too:
- A forecast that's mostly guesses, or has a chapter that has run over, can be far too short and still say "On track".
- A later parent who can disable the earlier ones can become the first parent.
- A disabled parent can't take reports back.
- Two families that each have children can't be merged.

## How a forecast is made
Say that Wren spent 15 days on two chapters whose medians, without Wren, add up to 10. The chapters that are left add up to 21.5 days for the others, so Wren needs 21.5 × 15 / 10, which rounds up to 33.

Her *days so far* on a chapter come off that chapter's stretched time, before the sum is rounded. With 2 on one that stretches to 4.5, she needs 31. With 30 on it, she needs 28, since it has nothing left and takes nothing off the others. She needs at least one day until every chapter is reported.

With no chapter to compare yet, a child goes at the group's pace. If no other child has finished any of the book, there's no forecast. A chapter is steep from 1½ times the book's middle chapter, and gentle up to ⅔ of it.

Her *study dates* are the days after today that are on her weekdays for that book, and in none of her breaks. She finishes on the 33rd of those. The server sends only counts of days, and the page turns them into dates, since it knows the reader's today. NOTES.md has the other rules.

## What's proved, and what's tested
`stet prove` proves the rules below for all inputs. It takes Stet's store and sign-in on trust, and says nothing of a call that crashes. A child's *plan* for a book is their weekdays, target and days so far, and whether it's set aside.

The figures:
- **Medians** (src/medians.stet). A chapter's figure is the median of the children who finished it. A skip doesn't move it, and a child's own report doesn't move the figures that they're judged by. Steep and gentle are just as above.
- **Pace** (src/forecast.stet). It compares just the chapters that both the child and someone else finished. Skips and days so far don't move it.
- **A chapter's estimate** (src/forecast.stet). It's the others' median, stretched by the pace, to the nearest tenth of a day that isn't zero. If nobody else has finished the chapter, the book's middle chapter stands in, rounded down to a tenth. Days so far don't move it.
- **Days to go** (src/forecast.stet). Each unreported chapter counts for its stretched time less its own days so far, and never for less than nothing. The total is rounded up once, and is at least 1 until every chapter is reported. The days until a chapter begins and ends are counted in the same way, and are never more than the days to go.
- **What a parent is sent** (src/progress.stet, src/books.stet). They get a forecast for each book that their children have started, and for no other. It comes from that child's saved reports and days so far, and everyone else's reports, so no weekday, break or target moves it. A reported chapter's days so far aren't sent. The shelf's medians and counts of reports come from all the reports, and from nothing else.

Saving:
- **Reports** (src/reports.stet). A report is accepted exactly when it's for a chapter of a book that the parent's own child has started, and nobody has changed it since the parent saw it. It's saved as given, and no other report changes.
- **Days so far** (src/climbs.stet). They're accepted on the same terms, if the chapter has no report. They're saved as given, and no report and nothing else in any plan changes. A book that's just been started has none.
- **Plans** (src/climbs.stet). Starting a book, changing its weekdays or target, or setting it aside saves just that, and changes no other plan and no report.
- **Removals** (src/climbs.stet, src/children.stet). Removing a child's book leaves every other plan and its reports. Removing a child leaves every other child's, and removes just the breaks that are theirs alone.
- **Breaks** (src/breaks.stet, src/family.stet). A parent's list has just their family's breaks, by first day. Adding, changing or removing one leaves the others as they were, and none is saved for another family's child. Joining another family deletes a parent's breaks only if their page has sent the right number of them.
- **Nothing is stranded** (src/valid_state.stet). Every plan keeps its book and its child, and every report keeps its plan and its chapter, all in one family. The rules on plans and reports rest on this, so the server also checks it when it starts.

Who can see and change what:
- **Privacy** (src/access.stet, src/privacy.stet). Only a family's parents can read what's in its labels, plans, reports and breaks, apart from each chapter's median and counts of reports. When an outsider asks for one forecast or one book, or for their own children, breaks, family or invitations, your labels, breaks and what's in your plans make no difference to the answer. That doesn't cover how long an answer takes, what can be worked out from the medians (see above), or whether a child has started a book. Every member sees how many children have.
- **Changes** (src/state.stet). Only a coordinator changes a book, and that touches no report. Only a family changes its own children, plans, reports and breaks. No child or invitation is added past a family's limit.
- **Joining** (src/state.stet, src/family.stet). Nobody joins someone else's family without an invitation to their address, and addresses can't be edited. Only the family's earliest parent who isn't disabled can invite. Accepting an invitation uses it up. Declining or withdrawing one ends just that one, and only its invitee or its family can do so.
- **Invitations under People** (src/people.stet, src/main.stet). Each is saved with whoever sent it last. Disabling someone, or lowering their role under People, withdraws just those of theirs that haven't been accepted, and a promotion withdraws none. That a withdrawn link is refused is only tested, and so is an invitation that's on its way as its sender goes.
- **Leaving** (src/state.stet). Only a family removes its own parents, and nobody can remove a parent who joined before them. Children and breaks always have a parent, and the breaks stay when one of several parents leaves. When a parent leaves or is removed, any children keep one who isn't disabled.

On the page:
- **Dates** (site/src/timetable.stet, site/src/schedule.stet). The finish date, and each unreported chapter's dates, are the ones that you'd reach by counting study dates on a calendar. None is in one of the child's breaks, on a weekday that they don't study that book, or after the finish date. A book that's done, set aside or without a forecast has no dates. Any other has all of them, up to the year 9999.
- **Targets** (site/src/schedule.stet). A child is on track exactly when the finish date is no later than the target, and the days to spare or short are exact. A target has passed exactly when it's before today. Adding the suggested weekdays always puts the child on track, and if all seven are said not to be enough, no choice of weekdays is.
- **Hard climbs** (site/src/outlook.stet). They're just the steep chapters that have no report.
- **Rounding** (site/src/outlook.stet). An estimate of five days or more is rounded from its tenths to the nearest whole day.

Those four are proved of the page's sums. That the screens give them the right figures and the right "today", and show their answers, is only tested. A screen reads the date when it opens, when its tab is shown, and every five seconds while it's in view.

Two things are checked on every save, and not proved. One is that an invitation to a family is from one of its parents, goes when they do, and lets nobody in if they're disabled. The other is that a new family's id isn't in use, which the rules on joining rest on.

The rest is only tested, by `stet test --scripts`:
- That changes other than reports and days so far are accepted when they should be.
- Any refusal that isn't listed above, such as of starting a book twice, which would wipe its plan.
- That days so far outlast a report, and a coordinator's changes to the book.
- That a changed break, or a family's first one, is saved as it was entered, and that the page warns before joining a family deletes any.
- That no answer at all, including the shelf and the list of all forecasts, tells an outsider of a label, a break or what's in a plan. The outsiders tried are another family, an admin, a visitor, and someone who is only invited, has left or was removed. Nor can another family or an admin tell which of two siblings made a report (src/access.tests).
- That a parent who has gone gets no label or break by repeating a call, whether it was accepted or refused (src/repeats.tests).
- That titles and labels aren't repeated, that both kinds of invitation refuse the same addresses, and that lists have the right order and titles.
- Which breaks a hard climb names, which chapter a child gets through by their target, and that the suggested weekdays go from Monday and stop as soon as they can.
- That a plan that was saved as days a week is read as that many weekdays, from Monday.
- Stale screens, lost replies, crashes and races. src/races.tests runs each race about 150 times on the store with `--thorough`. Four more go through the whole server, and may try only about a dozen orders.
- Everything else on the page.
- The built server's forecasts for the longest book, which test/largest_book.py checks against a separate model. It needs Python.

## The code
src/ is the server, site/ is the page, and share/ has what both use. A *climb* is one child's way through one book, with their plan for it and their days so far.

The page uses Stet's look, tables, sortable list, dialogs, menus, toasts, tooltips and icons. The hills are drawn by hand, since there's no part for charts, and they fit the screen, so zoomable isn't used. Books are picked with a plain select and not a combobox, since the list is short and phones have their own picker. For the same reason a break's child is a plain select, and the seven weekdays are checkboxes and not a MultiSelect. Breaks are a list and not a table, since they have one order and nothing to compare.

## Putting it online
Stet's pages are experimental, and `stet doc KNOWN.pages` lists their known bugs.

For a hosting service, run `stet release --verify --target x86_64-linux-gnu` and then `stet deploy docker`, which adds a Dockerfile and out/backup. Ship everything in out/, and give it these settings. `stet doc DEPLOY BACKUPS` has the rest.
- HOST=0.0.0.0 serves other machines, and PORT is 8080 by default. HOSTS lists the names that people call it by, separated by commas, such as notes.example.com or a router's nas.lan or nas.fritz.box. The server refuses any other, apart from an address or a local name such as localhost.
- STET_BEHIND_PROXY=https says that a proxy in front of it handles TLS. With no proxy, as on a local network, set it to `none`. Passwords and cookies then travel unencrypted.
- DATA is the folder that it saves in, which has to be on a disk that lasts. After the first start, set DATA_THERE=1, so that it won't start empty if that disk is missing. Back it up with `out/backup --from FOLDER --to NEW_FOLDER`, and never with cp.
- ADMIN_EMAIL and ADMIN_PASSWORD add an admin. Use an address that's yours, since its mail can reset the password. If no admin can sign in, a new address adds another.
- SMTP is the mail relay's HOST:PORT, and SMTP_LOGIN is user:password@HOST if it needs a login. MAIL_FROM is the sender's address, and SITE_URL is where a mail's links lead.

A release from before invitations under People had senders can't open data that this one has saved, so take a backup before you upgrade.
