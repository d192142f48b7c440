# The Slow Chapters

This is a web app for one homeschooling cooperative. A coordinator lists the shared textbooks, and parents report how many study days each chapter took their child, or that they skipped it. The app draws each book as a range of hills, from each chapter's median. It then shows each family their own child's pace, the steep chapters ahead and the study days still to go. The dates follow the family's weekdays and breaks, and say whether the child will meet a target.

## A first forecast
You need Stet, and Node 22.15 or later. Run this in the project's folder:

    ADMIN_EMAIL=you@example.com ADMIN_PASSWORD=choose-one stet run

It starts an empty server, which saves in data/. Open http://127.0.0.1:8080, and sign in with that address and password. A forecast compares one child with others, so this example has two.

1. Go to **Books**, and press **Add a book**. Give it the title `Algebra` and the chapters `Sets`, `Lines` and `Slopes`, one on each line. Press **Add to the shelf**.
2. Go to **Children**, and press **Add a child**. Enter `Kit`, and press **Add**. Press **Start a book** beside Kit, and then **Start**. The screen says "No forecast yet", since no other child has been this way.
3. Under "Up next", enter `4` study days and press **Finished it**. Do the same with `6`, and then with `12`. Kit is "All done".
4. Add a child called `Wren` and start her on the book, as in step 2. She has "22 study days" to go, which is the group's pace.
5. Enter `6` for her first chapter, and press **Finished it**. She now takes "50% more days" than the others, and has "27 study days" to go. Slopes is under "Hard climbs ahead", at "About 18 days".

To bring in other families, invite their parents under **People**, since nobody can sign up. `stet run` prints each invitation's link in place of mailing it. There are three roles. A parent looks after their own children, a coordinator also lists books and invites or disables parents, and an admin also gives out roles and can demote or disable another admin.

Parents share their children under **Family**, where the family's first parent invites the others. They list their days off under **Breaks**.

## How a forecast is made
Wren took 6 days on a chapter whose median, without her, is 4. The chapters that are left add up to 18 days for the others, so she needs 18 × 6 / 4 = 27, and any fraction is rounded up. If she has spent 2 days on Lines already, her parent can enter those as *days so far*, and she then needs 25.

Until there's a chapter to compare, a child goes at the group's pace. If no other child has finished any of the book, there's no forecast. A chapter is steep from 1½ times the book's middle chapter, and gentle up to ⅔ of it.

Wren's *study dates* are the days after today that are on her weekdays for that book, and in none of her breaks. With 27 study days to go, she finishes on the 27th of those. NOTES.md has the other rules.

## Limits
**The app suits a cooperative whose members trust each other.** No child's label is sent outside their family, even to an admin. But a median shows from the first report, so a member may work out another child's days and forecast from the medians, or bend the medians with made-up children. Every member sees how many children have started a book, and whoever runs the server can read its files.

- A forecast that's mostly guesses, or has a chapter that has run over, can be far too short and still say "On track".
- A later parent who can disable the earlier ones can become the first parent.
- A disabled parent can't take reports back.
- Two families that each have children can't be merged.
- Invitations under People have no limit, so a coordinator can send any number of them.

## What's proved, and what's only tested
`stet prove` proves these rules for all inputs. It takes Stet's store and sign-in on trust, and says nothing of a call that crashes.

- **The figures are as described above.** That covers the medians, the steep chapters, the pace, each chapter's estimate and the days to go, from the saved reports to what the server sends. A skip never counts as zero days, and a child's own reports are left out of what they're judged by.
- **The dates are the ones that you'd count on a calendar,** up to the year 9999. "On track" means exactly that the finish is no later than the target, and adding the suggested weekdays makes it so. That the screens give those sums the right figures and the right "today" is only tested.
- **A family's affairs are its own.** Only its parents can read or change its labels, reports, breaks, weekdays, targets and days so far, apart from the medians and counts that everyone sees. When an outsider asks for one book or one forecast, or for their own children, breaks or family, your labels, breaks, weekdays, targets and days so far make no difference to the answer. For other calls that's only tested, and nothing covers how long an answer takes.
- **A save changes just what it should.** Reports, days so far, weekdays and targets are saved as they were entered. Changing one break leaves the others alone. Removing a child, or one of their books, takes no other's reports, and no report outlives its chapter or its child. Only a coordinator or an admin changes a book, and that touches no report.
- **Nobody joins a family uninvited,** and only its first parent invites. Nobody removes a parent who joined before them, and no parent goes unless the children keep one who can sign in. No child or invitation is added past a family's limit.
- **Disabling or demoting someone withdraws just their open invitations under People.** That the links are then refused is only tested.

Two rules are checked on every save, and aren't proved. One is that an invitation to a family is from one of its parents, goes when they do, and lets nobody in if they're disabled. The other is that a new family's id isn't in use, which the proof about joining rests on.

Count everything else as only tested, by `stet test --scripts`, which also needs Python and Chromium. That includes what the screens show, most refusals, and that a valid change other than a report or days so far is accepted. The tests look for leaks in every answer that an outsider can get, even by repeating an old call. They also try stale screens, lost replies, crashes and races, play the example above, and compare the built server's forecasts for the longest book with a separate model.

## The code
src/ is the server, site/ is the page, and share/ has what both use. AGENTS.md says where to make a change. The code has one name for each of these ideas:

- A *climb* is one child's way through one book, with its weekdays, target and days so far.
- A *progress* is what a parent is sent about a climb, including its forecast.
- A *steep chapter* is what the screens call a hard climb.
- An *account invitation* is sent under People, and makes someone a member.
- A *family invitation* asks a member to join a family.

The page uses Stet's look, tables, sortable list, dialogs, menus, toasts, tooltips and icons. The hills are drawn by hand, since there's no part for charts, and they fit the screen, so zoomable isn't used. Books are picked with a plain select and not a combobox, since the list is short and phones have their own picker. For the same reason a break's child is a plain select, and the seven weekdays are checkboxes and not a MultiSelect. Breaks are a list and not a table, since they have one order and nothing to compare.

## Putting it online
Stet's pages are still experimental. For a hosting service, run `stet release --verify --target x86_64-linux-gnu` and then `stet deploy docker`, which adds a Dockerfile and out/backup. Verifying and deploying both need Stet's extra tools, which are a separate download. Ship everything in out/, and give it these settings:

- HOST=0.0.0.0 serves other machines, and PORT is 8080 by default. HOSTS lists the names that people call it by, separated by commas, such as notes.example.com or a router's nas.lan or nas.fritz.box. The server refuses any other, apart from an address or a local name such as localhost.
- STET_BEHIND_PROXY=https says that a proxy in front of it handles TLS. With no proxy, as on a local network, set it to `none`. Passwords and cookies then travel unencrypted.
- DATA is the folder that it saves in, which has to be on a disk that lasts. After the first start, set DATA_THERE=1, so that it won't start empty if that disk is missing.
- ADMIN_EMAIL and ADMIN_PASSWORD add an admin. Use an address that's yours, since its mail can reset the password. If no admin can sign in, a new address adds another.
- SMTP is the mail relay's HOST:PORT, and SMTP_LOGIN is user:password@HOST if it needs a login. MAIL_FROM is the sender's address, and SITE_URL is where a mail's links lead. Without mail, nobody can be invited under People or reset a password.

## Backing it up
Run `out/backup --from FOLDER --to NEW_FOLDER`, where FOLDER is the one that DATA names, and never use cp. It works while the server is running. Keep the copy on another machine, and keep it private, since it has every family's labels and breaks.

Take a backup before you upgrade, since an older release may not open what a newer one has saved. One from before invitations under People had senders can't open this one's data.
