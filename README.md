# Feed That Follows the Fish

A web app for a feed depot on Lake Victoria. A tilapia farmer orders once for a cage, and then reports losses. The app works out the sacks for each Monday's boat, changing the pellet size as the fish grow and carrying over what should remain in opened sacks. Depot staff keep the feed table, see weekly totals by pellet size, and mark each cage's sacks loaded.

SPEC.md is the brief. NOTES.md has the rules, and the questions that the brief leaves open.

## Starting it
    ADMIN_EMAIL=you@example.com ADMIN_PASSWORD=a-long-password stet run --watch

Open http://127.0.0.1:8081, and sign in with those to be the depot. To be a farmer, create an account in another browser, with the code that `stet run` prints in place of mailing it. It needs Node 22.15 or later, and starts with no settings too, though nobody is staff then.

A new depot has a typical tilapia feed table, so check it before farmers order. Admins give out roles on the People screen, and can demote or disable each other. Anyone can join as a farmer, unless share/joining.stet says otherwise.

## What's proved, and what's only tested
`stet prove --thorough` proves these:
- Every week of a cage's plan that's still to be loaded gets the fewest whole sacks that cover its ration, after leftovers of the same pellet size. Its ration is the latest count times each day's row of the feed table. Turning dates into weeks and ages, and taking a loss off the count, are only tested.
- No week is planned with sacks for an empty cage, or with a sack that wouldn't be opened that week.
- No mutation changes a loaded week, except that staff can mark one more, or undo the latest. So a new count or a new feed table never does.
- Marking a week loaded records its planned sacks, and a week that's already marked can't be marked again. That staff are stopped if the sacks have changed since they saw them is only tested.
- Only its farmer changes a cage's order or count, and only staff change the feed table or put orders on hold.
- The function that opens a saved cage for a user does so just for its farmer and for staff. The compiler checks that the only other ways in are one that takes a member of staff, and the store's rules. That no reply gives a cage away is only tested, by comparing what a farmer is sent with and without another's cage.

That a cage has one order at a time is checked on every save.

The rest is only tested, by `stet test --thorough --scripts`: the totals, which boats can be marked when, that past weeks stay as they were, and everything on the page. The tests compare the sacks with a farmer who feeds day by day, and try races, stale screens, lost replies and crashes.

## Finding your way
| Where | What |
|-|-|
| share/ | The calendar, the feed table, a week's delivery and the totals, which both sides use |
| src/planner, cage, loading | The sums and the decisions, as plain functions with their claims |
| src/state, access | What's saved and the rules for changing it, and who may see it |
| src/orders, counts, cages, boats, depot, feed | What the page calls |
| site/src/ | The screens, starting from app.stet |

The page uses Stet's look, data tables, dialogs, tabs, toasts, avatars and icons. The chart is drawn by hand, since there's no part for one. The feed table is edited in an ordinary form and not in data_table's grid, because its rows are added, removed and saved together.

## Putting it online
Stet's pages are experimental.

For a hosting service, run `stet release --verify --target x86_64-linux-gnu` and then `stet deploy docker`, which adds a Dockerfile and out/backup. Ship everything in out/, and give it these settings. `stet doc DEPLOY BACKUPS` has the rest.
- HOST=0.0.0.0 serves other machines, and PORT is 8080 by default. HOSTS lists the names that people call it by, separated by commas, such as notes.example.com or a router's nas.lan or nas.fritz.box. The server refuses any other, apart from an address or a local name such as localhost.
- STET_BEHIND_PROXY=https says that a proxy in front of it handles TLS. With no proxy, as on a local network, set it to `none`. Passwords and cookies then travel unencrypted.
- DATA is the folder that it saves in, which has to be on a disk that lasts. After the first start, set DATA_THERE=1, so that it won't start empty if that disk is missing. Back it up with `out/backup --from FOLDER --to NEW_FOLDER`, and never with cp.
- ADMIN_EMAIL and ADMIN_PASSWORD add an admin. Use an address that's yours, since its mail can reset the password. If no admin can sign in, a new address adds another.
- SMTP is the mail relay's HOST:PORT, and SMTP_LOGIN is user:password@HOST if it needs a login. MAIL_FROM is the sender's address, and SITE_URL is where a mail's links lead.
