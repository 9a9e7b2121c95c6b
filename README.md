# Feed That Follows the Fish

This is a web app for a feed depot on Lake Victoria and the tilapia farmers that it supplies. A farmer orders once for a cage, and then reports losses as they happen. The app works out the sacks for each Monday's boat. It changes the pellet size as the fish grow, and carries over what should remain in opened sacks. If the feed on hand isn't what the app expects, the farmer enters a stocktake.

The depot's staff keep the feed table, see the weekly totals by pellet size and each boat's sacks by beach, and mark each cage's sacks loaded.

## Starting it
You need Stet, and Node 22.15 or later. Run this in the project's folder:

    ADMIN_EMAIL=you@example.com ADMIN_PASSWORD=a-long-password stet run --watch

Open http://127.0.0.1:8081, and sign in with that address and password to be the depot. The app also starts with no settings, but then nobody is staff.

A new depot has a typical tilapia feed table and sacks of 25 kg, so check those under **Feed table** before real farmers order. Anyone can join as a farmer, with no approval, unless share/joining.stet says otherwise. Admins give out roles under **People**, and can demote or disable each other.

## A first order
This example gives the same figures on any date, in a new depot.

1. **Join as a farmer.** Open the same address in another browser, or a private window, and press **Create an account**. `stet run` prints the code in place of mailing it.
2. **Order.** Press **Order feed for a cage**. Name the cage `Nursery`, give `Dunga` as its beach, and enter `20000` fish. The stocking date starts as today's date on the lake. Keep it if that's a Monday, and otherwise change it to the coming Monday. Press **Place the order**.
3. **Read its sacks.** The cage's page lists 28 weeks under **Week by week**. The first four get 2, 2, 3 and 4 sacks of 1 mm pellets. The third week needs 84 kg, but gets only three sacks, because 16 kg should be left by then.
4. **Load them.** In the depot's browser, open **Boats**. The next boat has 2 sacks of 1 mm for Nursery, at Dunga. Press **Mark loaded**.
5. **Report a loss.** Back on the farmer's page, press **Report losses**, enter `10000`, and press **Take them off**. The loaded week keeps its 2 sacks, and the next three now get 0, 2 and 2. Half as many fish leave 29 kg of the first boat's feed, which is enough for the second week.

## Known limits
- A very big depot can fail to save its feed table, because that one save goes through every order and can run out of memory. It was seen with 10,000 orders, after a year of daily losses and no change to the table.
- A very long name with no spaces, for a cage, a beach or a farmer, pushes every cage's sacks off the printed loading list.
- The printed list doesn't say when a search or a filter has left cages out.
- If staff mark a cage loaded while its farmer is editing the first count, the farmer has to reload the page before any other detail can be saved.
- A boat that has gone can list sacks that it never carried. That happens when a disabled account is enabled again in midweek, or an order is placed late on a Monday. Staff then have to mark that boat missed.
- A line on the loading list doesn't say what its sacks weigh, so after a change of weight one boat can mix two.
- Two farmers with the same name look alike on the depot's lists.
- If the server's clock runs ahead and something is saved, the weeks that it closed stay closed after the clock is put right.

## What's proved, and what's only tested
`stet prove --thorough` proves the rules below for every input. The proofs are about the server, and not the page. They trust Stet's store, assume that the server's clock isn't set back, and don't rule out a call that ends in a panic. NOTES.md says what it means for a week to be open, marked or over.

- **Sacks.** Each open week whose boat hasn't gone gets the fewest whole sacks that cover its ration, after the leftovers of the same pellet size. Leftovers are the earlier sacks, or what the latest stocktake found, less each day's ration, and never go below nothing. That "Feed today" shows that same ration, and that a week which is marked or has gone lists every size that's fed in it, are only tested.
- **What stays as it was.** No new count, feed table or stocktake changes a week that's marked or over, the sacks of a boat that has gone, or what's already been eaten. The store also checks this on every save. What the upgrade makes of an older release's leftovers and pellet sizes is only tested.
- **Marks.** Only staff mark a boat or undo that. A week is marked at most once, and with the sacks that the staff saw.
- **Counts and stocktakes.** Only a cage's farmer changes its order, its count or its stocktakes. A loss, a recount or a stocktake that's accepted is saved as it was entered, and changes no other cage.
- **Lists and totals.** A boat's list has every cage with sacks on that boat just once, with the sacks that its farmer is shown, unless a hold keeps them back. The boat's beaches and the weekly totals add up to the same sacks. Which names count as the same beach, and that disabling an account puts it on hold, are only tested.
- **Privacy.** A cage and its stocktakes are shown only to its farmer and to staff, and a farmer is offered only their own beaches. Another farmer's cage makes no difference to the reply when a farmer opens a cage, reports a count, makes a stocktake or cancels. For the other calls, such as placing an order, that's only tested. Nothing checks how long a reply takes.

That a cage has one order at a time isn't proved, but is checked on every save that could break it.

Take the rest as only tested, by `stet test --thorough --scripts`. That includes accounts, the warnings, the example above and everything else that the page shows. The tests compare the sacks with a farmer who feeds day by day, play whole seasons through the real server, and try races, stale screens, lost replies and crashes.

## Finding your way
SPEC.md is the owner's brief, NOTES.md has the rules, and AGENTS.md says what to know before you change the code.

| Where | What |
|-|-|
| share/ | The calendar, the feed table, a week's delivery, a stocktake and the totals, which both sides use |
| src/shoal, leftovers, planner, shortages | What the fish are fed, what's left, each week's sacks, and which weeks run short |
| src/cage, snapshot, loading, stocktaking | An order, what it saves before a change, and the decisions on its marks and stocktakes |
| src/boat_lines, beach_totals, beaches, names | A boat's list and its beaches, and when two names match |
| src/state, cage_rules, cage_change, access | What's saved, the rules for changing it, and who may see it |
| src/upgrade | What a start makes of an older release's cages |
| src/orders, counts, stocktakes, cages, boats, marking, depot, feed | What the page calls |
| src/cargo, privacy | Only for proofs: what each boat should carry, and that no farmer learns of another's cage |
| src/testing/ | The helpers that the tests share |
| site/src/ | The screens, starting from app.stet |

The page uses Stet's look, data tables, dialogs, tabs, toasts, avatars and icons. The order forms use its drafts. The beach field is an ordinary one with the combobox's list under it, since the whole combobox can't be tied to a draft. The chart is drawn by hand, since there's no part for one. Losses and stocktakes are the look's lists, since they're only read in order. The feed table is edited in an ordinary form and not in data_table's grid, because its rows are added, removed and saved together.

## Putting it online
Stet's pages are experimental.

For a hosting service, run `stet release --verify --target x86_64-linux-gnu` and then `stet deploy docker`, which adds a Dockerfile and out/backup. Ship everything in out/, and give it these settings. `stet doc DEPLOY BACKUPS` has the rest.
- HOST=0.0.0.0 serves other machines, and PORT is 8080 by default. HOSTS lists the names that people call it by, separated by commas, such as notes.example.com or a router's nas.lan or nas.fritz.box. The server refuses any other, apart from an address or a local name such as localhost.
- STET_BEHIND_PROXY=https says that a proxy in front of it handles TLS. With no proxy, as on a local network, set it to `none`. Passwords and cookies then travel unencrypted.
- DATA is the folder that it saves in, which has to be on a disk that lasts. After the first start, set DATA_THERE=1, so that it won't start empty if that disk is missing. Back it up with `out/backup --from FOLDER --to NEW_FOLDER`, and never with cp.
- ADMIN_EMAIL and ADMIN_PASSWORD add an admin. Use an address that's yours, since its mail can reset the password. If no admin can sign in, a new address adds another.
- SMTP is the mail relay's HOST:PORT, and SMTP_LOGIN is user:password@HOST if it needs a login. MAIL_FROM is the sender's address, and SITE_URL is where a mail's links lead.

Take a backup before a new release. A start upgrades any cages that an older release saved, and that release then refuses the data.
