# Feed That Follows the Fish

A web app for a feed depot on Lake Victoria. A tilapia farmer orders once for a cage, and then reports losses, and makes a stocktake when the feed on hand isn't what the app expects. The app works out the sacks for each Monday's boat, changing the pellet size as the fish grow and carrying over what should remain in opened sacks. Depot staff keep the feed table, see weekly totals by pellet size and each boat's sacks by beach, and mark each cage's sacks loaded.

SPEC.md is the brief. NOTES.md has the rules.

## Starting it
    ADMIN_EMAIL=you@example.com ADMIN_PASSWORD=a-long-password stet run --watch

Open http://127.0.0.1:8081, and sign in with those to be the depot. To be a farmer, create an account in another browser, with the code that `stet run` prints in place of mailing it. It needs Node 22.15 or later, and starts with no settings too, though nobody is staff then.

A new depot has a typical tilapia feed table, so check it before farmers order. Admins give out roles on the People screen, and can demote or disable each other. Anyone can join as a farmer, unless share/joining.stet says otherwise.

## What's proved, and what's only tested
`stet prove --thorough` proves the rules in these lists, apart from the parts that they call only tested. The proofs are about the server, and not the page. They don't rule out a panic, and they trust Stet's store.

A week is *marked* once staff say that its sacks were loaded or missed. A week that needs no sacks is *closed* when the next boat is marked. Its boat has *gone* from Tuesday. It's *open* if it isn't marked, closed or over. An order is *withdrawn* if it's canceled, or started afresh with a new date or count, before any sacks are marked loaded.

**Sacks**
- Each open week whose boat hasn't gone gets the fewest whole sacks that cover its ration, after leftovers of the same pellet size, as long as the server's clock isn't set back.
- A day's ration is the latest fish count times the feed table's grams for the fish's age. Days that had gone before a new count or table keep the ration that they had. Weeks run from Monday to Sunday, by East Africa Time.
- Leftovers are the sacks of earlier weeks, less each day's ration, and never go below nothing. A stocktake replaces them, as below. Two things are only tested: that a week that's marked or has gone lists every size that's fed in it, and that "Feed today" shows that same daily ration.
- Until its week is over, an unmarked boat is taken to bring the sacks that it went with.
- On the same condition about the clock, no open week whose boat hasn't gone has sacks for an empty cage, or a sack that wouldn't be opened that week.

**Stocktakes.** The third assumes that the server's clock isn't set back.
- A stocktake is accepted just when it's from the farmer of a running order that has had under 2,000, its form is from today, and it has at least one weight, each for a different size that's offered. It's saved with today's date, those weights and what was expected of them.
- The sizes that are offered are just those in the feed table, in the cage's weeks or on hand. What's on hand is worked out as the leftovers are, up to this morning, from the boats that went before today.
- After a size's latest stocktake, what's on hand is what was found, plus the sacks of later boats, less each day's ration, and never below nothing. Open weeks whose boat goes that day or later are planned from it.
- A stocktake changes no week that's marked, closed or over, or whose boat has gone.

**What stays as it was.** The store also checks these on every save. A withdrawn order is an exception: it loses its past weeks, missed marks, leftovers and stocktakes.
- A loaded week never changes, except that staff can undo a cage's latest mark. So a new count or feed table never changes one.
- A week that's over never changes, as long as the server's clock isn't set back.
- Only staff make or undo a mark.
- While a week stays marked or closed, it keeps its figures, and the pellet size of each day that's still to come.
- Once this week's boat has gone, nothing that's saved changes its sacks, their weight, its figures or its days' pellet sizes. A missed mark takes the sacks off, and undoing that gives the same ones back.
- A boat is only saved as gone once it has.
- From Tuesday to Sunday, this week can't be taken out of an order while it has sacks and no mark.
- What was left when this week began never changes. A stocktake replaces it only from its own day.
- What was fed earlier this week never changes, while the order still has this week. In an order's first week or before it, that goes back to its first stocktake. Today and later days are never saved as already eaten.
- A week that isn't over stays closed only while a later one is marked.
- A stocktake is only added with today's date, and is never changed or removed.
- Only its farmer changes a cage's order, count or stocktakes, and only staff change the feed table or put orders on hold.

Those rules don't cover what an older release saved, or its upgrade. The upgrade is proved to keep each cage's order, count, marks, past weeks and the boat that has gone, but the leftovers and sizes that it works out are only tested.

**Marks, counts and orders**
- A week can be marked just when it's the cage's first with sacks still to load, it's the right day for that boat, the order isn't on hold, and the sacks are those that the staff saw. What's saved as loaded is those sacks, and no week is marked twice.
- A mark can be undone just when it's the cage's latest, its week isn't over, and it's the one that the staff saw.
- Marking a week and undoing it the same day, with nothing in between, leaves the cage as it was, except that its past weeks and any boat that has gone are saved as they stood. That its later weeks then read the same is only tested. It leaves out a cage in which an older release left this week closed, and a clock that's been set back.
- A loss or a recount is accepted just when it's from the farmer of a running order that has had under 2,000 reports, and leaves from no fish to the number ordered for. A recount is also refused if the count has changed since the farmer saw it. The count then changes as reported, and no other cage changes.
- A new order is saved with the stocking date and count that the farmer entered.
- The functions that check a new order, a correction and a new last boat accept just the dates and counts that NOTES.md allows. A correction moves the last boat only if it has a new stocking date. The other checks on an order, such as its name, a stale form and the limit of 200, are only tested.
- It's only tested that a correction, a new last boat or a new feed table is saved as it was entered, and that a cancellation goes through.

**Lists and totals**
- A boat's list has every cage with sacks on that boat just once, with the same sacks as its farmer is shown. A hold leaves out the sacks that aren't loaded.
- For each pellet size, a week's totals of sacks, loaded sacks and kilograms are the sum of every cage's, apart from those that a hold leaves out. Adding up that boat's list gives the same.
- The counts of cages on those screens, the names and buttons on a line, the depot's list of cages, and that disabling an account is what puts it on hold, are only tested.

**Beaches.** Which names match is only tested, for beaches and for cages. Names that only look alike are different, as with a straight and a curly apostrophe, or a Latin and a Cyrillic "o".
- A boat lists each beach that has sacks once, with the sacks of that beach's lines. For each pellet size, the beaches' sacks, loaded sacks and kilograms add up to the boat's totals.
- Each line of a boat's list shows its cage's present beach, and two lines have the same spelling just when their beaches match.
- The function that chooses a beach's spelling takes the commonest, with a tie going to the first by character codes. That the two lists and the suggestions count the right cages for that is only tested.
- Changing an order's beach changes none of its weeks, sacks or marks.
- The order of the beaches, and that every beach that should be suggested is there just once, are only tested.

**Privacy**
- A cage and its stocktakes are shown just to its farmer and to staff, and a farmer's list has all their own cages and no others. The compiler checks that the only other code that opens a saved cage is for staff, for the store's rules or for the upgrade.
- Each beach that's suggested is that of an unfinished order, and for a farmer, one of their own.
- Another farmer's cage or hold makes no difference to the answer that a farmer gets when they open a cage, preview an order, report a loss, recount, make or list stocktakes, or cancel. For every other call, including placing or changing an order, that's only tested, by comparing what a farmer is sent with and without other cages. Nothing checks how long a reply takes.

That a cage has one order at a time isn't proved, but is checked on every save that adds an order, renames one or gives it more weeks.

The rest is only tested, by `stet test --thorough --scripts`. That includes accounts, the warnings that a week will run short or that an order is ending, that a week which ends unmarked keeps the figures that its boat went with, the reason that's given where "Carried over" differs, and everything that the page shows or sends. The tests compare the sacks, the leftovers, what's on hand and the shortages with a farmer who feeds day by day, play seasons of any steps through the real server, fill in the order forms by any steps, and try races, stale screens, lost replies and crashes. They also limit the work of a change when one farmer has 10,000 orders.

## Finding your way
| Where | What |
|-|-|
| share/ | The calendar, the feed table, a week's delivery, a stocktake and the totals, which both sides use |
| src/planner, cage, loading, stocktaking | The sums and the decisions, as plain functions with their claims |
| src/names, beaches | When two names match, and how beaches are spelled and ordered |
| src/upgrade | What a start makes of an older release's cages |
| src/state, access | What's saved and the rules for changing it, and who may see it |
| src/orders, counts, stocktakes, cages, boats, depot, feed | What the page calls |
| src/cargo, privacy | Only for proofs: what each boat should carry, and that no farmer learns of another's cage |
| site/src/ | The screens, starting from app.stet |

The page uses Stet's look, data tables, dialogs, tabs, toasts, avatars and icons. The order forms use its drafts. The beach field is an ordinary one with the combobox's list under it, since the whole combobox can't be tied to a draft. The chart is drawn by hand, since there's no part for one. Losses and stocktakes are the look's lists, since they're only read in order. The feed table is edited in an ordinary form and not in data_table's grid, because its rows are added, removed and saved together.

## Putting it online
Stet's pages are experimental.

For a hosting service, run `stet release --verify --target x86_64-linux-gnu` and then `stet deploy docker`, which adds a Dockerfile and out/backup. Ship everything in out/, and give it these settings. `stet doc DEPLOY BACKUPS` has the rest.
- HOST=0.0.0.0 serves other machines, and PORT is 8080 by default. HOSTS lists the names that people call it by, separated by commas, such as notes.example.com or a router's nas.lan or nas.fritz.box. The server refuses any other, apart from an address or a local name such as localhost.
- STET_BEHIND_PROXY=https says that a proxy in front of it handles TLS. With no proxy, as on a local network, set it to `none`. Passwords and cookies then travel unencrypted.
- DATA is the folder that it saves in, which has to be on a disk that lasts. After the first start, set DATA_THERE=1, so that it won't start empty if that disk is missing. Back it up with `out/backup --from FOLDER --to NEW_FOLDER`, and never with cp.
- ADMIN_EMAIL and ADMIN_PASSWORD add an admin. Use an address that's yours, since its mail can reset the password. If no admin can sign in, a new address adds another.
- SMTP is the mail relay's HOST:PORT, and SMTP_LOGIN is user:password@HOST if it needs a login. MAIL_FROM is the sender's address, and SITE_URL is where a mail's links lead.

Take a backup before a new release. A start upgrades any cages that an older release saved, and that release then refuses the data.
