# Feed That Follows the Fish

A web app for a feed depot on Lake Victoria. A tilapia farmer orders once for a cage, and then reports losses, and makes a stocktake when the feed on hand isn't what the app expects. The app works out the sacks for each Monday's boat, changing the pellet size as the fish grow and carrying over what should remain in opened sacks. Depot staff keep the feed table, see weekly totals by pellet size and each boat's sacks by beach, and mark each cage's sacks loaded.

SPEC.md is the brief. NOTES.md has the rules, and the questions that the brief leaves open.

## Starting it
    ADMIN_EMAIL=you@example.com ADMIN_PASSWORD=a-long-password stet run --watch

Open http://127.0.0.1:8081, and sign in with those to be the depot. To be a farmer, create an account in another browser, with the code that `stet run` prints in place of mailing it. It needs Node 22.15 or later, and starts with no settings too, though nobody is staff then.

A new depot has a typical tilapia feed table, so check it before farmers order. Admins give out roles on the People screen, and can demote or disable each other. Anyone can join as a farmer, unless share/joining.stet says otherwise.

## What's proved, and what's only tested
`stet prove --thorough` proves what follows. The proofs are about calls that return, so they don't rule out a panic, and they take the store's word for how its tables work.

**Sacks**
- Every week of a cage's plan that's still to be loaded gets the fewest whole sacks that cover its ration, after leftovers of the same pellet size. Its ration is the latest count times each day's row of the feed table, for the fish's age in days since stocking, apart from days that were saved as already eaten. An empty cage's ration stops at its leftovers. Weeks run from Monday to Sunday, by East Africa Time.
- Those leftovers start from what was left on the Monday before the latest count, feed table or stocktake. Each week since that lists the size adds its sacks, and takes off what's fed on each of its days, down to nothing at the least. A stocktake since then replaces that, as below. That a marked or closed week lists every size that's fed in it, and that "Feed today" shows the same day's feed, are only tested.
- No week is planned with sacks for an empty cage, or with a sack that wouldn't be opened that week.

**Stocktakes.** The last two take it that the server's clock isn't set back.
- A stocktake is taken just when it's from the farmer of a running order that has had under 2,000, its form is from today, and it has at least one weight, each for a different size that's offered. It's saved with today's date, those weights and what was expected of them. That the page sends the day on which the form was opened is only tested.
- The sizes that the server offers for a running cage are just those in the feed table, in the cage's weeks or on hand. What's on hand is worked out as the leftovers are, up to this morning, from the boats that went before today.
- From a size's latest stocktake to the next boat, what's on hand is what was found, less what's fed from that day on, and never below nothing. That boat's week carries over what remains, if it's open, and later boats add their sacks to it.
- A stocktake changes no week that's marked, closed or over. If this week's boat has gone unmarked, each size that's fed keeps its sacks and figures. The store also checks, on every stocktake, that no boat that has gone changes at all.

**What stays as it was.** The store also checks these on every save. They're about changes, so they say nothing of what an older release saved. They also leave out the upgrade of such a cage, which is proved to keep its order, count, marks and past weeks. The leftovers and sizes that it works out are only tested.
- No mutation changes a loaded week, except that staff can mark one more, or undo the latest. So a new count or a new feed table never does.
- No mutation changes a week that's over, unless an order that has had no sacks is canceled or started afresh. Nor does the passing of time, as long as the server's clock isn't set back.
- Only staff add or remove a missed mark, unless an order that has had no sacks is canceled or started afresh.
- While a week stays marked or closed, no mutation changes its figures, or the pellet size of a day that's still to come.
- From Tuesday to Sunday, no mutation takes this week out of an order while it has sacks and no mark. A new count or table can still change those sacks, even to none.
- No mutation changes what was left when this week began, unless an order that has had no sacks is canceled or started afresh. A stocktake replaces it only from its own day.
- No mutation changes what was fed on this week's earlier days, while the order still has this week, or on the days since a stocktake before its first boat, until its first week is over. Nor does one save today or a later day as eaten.
- No mutation leaves a week closed before it's over, unless that week or a later one is marked.
- A stocktake is only added with today's date, and is never changed or removed, unless an order that has had no sacks is canceled or started afresh.
- Only its farmer changes a cage's order, count or stocktakes, and only staff change the feed table or put orders on hold.

**Marks and counts**
- A week is marked just when it's the cage's first with sacks still to load, it's the right day for that boat, the order isn't on hold, and the sacks are those that the staff saw. What's saved as loaded is those sacks, and no week is marked twice.
- A mark is undone just when it's the cage's latest, its week isn't over, and it's the one that the staff saw.
- Marking a week and undoing it the same day, with nothing in between, leaves the cage as it was, apart from saving the weeks that are over. That leaves out a cage in which an older release's undo left this week closed, until the week is over.
- A loss or a recount is taken just when it's from the farmer of a running order that has had under 2,000 reports, and leaves from no fish to the number ordered for. A recount also has to name the count that it replaces. The count then changes as reported, and no other cage changes.
- The functions that make an order, correct it and move its last boat accept just the dates and counts that NOTES.md allows, and a correction only moves the last boat if it has a new stocking date. The rest of what those mutations test, such as the name, a stale form and the limit of 200 orders, is only tested. So is that a good feed table or cancellation is accepted.

**Lists and totals**
- A boat's list has every cage with sacks on that boat just once, and each line has the same week of the same plan as its farmer is shown. A hold leaves out the sacks that aren't loaded.
- For each pellet size, a week's total of sacks, loaded sacks and kilograms is the sum over every cage's plan, and adding up that boat's list gives the same.
- The counts of cages on those screens, the names and buttons on a line, the depot's list of cages, and that disabling an account is what puts it on hold, are only tested.

**Beaches**
- A boat lists each beach once, with the sacks of the lines that show that beach. For each pellet size, the beaches' sacks, loaded sacks and kilograms add up to the boat's totals.
- Each line of a boat's list shows its cage's own beach, and two lines show the same spelling just when their beaches match. Which names match is only tested.
- The function that respells a list gives each beach its commonest spelling, with a tie going to the first by character codes. That the two lists and the suggestions give it the right cages is only tested.
- Changing an order's beach leaves every week of its plan as it was, with its sacks and marks.
- The order of the beaches, and that every beach that should be suggested is there just once, are only tested.

**Privacy**
- A cage and its stocktakes are shown just to its farmer and to staff, and a farmer's list has all their own cages and no others. The compiler checks that the only other ways into a saved cage are one that takes a member of staff, and the store's rules.
- Each beach that's suggested is that of an unfinished order, and for a farmer, one of their own.
- Another farmer's cage or hold makes no difference to the reply or the refusal when a farmer opens a cage, previews an order, reports a loss, recounts, makes or lists stocktakes, or cancels. For placing or changing an order, the order of their list, the suggested beaches, and every other call, that's only tested. The tests compare what a farmer is sent with and without other cages, both new ones and ones that have had losses, stocktakes, loads and a hold. Nothing checks how long a reply takes.

That a cage has one order at a time isn't proved, but is checked on every save that adds an order, renames one or gives it more weeks. Names are compared without their capitals, their invisible characters, or the kind and number of their spaces. Letters that only look alike, such as a Latin and a Cyrillic "o", still make different names.

The rest is only tested, by `stet test --thorough --scripts`. That includes accounts, the warning that a week will run short, the reason that's given where "Carried over" differs, and everything on the page. The tests compare the sacks, the leftovers, what's on hand and the shortages with a farmer who feeds day by day, play seasons of any steps through the real server, and try races, stale screens, lost replies and crashes. They also limit the work of a change when one farmer has 10,000 orders.

## Finding your way
| Where | What |
|-|-|
| share/ | The calendar, the feed table, a week's delivery, a stocktake and the totals, which both sides use |
| src/planner, cage, loading, stocktaking | The sums and the decisions, as plain functions with their claims |
| src/names, beaches | When two names match, and how beaches are spelled and ordered |
| src/upgrade | What a start makes of an older release's cages |
| src/state, access | What's saved and the rules for changing it, and who may see it |
| src/orders, counts, stocktakes, cages, boats, depot, feed | What the page calls |
| src/cargo, privacy | Only for proofs: what each boat should carry, and that no farmer learns of another's cage |
| site/src/ | The screens, starting from app.stet |

The page uses Stet's look, data tables, dialogs, tabs, toasts, avatars and icons. The beach field is an ordinary one with the combobox's list under it, since with the whole combobox a reload didn't put back what had been typed. The chart is drawn by hand, since there's no part for one. Losses and stocktakes are the look's lists, since they're only read in order. The feed table is edited in an ordinary form and not in data_table's grid, because its rows are added, removed and saved together.

## Putting it online
Stet's pages are experimental.

For a hosting service, run `stet release --verify --target x86_64-linux-gnu` and then `stet deploy docker`, which adds a Dockerfile and out/backup. Ship everything in out/, and give it these settings. `stet doc DEPLOY BACKUPS` has the rest.
- HOST=0.0.0.0 serves other machines, and PORT is 8080 by default. HOSTS lists the names that people call it by, separated by commas, such as notes.example.com or a router's nas.lan or nas.fritz.box. The server refuses any other, apart from an address or a local name such as localhost.
- STET_BEHIND_PROXY=https says that a proxy in front of it handles TLS. With no proxy, as on a local network, set it to `none`. Passwords and cookies then travel unencrypted.
- DATA is the folder that it saves in, which has to be on a disk that lasts. After the first start, set DATA_THERE=1, so that it won't start empty if that disk is missing. Back it up with `out/backup --from FOLDER --to NEW_FOLDER`, and never with cp.
- ADMIN_EMAIL and ADMIN_PASSWORD add an admin. Use an address that's yours, since its mail can reset the password. If no admin can sign in, a new address adds another.
- SMTP is the mail relay's HOST:PORT, and SMTP_LOGIN is user:password@HOST if it needs a login. MAIL_FROM is the sender's address, and SITE_URL is where a mail's links lead.

Take a backup before a new release. A start upgrades any cages that an older release saved, and that release then refuses the data.
