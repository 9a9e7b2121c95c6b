# Notes

A week is *marked* once staff say that its sacks were loaded or missed. One that needs no sacks is *closed* when the next boat is marked. Its boat has *gone* from Tuesday, and it's *over* after Sunday. It's *open* if it isn't marked, closed or over.

## Rules that always hold
### Who may see and do what
- **A visitor** can join as a farmer, or sign in, and sees nothing else.
- **A farmer** reads the feed table, and orders for, sees and changes their own cages. They can't see another farmer's cages, stocktakes or beaches, or tell that those exist.
- **Depot staff** see every cage, its stocktakes and the weekly totals. Only they change the feed table, and only they make or undo a mark. They can't change a farmer's order, fish count or stocktakes.
- **An admin** is staff, and also gives out roles.

### Sacks and leftovers
- An open week whose boat hasn't gone gets the fewest whole sacks that cover its ration, after what a farmer who follows "Feed today" really has left of that pellet size. One size never counts toward another.
- What's left is the sacks of earlier boats, less what "Feed today" gave on each earlier day. It never goes below nothing, so feed that the fish went without isn't sent later.
- A new fish count or feed table applies from the day that it's entered, even in a week that's loaded, and never puts back feed that's been eaten.
- A stocktake replaces what was on hand of each size that it counts, up or down, and the open boats from that day on are planned from it. One from Tuesday to Sunday includes whatever that week's boat brought, however that boat is marked later, or if it never is.
- Each sack on a boat is counted under just one beach, so for every pellet size the beaches add up to the boat's totals. A cage's beach makes no difference to its sacks, weeks or marks.

### What stays as it was
- **A week that's marked or closed** keeps its figures, and each of its days keeps its pellet size, whatever counts, feed tables or stocktakes follow. A loaded week also keeps its sacks.
- **A boat that has gone** stays in the same way, marked or not, even if it had no sacks. It has the sacks, sack weight and figures that it had when it was marked or Monday ended, whichever came first, and those are what staff mark. A missed mark takes the sacks off, and undoing that gives the same ones back. A week that ends unmarked loses its sacks too, and keeps Monday's figures. While it has sacks and no mark, its order can't be canceled, started afresh or ended before it, and the farmer is told that the depot has to mark it first.
- **A week that's over** never changes, unless an order that has had no sacks is canceled or started afresh.

### Marks and orders
- No cage is loaded twice for one week, and what's marked loaded is what the staff saw on their screen.
- Marking a week and undoing that leaves the cage as it was.
- A cage has one order at a time, apart from orders that an older release took under names that now clash.
- A cage never has fewer than no fish, or more than were ordered for.

## Other rules
### The plan
- The boat goes every Monday, with the feed for Monday to Sunday, by East Africa Time.
- A fish's age is counted from the stocking date, so the table assumes that every cage is stocked with fingerlings of one size. Fish that outgrow the table stay on its last row.
- The ration is worked out day by day, so a week in which the fish move up a size gets sacks of both sizes.
- A sack weighs the same for every pellet size.
- A cage with no fish gets no sacks, apart from those that are loaded or have gone.

### Orders and counts
- An order starts with the boat of its stocking week. If that has gone, it starts with the next one, and the fish are fed for their real age. An order placed on a Monday makes that day's boat.
- Each order starts with no leftovers, even if the cage's last order had some.
- A stocking date can be up to 26 weeks ahead. It can be in the past as long as the feed table still covers the fish.
- An order ends with the boat for the last week of the feed table, as that was when it was placed. While it runs, its farmer can change the cage's name, its beach and its last boat. That can be up to 60 weeks after stocking, and no earlier than a week that's marked or over. Once its last week is over, an order has finished, and can't be reopened.
- Until its first sacks are loaded, an order can be canceled, or given a new stocking date or count, which starts it afresh from the next boat. Either drops its missed marks and its stocktakes. A new date is checked as a new order's is, and resets the last boat. A new count keeps the last boat, and is refused only once that has gone, whatever the fish's age.
- A cage is known by its name, whatever the capitals. Invisible characters are ignored, and any run of spaces of any kind counts as one space. The name can be used again for an order that starts after the earlier one's last boat.
- Saved orders whose names clash still take reports, marks, a new beach and an earlier last boat. Neither gets a later last boat while they clash.
- A loss is taken off the count. A recount replaces the count, and is how a mistaken loss is put right. Once sacks are loaded, a farmer who ordered for too few fish has to end the order and place another.
- When staff disable an account, its orders are on hold. Sacks that aren't loaded leave the boats and the totals until it's enabled again, and any week that ends meanwhile is missed.
- A farmer can have 200 orders running, and an order takes 2,000 reports of its count and 2,000 stocktakes. There's no limit on how often anyone calls.

### Marks
- Staff can mark the next boat's sacks loaded, and a boat that has gone until its week is over. A cage's weeks are marked in order, since each one's leftovers decide the next.
- In a week that's missed, or that ends unmarked, the fish are taken to have eaten the leftovers. It reads "Missed" just when its boat had sacks for it.
- Staff can undo the latest mark on a cage until that week is over. If its boat hasn't gone, the week's sacks and sizes then follow the counts, feed tables and stocktakes since. A week that the mark closed is reopened, unless that's over by then.

### Feed on hand, and stocktakes
- A running cage's card and page show what should be on hand this morning, before today's feeding, for each size that has any. On a Monday that leaves out the day's boat. From Tuesday it includes this week's sacks, as planned if they're unmarked, and never next week's.
- A stocktake is of that same moment, and a later one replaces it, even that day. It can count any size that's in the feed table, in the cage's weeks or on hand, from 0 to 100,000 kg in tenths. A blank leaves that size alone. It can come before the first boat, or before stocking, and "Feed today" draws on it from then.
- A stocktake is refused whole if it has any other size or weight, has a size twice, or is all blank, if its form was opened on another day, or if the order has finished.
- The cage's page lists each stocktake, with its date and each size's weight as found, and as expected when it was saved.
- If a week that's loaded or closed, or whose boat has gone unmarked, will run short, the farmer's card and the cage's page say which week, and by how much of which size, until it's over. So they do for a week with a stocktake of any size, even if it's missed, and before the first boat for a size that's been counted. A size is reckoned from its latest stocktake in the week, or else for the whole week, including days that are gone.
- Where a week's "Carried over" differs from the "Left on Sunday" of the last week with that size, the cage's page says why. It names the latest stocktake that made a difference between them, or else puts it down to a new count or feed table.

### Beaches and the depot's lists
- Every boat's list, even a past one, shows the cage's present name and beach. Staff can mark sacks loaded though those changed after they looked.
- Beaches are the same if they match as cage names do. A boat's list and the depot's list of cages show, sort and filter each beach under the spelling that most cages on that whole list give it. A tie goes to the first by character codes. An order, its card and its page keep what the farmer typed.
- A boat's screen and its printout show each beach's sacks by pellet size, and how many are loaded, whatever the search or filter. A beach is spelled as on that boat's list, and is left out if it has no sacks.
- Those beaches are in alphabetical order, whatever the capitals or accents, with "Pier 2" before "Pier 10". Cages whose beach is blank or invisible come last, as "No beach", and their beach is blank on the lists.
- The order forms suggest the beaches of the unfinished orders that the person may see, including any that are on hold or not yet stocked. Each is offered once, in that same order, under its commonest spelling among those orders, and a blank never is. Typing narrows them, and any other beach can be typed, or none.
- The depot's list of cages leaves out orders that finished over a year ago. They're kept for good, and are still on their boats' lists.

### The farmer's screens
- From the Tuesday before its last boat until the order finishes, a cage's card and page name that boat, and the Sunday by which a later one must be chosen. Its farmer gets a link to do so. If it's already the latest boat allowed, they're told that instead.
- If a running order ends before the next boat, the summary of that boat on "My cages" names the cage as ending, beside any other cages' sacks, and doesn't say "No sacks needed".
- The order forms put back what was typed or picked, after a reload or a later visit. It stays on the device for that account, even through a sign-out, until it's saved, canceled or discarded. A new order that was begun on an earlier day comes back when the farmer presses "Continue here".
- In "Change the order", a part with an unsaved change says so, and saving the other part then stays on the page and keeps that change. Either Cancel drops both. If a new date has reset the last boat meanwhile, the farmer is asked which to keep.
- Where a cage's weeks are shown as cards, as on a phone, each figure of a week with several pellet sizes names its size.
- Staff can keep cages of their own. Their first screen is the boat, and if they have orders, even finished ones, they also get "My cages", with only their own.

### An older release's cages
- Days with no record count as fed what their week shows. The record begins with the week of the cage's latest count or feed table, if that saved any earlier days, and otherwise on the day of the upgrade.
