# Notes

## Open questions
The brief doesn't settle these. Each says what the app does until the owner decides.

1. **Which figures should a week show once it has ended unmarked?** Those that it had when Monday ended, with no sacks, just as if staff had marked it missed. So it reads "Missed" just when its boat had sacks for it, whatever counts or tables came later that week. The alternative is to work its ration out again from those, which would change no sacks or leftovers.

## Rules that always hold
### Who may see and do what
- **A visitor** can join as a farmer, or sign in, and sees nothing else.
- **A farmer** reads the feed table, and orders for, sees and changes their own cages. Only a cage's farmer makes its stocktakes. Farmers can't see each other's cages or stocktakes, or tell that they exist.
- **Depot staff** see every cage, its stocktakes and the weekly totals. Only they change the feed table, and only they make or undo a mark, whether loaded or missed. They can't change a farmer's order, fish count or stocktakes. They can keep cages of their own, as a farmer does.
- **An admin** is staff, and also gives out roles.

### Sacks
- An open week whose boat hasn't gone gets the fewest whole sacks that cover its ration, after what a farmer who follows "Feed today" really has left of that pellet size.
- What's left is the sacks loaded, less what "Feed today" gave on each earlier day, through loaded, missed, closed and unmarked weeks alike. Days still to come use the latest count and feed table.
- A stocktake replaces what was on hand of each size that it counts, up or down. From a size's latest stocktake on, what's on hand is what was found, plus the sacks of later boats, less what "Feed today" gives. Open weeks whose boat goes that day or later are planned from it.
- No stocktake changes a week that's marked, closed or over, or a boat that has gone. One from Tuesday to Sunday includes whatever that week's boat brought, so no later mark or undo of that week changes it, nor does the week's ending unmarked.
- Leftovers never go below nothing, so feed that the fish went without isn't sent later.
- Leftovers of one pellet size never count toward another.
- No fish count or feed table changes the sacks or the figures of a week that's marked, closed or over, or whose boat has gone.
- Neither puts back feed that's been eaten. Each applies from the day that it's entered, and the earlier days of that week keep what "Feed today" gave them.
- A boat has gone from Tuesday. An unmarked week then keeps the sacks, sack weight and figures that it had when Monday ended, even if it had no sacks, and those are the sacks that staff mark.
- Once a boat has gone, undoing its mark gives back the sacks that it had when it was marked. A week that an undo reopens keeps its figures too, if its boat has gone.
- Each day of a week that's marked, or whose boat has gone, keeps its pellet size. An undo frees the sizes again only if the boat hasn't gone.
- No cage is loaded twice for one week, and what's marked loaded is what the staff saw on their screen.
- From Tuesday to Sunday, while the week has sacks and no mark, its order isn't canceled, started afresh or ended before it. The farmer is told that the depot has to mark that boat first.
- Marking a week and undoing that leaves the cage as it was.
- A cage has one order at a time, apart from orders that an older release took under names that now clash.
- A cage never has fewer than no fish, or more than were ordered for.

### Beaches
- Each sack on a boat is counted under just one beach, so for every pellet size the beaches add up to the boat's totals, loaded sacks included.
- A farmer is offered only the beaches of their own orders, since any other would tell them of another's cage. Staff are offered the whole depot's.
- How a beach is spelled changes no cage's sacks, weeks or marks.

## Other rules
- A fish's age is counted from the stocking date, so the table assumes that every cage is stocked with fingerlings of one size.
- The boat goes every Monday, with the feed for Monday to Sunday, by East Africa Time.
- A sack weighs the same for every pellet size. It's 25 kg until the depot changes it.
- An order ends with the boat for the last week of the feed table, unless the farmer chooses another last boat. Older fish stay on the table's last row.
- Each order starts with no leftovers, even if the cage's last order had some. A stocktake can come before the first boat, or before stocking, for feed that the farmer already has, and "Feed today" draws on it from then.
- The ration is worked out day by day, so a week in which the fish move up a size gets sacks of both sizes.
- A cage with no fish gets no sacks, apart from those that are loaded or have gone.
- An order starts with the boat of its stocking week. If that has gone, it starts with the next one, and the fish are fed for their real age. An order placed on a Monday makes that day's boat.
- A stocking date can be up to 26 weeks ahead. It can be in the past as long as the feed table still covers the fish.
- A cage is known by its name, whatever the capitals. Invisible characters are ignored, and any run of spaces of any kind counts as one space. The name can be used again for an order that starts after the earlier one's last boat.
- Saved orders whose names clash still take reports, marks, a new beach and an earlier last boat. Neither gets a later last boat while they clash.
- Staff can mark the next boat's sacks loaded, and a boat that has gone until its week is over. A cage's weeks are marked in order, since each one's leftovers decide the next.
- A week that staff mark as missed, or that ends without being loaded, gets no sacks. The fish are taken to have eaten the leftovers, and the missing feed isn't sent later.
- Marking the next boat also closes the week before it, if that needed no sacks, since the boat counts on its leftovers.
- Staff can undo the latest mark on a cage until that week is over. If its boat hasn't gone, the week then follows the counts, feed tables and stocktakes since. A week that the mark closed is reopened, unless that's over by then.
- A week that's over never changes, unless an order that has had no sacks is canceled or started afresh.
- The weight in a cage's "Feed today" follows the latest count and feed table, even in a week that's loaded.
- If a week that's loaded or closed, or whose boat has gone unmarked, will run short, the farmer's card and the cage's page say which week, and by how much of which size, until it's over. So they do for a week with a stocktake of any size, even if it's missed. A size is counted from its latest stocktake in the week, or else for the whole week, including days that are gone.
- A farmer is warned of running short before their first boat too, for a size that they've counted.
- Where a week's "Carried over" differs from the "Left on Sunday" of the last week with that size, the cage's page says why. It names the latest stocktake that made a difference between them, or else puts it down to a new count or feed table.
- A running cage's card and page show what should be on hand this morning, before today's feeding, for each size that has any. On a Monday that leaves out the day's boat. From Tuesday it includes this week's sacks, as planned if they're unmarked, and never next week's.
- A stocktake is of that same moment, and a later one replaces it, even that day. It can count any size that's in the feed table, in the cage's weeks or on hand, from 0 to 100,000 kg in tenths. A blank leaves that size alone.
- A stocktake is refused whole if it has any other size or weight, has a size twice, or is all blank, if its form was opened on another day, or if the order has finished.
- The cage's page lists each stocktake, with its date and each size's weight as found, and as expected when it was saved.
- A loss is taken off the count. A recount replaces the count, and is how a mistaken loss is put right. It can't go above the number ordered for, so once sacks are loaded, a farmer who entered too few has to end the order and place another.
- Until its first sacks are loaded, an order can be canceled, or given a new stocking date or count, which starts it afresh from the next boat. Either drops its missed marks and its stocktakes. A new date resets its last boat. A new count keeps it, and so is refused once that boat has gone, but never for the fish's age. A new date is checked as a new order's is.
- While an order runs, its farmer can change the cage's name, its beach and its last boat. That can be up to 60 weeks after stocking, and no earlier than a week that's marked or over. Once its last week is over, an order can't be reopened.
- From the Tuesday before its last boat until the order finishes, a cage's card and page name that boat, and the Sunday by which a later one must be chosen. Its farmer gets a link to do so. If it's already the latest boat allowed, they're told that instead.
- If a running order ends before the next boat, the summary of that boat on "My cages" names the cage as ending, beside any other cages' sacks, and doesn't say "No sacks needed".
- Every boat's list, even a past one, shows the cage's present name and beach. Staff can mark sacks loaded though those changed after they looked.
- Beaches are the same if they match as cage names do. A boat's list and the depot's list of cages show, sort and filter each beach under the spelling that most cages on that whole list give it. A tie goes to the first by character codes. An order, its card and its page keep what the farmer typed.
- A boat's screen and its printout show each beach's sacks by pellet size, and how many are loaded, whatever the search or filter. A beach is spelled as on that boat's list, and is left out if it has no sacks.
- Those beaches are in alphabetical order, whatever the capitals or accents, with "Pier 2" before "Pier 10". Cages whose beach is blank or invisible come last, as "No beach", and their beach is blank on the lists.
- The forms for placing and changing an order suggest the beaches of the unfinished orders that the person may see, including any that are on hold or not yet stocked. Each is offered once, in that same order, under its commonest spelling among those orders, and a blank never is. Typing narrows them, and any other beach can be typed, or none.
- Those forms put back what was typed or picked, after a reload or a later visit. It stays on the device for that account, even through a sign-out, until it's saved, canceled or discarded. A new order that was begun on an earlier day comes back when the farmer presses "Continue here".
- In "Change the order", a part with an unsaved change says so, and saving the other part then stays on the page and keeps that change. Either Cancel drops both. If a new date has reset the last boat meanwhile, the farmer is asked which to keep.
- Where a cage's weeks are shown as cards, as on a phone, each figure of a week with several pellet sizes names its size.
- Staff who have orders, even finished ones, get "My cages" as a farmer has it, with only their own. Their first screen is still the boat.
- Anyone can join and order, with no approval and no limit on how often they call. When staff disable an account, its orders are on hold: sacks that aren't loaded leave the boats and the totals, and those weeks are missed, until it's enabled again.
- A longer or shorter feed table doesn't move the last boat of an order that's already placed.
- In a cage that an older release saved, days with no record count as fed what their week shows. The record begins with the week of its latest count or feed table, if that saved any earlier days, and otherwise on the day of the upgrade. Weeks whose boats had gone by the upgrade keep their figures.
- A boat that an older release changed after it had gone stays as that release last showed it.
- A new depot starts with a typical tilapia table, which staff should check.
- The depot's list of cages leaves out orders that finished over a year ago. They're kept for good, and are still on their boats' lists.
- A farmer can have 200 orders running, and an order takes 2,000 reports of its count and 2,000 stocktakes.
