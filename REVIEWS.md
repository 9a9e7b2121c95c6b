# Reviews

## 9 January 2027, at 81efa2c
Two bugs, both on the page. I found no sum that breaks the rules in NOTES.md.

### What I tried
- 240 random runs through the real server, each of up to 130 steps: days passing, losses, recounts, stocktakes, marks, undos, new feed tables and new last boats. What's on hand always matched my own day-by-day model, and no call got a 500. In 240 more, with no counts or tables, each difference in "Carried over" had a stocktake as its reason.
- The built server in Chromium: a phone's width, A4 printouts, filters, beaches with punctuation, double taps, odd numbers in forms, and reloads. In a scene, a page left open overnight.
- A visitor, another farmer, 16 losses from 8 callers at once, one order sent 8 times at once, a restart, and an upgrade from the first release. The upgrade had only a day's data.
- 5,000 new cages, for which the depot's lists, the totals and a new feed table each took under 50 ms. I didn't try that many with a season behind them.

The cases below use a new depot. "North" is 20,000 fish stocked on 5 October 2026 and ordered for on Monday 1 March 2027, whose boat that day has 26 sacks of 4 mm.

### Bugs
1. **Staff are never shown "Feed today" for their own cages.**
   - Input: Ann orders for North, and her card reads "Feed today 90.0 kg of 4 mm". An admin makes her staff, and she opens the app again. It's the same if staff use "Order for a cage of your own".
   - Right answer: she can still see that figure. NOTES.md says that staff "can keep cages of their own, as a farmer does", and works out a cage's leftovers and sacks for someone who follows "Feed today".
   - What it did: the first screen sends her to the boat, and she has no "My cages". The day's feed isn't on the cage's page, or on Boats, Weekly totals, Cages, Feed table or her account.
2. **One farmer's long name takes every cage's sacks off the printed loading list.**
   - Input: with ordinary cages on the boat, a farmer orders for a cage whose name and beach are each 40 Ws. Or they join under a name of 100 Ws, and order anything. Staff print the boat on A4, in Chromium.
   - Right answer: every line shows its sacks. Those names are within the limits, anyone can join, and staff can't change them.
   - What it did: the Sacks and Status columns are off the paper for all cages, and with the farmer's name so is Beach. It takes very long words: a 52-character name with spaces, and a 31-character email address, both fitted.

### For the owner to decide
The notes allow each of these, or don't say. I saw each one, and any could hurt a user.

1. **Should a boat that has gone gain sacks that it never carried?** 5,000 fish are stocked on 1 March, and that boat is loaded. The boat of 8 March needs no sacks, so there's nothing to mark. On Tuesday 9 March, staff raise the first row from 0.30 to 0.50 g. That boat now has 1 sack, "Late". On hand goes *up*, from 13.0 to 38.0 kg, and 15 March goes from 1 sack to "No sacks needed". The card says to ask the depot, but not that the week is 2 kg short. Staff have to mark that boat missed. These do the same to North:
   - All its fish are reported lost on Monday by mistake, and recounted as 18,000 on Wednesday: 425.0 kg on hand.
   - Its farmer is disabled on Monday, and enabled on Wednesday: 470.0 kg on hand.
   - It's ordered for at 11 on Monday night: 560.0 kg on hand on Tuesday, and it can't be canceled.
2. **Should a boat that has gone lose sacks that it did carry?** North's 26 sacks go, but aren't marked yet. On Tuesday the farmer reports 10,000 lost, and staff can then only mark 15 as loaded. If the farmer reports all of them lost, the line leaves the boat and the order can be canceled, so the depot's lists keep no sign of it. If nobody marks the boat by Sunday, it reads "Missed" for good.
3. **Should ending an order at once ask first?** North is loaded on 1 March. On Monday 8 March, its farmer picks 1 March as the last boat, which is next to 8 March in the list, and saves. The order is finished, with no question, and can't be reopened. A new one starts with no leftovers.
4. **Should loaded sacks follow a new beach?** North's sacks go on 1 March, and the next day its farmer changes the beach to Ogal. That boat now says that it took 26 sacks to Ogal.
5. **Should a printout say that it's filtered?** After a search, the paper has the whole boat's totals above a loading list with one of its four cages, and doesn't show the search. A filter also stays on when staff move to another boat.
6. **Should beaches that look alike be one?** "Nyang'ina" with a straight apostrophe and with a phone's curly one are two beaches, and so is "Dunga" with a Cyrillic "a". Farmers aren't offered each other's beaches, which is NOTES.md's open question, so nothing steers them to one spelling.
7. **Should "Feed today" be finer for a small cage?** 480 new fish need 144 g, and the card says "0.1 kg". Leftovers are worked out from the 144 g.
8. **Should a reload keep an order form?** After a beach is picked from the suggestions, a reload empties the name, the beach and the count, and quotes them in a notice.
9. **Should a new farmer need approval?** Six new accounts put 1,200 cages of a million fish on the next boat. Its loading list then shows and prints only 1,000 lines at a time.

## 9 January 2027, a second look, at 62dd0d7
Three more bugs, none of them in the sums. The code hasn't changed, so the two above still stand.

### What I tried
Nearly all of this used the built server, restarted with its clock moved on, and Chromium for the page.
- 5,000 cages through eight seasons, with every boat marked and a loss each week. The boats, the totals and the depot's lists stayed quick. Saving the feed table is bug 1.
- 30 upgrades, from three earlier releases, each with about 135 orders and six months of random use. No order, count, mark or past week changed, and no later call got a 500.
- Two staff editing the feed table, a stale recount, a loss sent while offline or with its replies lost, double taps on a filtered list, a session that ends under a dialog, and a shared browser.
- Browsers in other time zones and languages, decimal commas, searches for odd beaches, and a printout of 200 cages.
- Invitations that meet roles and disabled accounts, and the furthest dates and weeks.
- A kill during saves, a second server on the same data, data behind a link, and a journal cut short. No save was lost, and the server refused the cut journal and said why.

"North" is as above, in a new depot, on Monday 1 March 2027.

### Bugs
1. **A big depot that leaves its feed table alone for long enough can no longer change it.**
   - Input: 25 farmers each order for 200 cages of 10,000 fish, stocked on 1 March 2027, and order again every 28 weeks. Staff load every boat, and each cage has seven losses reported a week. On 23 March 2028, with 10,000 orders saved, staff make their first change to the table: sacks of 50 kg.
   - Right answer: the table is saved. Every farmer is within NOTES.md's limits, and it sets none on the depot.
   - What it did: it refused with a 413, "this needs more than a request's memory limit of 268435456 bytes: nothing was saved, so ask for less at once". Staff can't ask for less, and it failed on every later date that I tried. The same change had worked on a copy seven weeks earlier.
   - With one loss a week, it worked at 20,000 orders and failed at 25,000. At 40,000 I tried changing one ration on the page, which showed staff those words. A depot like that which changed its table every season was still fine at 30,000.
2. **A wrong count can't be corrected once the fish are older than the feed table, though the order has boats to come.**
   - Input: a farmer orders for North, and types 2,000 fish for 20,000. Staff then remove the table's last two rows, so that it ends at week 20. Nothing has been loaded, and the last boat is still 12 April. The farmer corrects the count in "Change the order".
   - Right answer: it's saved, and today's boat gets the sacks for 20,000. NOTES.md allows a new count until the first sacks are loaded or the last boat has gone, and keeps older fish on the table's last row.
   - What it did: it said "Those fish will have outgrown the feed table by the next boat. Check the date." The date is right, and wasn't changed. The cage stays on a tenth of its feed, since neither a recount nor a new order is allowed to put it right.
   - It's the same with the typical table. Order for fish stocked on 18 August 2026, move the last boat to 29 March, have 1 March marked missed, and correct the count on Tuesday.
3. **A mark can lock a count that was never saved into the order's form.** This one is small.
   - Input: in "Change the order", North's farmer types 25,000 fish and the beach Ogal. Staff mark North loaded before the farmer saves.
   - Right answer: the fixed count reads 20,000, and the beach can be saved, as NOTES.md allows while an order runs.
   - What it did: the form said that the first count is fixed, and showed 25000 in the locked field. Every save was refused until the page was reloaded.

### For the owner to decide
I saw each of these too. They're numbered on from the nine above.

10. **Should a farmer be told that their order is about to end?** 20,000 fish were stocked on 18 August 2026, and their last boat, 1 March, is loaded. On Tuesday the first screen says "Your sacks for Monday 8 March: No sacks needed", as if the leftovers would do, and says nothing of the order ending. On 8 March it's finished and can't be extended, and a new order with the true date is refused. So a late harvest gets no feed.
11. **Should saving one form in "Change the order" drop what's in the other?** North's farmer picks 10 May as the last boat, renames the cage, and presses "Save the details". The page moves on with no question, and the last boat is still 12 April. "Save the last boat" drops a new beach in the same way.
12. **Should a boat say what its sacks weigh?** North is loaded with 26 sacks, and staff then change sacks from 25 to 50 kg, so another cage like it gets 13. Dunga reads "39 sacks of 4 mm", and nothing on the list says which weight a cage gets.
13. **Should staff be able to tell two farmers of one name apart?** Two accounts called John Otieno each order for "Cage 1" at Dunga. Their lines on the boat are the same, and nothing links a cage to an address on People. Anyone can join under another's name, and staff would have to guess which to disable.
14. **Should there be a way back from a wrong clock?** README.md's proofs assume that it isn't set back. North is loaded, the server starts with its clock at 23 March, and the farmer reports a loss. Once the clock is put right, to 2 March, the boats of 8 and 15 March are already "Missed", and staff can neither load nor undo them.
