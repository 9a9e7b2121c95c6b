# Reviews

## 9 January 2027, at 81efa2c
Two bugs, both on the page. I found no sum that breaks the rules in NOTES.md.

### What I tried
- 240 random runs through the real server, each of up to 130 steps: days passing, losses, recounts, stocktakes, marks, undos, new feed tables and new last boats. What's on hand always matched my own day-by-day model, and no call got a 500. In 240 more, with no counts or tables, each difference in "Carried over" had a stocktake as its reason.
- The built server in Chromium: a phone's width, A4 printouts, filters, beaches with punctuation, double taps, odd numbers in forms, and reloads. In a scene, a page left open overnight.
- A visitor, another farmer, 16 losses from 8 callers at once, one order sent 8 times at once, a restart, and an upgrade from the first release. The upgrade had only a day's data.
- 5,000 new cages, for which the depot's lists, the totals and a new feed table each took under 50 ms. I didn't try that many with a season behind them.

The cases below use a new depot. "North" is 20,000 fish stocked on 5 October 2026 and ordered for on Monday 1 March 2027, whose boat that day has 26 sacks of 4 mm.

### Bugs
1. **Staff are never shown "Feed today" for their own cages.**
   - Input: Ann orders for North, and her card reads "Feed today 90.0 kg of 4 mm". An admin makes her staff, and she opens the app again. It's the same if staff use "Order for a cage of your own".
   - Right answer: she can still see that figure. NOTES.md says that staff "can keep cages of their own, as a farmer does", and works out a cage's leftovers and sacks for someone who follows "Feed today".
   - What it did: the first screen sends her to the boat, and she has no "My cages". The day's feed isn't on the cage's page, or on Boats, Weekly totals, Cages, Feed table or her account.
2. **One farmer's long name takes every cage's sacks off the printed loading list.**
   - Input: with ordinary cages on the boat, a farmer orders for a cage whose name and beach are each 40 Ws. Or they join under a name of 100 Ws, and order anything. Staff print the boat on A4, in Chromium.
   - Right answer: every line shows its sacks. Those names are within the limits, anyone can join, and staff can't change them.
   - What it did: the Sacks and Status columns are off the paper for all cages, and with the farmer's name so is Beach. It takes very long words: a 52-character name with spaces, and a 31-character email address, both fitted.

### For the owner to decide
The notes allow each of these, or don't say. I saw each one, and any could hurt a user.

1. **Should a boat that has gone gain sacks that it never carried?** 5,000 fish are stocked on 1 March, and that boat is loaded. The boat of 8 March needs no sacks, so there's nothing to mark. On Tuesday 9 March, staff raise the first row from 0.30 to 0.50 g. That boat now has 1 sack, "Late". On hand goes *up*, from 13.0 to 38.0 kg, and 15 March goes from 1 sack to "No sacks needed". The card says to ask the depot, but not that the week is 2 kg short. Staff have to mark that boat missed. These do the same to North:
   - All its fish are reported lost on Monday by mistake, and recounted as 18,000 on Wednesday: 425.0 kg on hand.
   - Its farmer is disabled on Monday, and enabled on Wednesday: 470.0 kg on hand.
   - It's ordered for at 11 on Monday night: 560.0 kg on hand on Tuesday, and it can't be canceled.
2. **Should a boat that has gone lose sacks that it did carry?** North's 26 sacks go, but aren't marked yet. On Tuesday the farmer reports 10,000 lost, and staff can then only mark 15 as loaded. If the farmer reports all of them lost, the line leaves the boat and the order can be canceled, so the depot's lists keep no sign of it. If nobody marks the boat by Sunday, it reads "Missed" for good.
3. **Should ending an order at once ask first?** North is loaded on 1 March. On Monday 8 March, its farmer picks 1 March as the last boat, which is next to 8 March in the list, and saves. The order is finished, with no question, and can't be reopened. A new one starts with no leftovers.
4. **Should loaded sacks follow a new beach?** North's sacks go on 1 March, and the next day its farmer changes the beach to Ogal. That boat now says that it took 26 sacks to Ogal.
5. **Should a printout say that it's filtered?** After a search, the paper has the whole boat's totals above a loading list with one of its four cages, and doesn't show the search. A filter also stays on when staff move to another boat.
6. **Should beaches that look alike be one?** "Nyang'ina" with a straight apostrophe and with a phone's curly one are two beaches, and so is "Dunga" with a Cyrillic "a". Farmers aren't offered each other's beaches, which is NOTES.md's open question, so nothing steers them to one spelling.
7. **Should "Feed today" be finer for a small cage?** 480 new fish need 144 g, and the card says "0.1 kg". Leftovers are worked out from the 144 g.
8. **Should a reload keep an order form?** After a beach is picked from the suggestions, a reload empties the name, the beach and the count, and quotes them in a notice.
9. **Should a new farmer need approval?** Six new accounts put 1,200 cages of a million fish on the next boat. Its loading list then shows and prints only 1,000 lines at a time.
