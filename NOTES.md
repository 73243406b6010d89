# Notes

## Open questions
None.

## Rules that must always hold
1. My goats never eat, sleep or wander beyond a fence or a closed gate, and they find all the land that's open to them.
2. They never eat a plant while they can reach a thousandth of a pound, on one square and tall enough to bite, of one that they like better. They like bramble best, then clover, then grass, and hay last.
3. They sleep on the square where they took the day's last bite of forage, or stay put if they took none.
4. Each day's appetite is exactly forage plus hay plus shortfall, and the pounds that I'm shown add up too. They don't go short while there's hay.
5. All the hay that I buy is eaten or still in the barn, and no bale is bought early or past my limit. The weight of a bale never changes what my goats graze, or when the routine moves them.
6. A plant loses ground when it's bitten again before its roots recover, and at no other time. Ground is never made or lost. A plant that has as much as it had in spring is never shown with a smaller percentage.
7. My fences and gates change only when I change them, and then only the side or the run that I chose.
8. Each square of my land is in just one paddock. A paddock's rest count restarts on any day it's grazed, and otherwise goes up by one.
9. The routine moves my goats on just the mornings when a move is due and gates lead to another stop with the feed and rest that I asked for. It leads them through gates to such a stop, and puts them on a square with at least as much feed as any other there. While there's only one stop, they graze exactly as they would with no routine.
10. The record's totals agree with the diary, and it lists every move that the routine made, and no other.
11. A try without `*` had just the goats, routine and number of open gates shown, on every day. The routine includes the feed and rest numbers.
12. A number is taken just as I typed it, or refused. A comma or a minus is never passed over.

## Other rules
### Land and seasons
- The land's boundary is always fenced, and so is any square that isn't pasture. Goats don't cross corners.
- A square that's made pasture again gets back the fences and gates that it had.
- Every gate, open or closed, bounds a paddock. Paddocks are lettered, and the first nine gates numbered, in reading order, so both can change when a fence does.
- A run of fence ends at the boundary, or where a fence or a gate meets it from either side. Putting one up or taking it down removes any gates along it.
- Fences, gates and numbers can change on any day, and nothing can once the season is over. The painted ground and the size of a square can only change before a season, and after that `z` is refused without a question. Whatever is refused changes nothing.
- A new season goes back to spring's plants and the square where I last put the goats before a season, and keeps the present fences, gates and numbers. `n` asks before it drops a season that's under way, but not a finished one. Of that, only its row in the comparison is kept.
- Before a season the goats can be put on any pasture. During one they need a way through gates, and eat nothing on the way.

### Grazing and feed
- A day starts from where the herd slept, unless it's been moved. For each plant, goats eat down the nearest squares first, counting steps from that start, around fences and through open gates.
- Among equally near squares, the shortest ways to them are compared a step at a time: north comes first, then east, south and west. So on open ground, the squares two steps away go N-N, N-E, N-W, E-E, E-S, S-S, S-W, W-W.
- After fences move, a paddock's rest is the days since any square now in it was bitten. A day when the goats find nothing to eat in it counts as rest.
- Feed is dry weight, kept in thousandths of a pound. Going short doesn't change the herd or the next day's appetite.
- Feed is shown in tenths, rounded so that the feed adds up to the appetite, the plants to the forage, and hay eaten and left to the bales. Under a tenth of a pound of hay or shortfall may show as 0.0. It still counts in the advice and the record's calendar, and can open a bale.
- The hay limit counts bales, whatever each weighed. An opened bale is still fed after the limit is lowered.

### Plants
- In spring, varied ground is 55% grass, 25% clover and 15% bramble. Grassy is 85, 10 and 0, clovery 30, 65 and 0, and brambly 20, 5 and 70. The rest is bare.
- A plant starts with 450 lb for each acre that it covers, can't be bitten under 40, is drawn as eaten under 150, and stops growing at 1,500.
- The weather is the same each season. Its six spells of five weeks allow 80%, 100%, 85%, 55%, 70% and 40% of the entered growth.
- Any bite restarts that plant's recovery on that square, for the days that are entered at the time. It then grows at 30% of its rate, rising as it recovers.
- A bite during recovery costs up to 8% of the plant's ground, in proportion to the recovery still to do. That ground goes bare.
- Up to 8% of a square's bare ground is grown over each day, by the plants on it and on the four next to it, in proportion to their ground and recovery. The square itself counts as much as those four together. Fences don't stop that.
- A plant can spread onto a square on the day that it's bitten there, now and then by more than the bite cost. That comes only from its own kind next door, where it wasn't bitten that day.

### The routine
- The feed of a square or a stop is all the forage that could be bitten there that morning. It's set against that day's appetite, with no rounding.
- The routine tries the other stops in reading order, from the herd's own and round again, and makes one move a day at most. It can move the herd on day 1, which also needs gates.
- Any move restarts the count of days, even one by hand within the same paddock. Wandering through an open gate doesn't.
- A move that's due with no other stop at all is a day of waiting too, even with the feed and rest numbers at 0. Each morning is judged afresh.

### Numbers
- Goats and recovery days go from 1 to 999, growth, bales and the routine's three numbers from 0 to 999, an appetite from 0.1 to 99.9 lb, and a square from 10 to 999 ft. A bale starts at 50 lb.
- A digit, a point, a comma or a minus begins an entry. After that, every character but the commands `n`, `q` and `?` shows in it and can be rubbed out.
- Zeros at the end of a decimal don't matter. A number is never rounded, so 4.55 lb and 12.5 goats are refused, as is a second point, or one with no digit after it.

### The advice
- The advice is about the last day, but judges the hay limit and the gates as they are now. After a shortfall it says that hay is at its limit, or that more can now be bought if the limit allows another bale. After hay it says to open a gate or move the goats, or else that gates lead to no other stop.
- After a day of waiting it says so, unless the goats went short or the season is over.

### The record
- The record uses the paddocks as they're fenced now. Its fence is the most that stood on one day, and a side with a gate counts in full.
- The list of moves comes last, if there were any. A move's day is from 1 to 210, and its paddock is the one that now holds the square where the herd was put. Its reason is "feed" if their feed was under the number, and otherwise "days".
- The record gives the weight of the bales that were bought, or the weight that's entered if there were none. If they differ it gives the lightest and heaviest, as in "3 bales of 40-800 lb", and below that the count at each weight, lightest first, as in "2 of 40 lb, 1 of 800 lb".
- The Appetite line may wrap, so long as no figure is cut.
- A bar of cover always fills its width, so each part of it can be out by up to one mark.

### The comparison
- A try's goats, number of open gates and three routine numbers are each taken separately. If settings tie for the most days, the one that was in force latest is shown.
- A line under the table explains any `*`. A setting with which no day was run doesn't give one, nor does a move by hand or the weight of a bale.
- With no days between moves, a try reads "by feed" if the feed number shown is above 0, and otherwise "by hand".
- The second line has the feed and rest numbers if either was above 0 on any day, even if each was 0 on most days. The bales come after those, and a weight at which none was bought doesn't count.
- A try's shortfall reads the same as in its record. Every line fits in 80 columns, with its figures in full.
