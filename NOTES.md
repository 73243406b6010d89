# Notes

## Open questions
None.

## Rules that must always hold
1. My goats never eat, sleep or wander beyond a fence or a closed gate, and they find all the land that's open to them.
2. They never eat a plant while they can reach a thousandth of a pound, on one square and tall enough to bite, of one that they like better. They like bramble best, then clover, then grass, and hay last.
3. Each day's appetite is exactly forage plus hay plus shortfall, and the pounds that I'm shown add up too. They get no hay while there's forage, and don't go short while there's hay.
4. A paddock's rest count restarts on any day it's grazed, and otherwise goes up by one.
5. A plant loses ground when it's bitten again before its roots recover, and at no other time. Ground is never made or lost.
6. All the hay that I buy is eaten or still in the barn, and no bale is bought early or past my limit.
7. My goats sleep on the square where they took the day's last bite of forage, or stay put if they took none.
8. My fences and gates change only when I change them, and then only the side or the run that I chose.
9. The routine moves my goats only through gates, and only when a move is due.
10. Each square of my land is in just one paddock, and the record's totals agree with the diary.
11. While there's only one stop, my goats graze exactly as they would with no routine.
12. A try without `*` had just the goats, routine and number of open gates shown, on every day. The routine includes the feed and rest numbers.
13. The routine never puts my goats in a stop that has had less rest, or has less feed, than I asked for.
14. It moves them on just the mornings when a move is due and gates lead to another stop that's ready.
15. The record lists every move that the routine made, and no other.
16. The weight of a bale never changes what my goats graze, or when the routine moves them.
17. With the weight left at 50 lb, every season, record and comparison is as it would be if all bales had to weigh that.
18. The routine puts my goats on a square with at least as much feed as any other in that stop.
19. A number is taken just as I typed it, or refused. A comma or a minus is never passed over.
20. A plant that has as much ground as it had in spring is never shown with a smaller percentage.

## Other rules
- The land's boundary is always fenced, and so is any square that isn't pasture. Goats don't cross corners.
- A square that's made pasture again gets back the fences and gates that it had.
- Every gate, open or closed, bounds a paddock. Paddocks are lettered, and the first nine gates numbered, in reading order, so both can change when a fence does.
- A run of fence ends at the boundary, or where a fence or a gate meets it from either side. Putting one up or taking it down removes any gates along it.
- Fences, gates and numbers can change on any day. The painted ground and the size of a square can only change before a season, and nothing can once it's over.
- Once a season has begun, `z` is refused without a question.
- A new season goes back to spring's plants and the herd's starting square, and keeps the present fences, gates and numbers.
- `n` asks before it drops a season that's under way, but not after a finished one. Of that, only its row in the comparison is kept.
- Before a season the goats can be put on any pasture. During one they need a way through gates, and eat nothing on the way.
- The routine has three numbers: the days between moves, the feed number and the rest number. Each starts at 0, for off.
- Paddocks joined by an open gate are one stop. Its feed is all the forage that could be bitten in it that morning, against that day's appetite, with no rounding.
- A move is due in the morning if the days between moves are up, or if the herd's stop has fewer days of feed than the feed number. The rest number alone never makes one due.
- A stop is ready if its feed isn't under the feed number, and none of its squares was bitten in as many days before this morning as the rest number. So one that hasn't been grazed this season has rested enough, whatever rest the list shows.
- The routine tries the other stops that gates lead to, in reading order from the herd's own and round again. It takes the herd to the first that's ready, once a day at most. README.md says where in that stop it's put.
- Any move restarts the count of days, whether it's the routine's or by hand. Wandering through an open gate doesn't. A move by hand can go to a stop that isn't ready.
- The routine can move the herd on day 1. That too needs gates, and doesn't change where the next season starts.
- If a move is due and no other stop is ready, the goats stay, and that's a day of waiting. So is one with no other stop at all, even with the feed and rest numbers at 0. Each morning is judged afresh.
- After a day of waiting the advice says so, unless the goats went short or the season is over.
- The advice is about the last day, but judges the hay limit and the gates as they are now. After a shortfall it says that hay is at its limit, or that more can now be bought if the limit allows another bale. After hay it says to open a gate or move the goats, or else that gates lead to no other stop.
- A day starts from where the herd slept, unless it's been moved. For each plant, goats eat down the nearest squares first, counting steps from that start, around fences and through open gates.
- Among equally near squares, the shortest ways to them are compared a step at a time: north comes first, then east, south and west. So on open ground, the squares two steps away go N-N, N-E, N-W, E-E, E-S, S-S, S-W, W-W.
- After fences move, a paddock's rest is the days since any square now in it was bitten. A day when the goats find nothing to eat in it counts as rest.
- Feed is dry weight, kept in thousandths of a pound. Going short doesn't change the herd or the next day's appetite.
- Feed is shown in tenths, each less than a tenth from the true figure. They're rounded so that the feed adds up to the appetite, the plants to the forage, and hay eaten and left to the bales. A try's shortfall reads the same in the comparison as in its record.
- Under a tenth of a pound of hay or shortfall may show as 0.0. It still counts in the advice and the record's calendar, and can open a bale.
- In spring, varied ground is 55% grass, 25% clover and 15% bramble. Grassy is 85, 10 and 0, clovery 30, 65 and 0, and brambly 20, 5 and 70. The rest is bare.
- A plant starts with 450 lb for each acre that it covers, can't be bitten under 40, is drawn as eaten under 150, and stops growing at 1,500.
- The weather is the same each season. Its six spells of five weeks allow 80%, 100%, 85%, 55%, 70% and 40% of the entered growth.
- Any bite restarts that plant's recovery on that square. It then grows at 30% of its rate, rising as it recovers.
- A recovery runs for the days that were entered when the bite was taken. A new number applies to each plant from its next bite.
- A bite during recovery costs up to 8% of the plant's ground, in proportion to the recovery still to do. That ground goes bare.
- Up to 8% of a square's bare ground is grown over each day, by the plants on it and on the four next to it, in proportion to their ground and recovery. The square itself counts as much as those four together. Fences don't stop that. A plant whose growth is 0 doesn't spread.
- A plant can spread onto a square on the day that it's bitten there, now and then by more than the bite cost.
- A bale weighs what was entered on the day that it's bought, which starts at 50 lb. A new weight doesn't change the bales already bought, or what's left in the barn.
- The limit counts the season's bales, whatever each weighed. An opened bale is still fed after the limit is lowered.
- Goats and recovery days go from 1 to 999, growth, bales and the routine's three numbers from 0 to 999, an appetite from 0.1 to 99.9 lb, a bale from 10 to 999 lb, and a square from 10 to 999 ft.
- Zeros at the end of a decimal don't matter, in any field. A number is never rounded, so 4.55 lb and 12.5 goats are refused, as is a point with no digit after it.
- A digit, a point, a comma or a minus begins an entry. After that, every character but the commands `n`, `q` and `?` shows in it and can be rubbed out. An entry with anything but digits and one point is refused, so `4,5`, `-0`, `1/2` and `1e2` all are.
- The record uses the paddocks as they're fenced now. Its fence is the most that stood on one day, and a side with a gate counts in full.
- The record counts the routine's moves and the days of waiting, and ends with a list of those moves, if there were any. Each has its day, from 1 to 210, the paddock that now holds the square where the herd was put, and the reason. That's "feed" if their feed was under the number, and otherwise "days". Moves by hand aren't counted or listed.
- The record gives the weight of the bales that were bought, or the weight that's entered if there were none. If they differ it gives the lightest and heaviest, as in "3 bales of 40-800 lb", and below that the count at each weight, lightest first, as in "2 of 40 lb, 1 of 800 lb".
- The record's Appetite line may wrap, so long as no figure is cut.
- A bar of cover always fills its width, so each part of it can be out by up to one mark. README.md says how percentages are rounded.
- For a try's goats, number of open gates and the routine's three numbers, each taken separately, the comparison shows the setting that was in force on the most days. On a tie, it's the tied one that was in force latest.
- A try has `*` if any of those five wasn't the same on all 210 days, and then a line under the table says so. A setting with which no day was run doesn't count, nor a move by hand, nor which gates were open, nor the weight of a bale.
- A try that had a feed or rest number above 0 on any day has a second line with both, even if each was 0 on most days. With no days between moves, it reads "by feed" if the feed number shown is above 0, and otherwise "by hand".
- A try that bought any bale of another weight than 50 lb has "bales of 800 lb" on its second line, after any feed and rest numbers. If its bales differ, that reads "bales of 40-800 lb, 880 lb in all". A weight at which no bale was bought doesn't count.
- Every line of the comparison fits in 80 columns, with its figures in full.
