# Goats on Rotation

Try a grazing routine before you buy fence. Sketch your land, enter rough growth rates, and open gates as 30 weeks run by. Goats eat bramble first, then clover, then grass, and a plant that's bitten again before its roots recover loses ground to its neighbors. The season ends with a record of rest days, hay bought and plant cover.

    stet build
    tmp/main

It needs a terminal of at least 80 by 24. Nothing is saved, but the record is printed when you quit with `q`. Ctrl-C quits at once, with no record.

## A first try
It opens on a sample of four acres, with six paddocks and a dozen goats.

1. Type `123456` to open every gate, and `e` to run to the end. The goats pick out their favorites, and 91% of the farm ends up as grass.
2. Type `n` for a new season, and `123456` to close the gates.
3. Press Shift-Tab, ↑ three times, `5` and Tab, so that the goats move every five days. Press Space to watch, or `e`. The record compares the two seasons: this time clover keeps 27% and bramble 17%.
4. Type `n`, then Shift-Tab, `0`, ↓, `1` and Tab, so that they move when their feed is under a day, and not by the calendar. Press `e`. They need no hay, and the record ends with the dates of their 13 moves.

The comparison shows each try's goats, routine and number of open gates as they were on the most days, with a `*` if you changed any of them during the season. A try that used the feed or rest number has a second line with both. One that bought bales of another weight than 50 lb gives their weight there too.

Each percentage of cover is rounded by itself to the nearest whole number, with a half going up. So the four may not add up to 100.

## Hay
Hay is bought a whole bale at a time, as it's needed. On the Numbers page, "Buy hay up to" is the most bales for a season, and "A bale weighs" is from 10 to 999 lb. Both can change on any day. A new weight starts with the next bale, and those already bought keep theirs. If a season's bales differ, the record counts them at each weight, and the comparison gives their range and total, as in "bales of 50-800 lb, 1,650 lb in all".

## The routine
The routine leads the goats through gates from stop to stop. A stop is a paddock, or several that are joined by open gates. Its three numbers are the last on the Numbers page. Each is in days, is off at 0, and can change on any day.

| Number | What it does |
|-|-|
| Move the goats every | A move is due after this many days |
| Or when feed is under (the feed number) | A move is due when their stop has less feed than this, and they only go to a stop that has this much |
| Only to a stop rested (the rest number) | They only go to a stop that hasn't been bitten for this long, or at all this season. This never makes a move due |

When a move is due, they go to the next stop by letter that's ready. If there's none, they stay, and that's a day of waiting. You can still lead them anywhere that gates allow. The record counts the routine's moves and the days of waiting, and lists each move's day, paddock and reason.

The routine puts the herd on the square of that stop that has the most feed that morning, or the first in reading order if several tie. A square's feed is all that could be bitten on it, of the three plants together, in thousandths of a pound. Goats eat the nearest squares first, so where the herd is put can change a season's result. If you keep leading them to the same corner by hand, they can wear it bare while the rest goes uneaten.

## Keys
| Where | Keys |
|-|-|
| Anywhere | Tab and Shift-Tab turn the page, `n` starts a new season, `?` helps, `q` quits |
| On the map | Arrows move the cursor. `w` `a` `s` `d` turn that side of the square into fence, a gate or a gap, and capitals put up or take down a whole run. `1` to `9` swing a gate, and `o` those at the cursor. `m` leads the goats there |
| Sketch | `g` `c` `b` `v` paint grassy, clovery, brambly or varied ground, and capitals a whole paddock. `x` marks what isn't pasture, and `z` clears the sketch |
| Numbers | ↑ and ↓ choose. Type a number, or nudge it with ← and →. One with a comma, a minus or any other mark but a point is refused |
| Graze | Space runs or pauses. `.` runs a day, Enter a week, and `e` the rest |

The plants follow a rough model, which NOTES.md describes. It's for comparing routines, and hasn't been checked against real pasture. Growth sets how much feed a plant makes, and not how fast it spreads, though at 0 it doesn't spread at all. So a faster one may be bitten more often and lose more ground. With the sample's gates open, bramble ends with 28% at a growth of 1, and 0% at 60. Goats can't take less than a thousandth of a pound of a plant from a square. So they may pass over a favorite that's tall enough to bite, where it covers about a square foot or less.

## What's proved, and what's tested
These are proved. That the program never stops with an error is only tested.

**Each day, however many are run at once**
- Goats eat and sleep only where there's a path from the morning's square with no fence or closed gate on it, and every such square is within their reach. They're never off your land.
- They eat as much bramble as they can reach and have room for, then clover, then grass. They get no hay, and don't go short, until they've eaten every bite in reach. A plant can be bitten if it has 40 lb to the acre, and a thousandth of a pound on its square.
- The diary, from which the record is added up, has exactly the leaf that the pasture lost to grazing. The night's growth takes none away, and adds no more than your rates allow.
- They sleep on the square of the day's last bite of forage, or stay put if they took none.
- The appetite is exactly forage plus hay plus shortfall, and they go short only when there's no hay to be had.
- All hay bought is eaten or in the barn, and no bale is bought early or past your limit. Each bale has the weight that was entered on the day that it was bought, and keeps it.
- The weight of a bale never changes what the goats graze, where they sleep, or when and where the routine moves them. That's proved for any run of days. That it holds when you change fences or other numbers between days, or move the goats by hand, is only tested.
- A bite restarts the plant's recovery, which then counts down a day at a time. A plant loses ground if it's bitten while it's recovering, and at no other time. It can win some back that night, but only from its own kind next door, where that wasn't bitten the same day. A square's area never changes, and its plants and bare ground add up to it.

**Your fences and your routine**
- Building a fence or a gate, or swinging one, changes just that side. A run changes just the sides in its line, as far as the boundary or a fence that meets it.
- Running days never changes your fences, gates, numbers or the diary's earlier pages. It runs as many as you asked for, or as are left.
- The herd starts each day where it slept, unless you move it or the routine does. During a season, both kinds of move go only through gates.
- The routine moves the herd just when a move is due, by days or by feed, and gates lead to another stop that's ready. Another stop is land that the goats can't get to by themselves. The move ends in such a stop, with at least the feed and rest that you asked for.
- It puts the herd on a square with at least as much feed that morning as any other in that stop, and on a tie the first in reading order.
- The count of days between moves restarts at any move, the routine's or yours, even one within the same paddock. Otherwise it goes up by one a day.
- With a feed number, the goats get no hay and don't go short except on a day of waiting. On the day of a routine's move, they bite no square that was bitten within the rest number of days.
- Each morning is noted as it went: a move, with its square and its reason, a day of waiting, or neither. Nothing that you do by hand adds or changes one.
- On any day with only one stop, the goats graze exactly as they would with no routine.
- A new season starts on the square where you last put the goats before a season, even after a move on day 1.
- Whatever the farm refuses changes nothing, and a finished season can only be restarted.

**Paddocks and the record**
- Each square of your land is in exactly one paddock, which is all that can be walked to from there with every gate closed. They're listed in reading order.
- A paddock's rest count restarts on a day when any of its squares is bitten, and otherwise goes up by one.
- The record's days grazed, days rested and longest rest agree with the diary. They're for the paddocks as they're fenced now, and a day with no bite is rest even if the goats were there.
- The record's moves are just those that the routine made, once each and in order, and its days of waiting are those that were noted. Their text, with each paddock's letter, is only tested.
- In the day's ration and the record, each figure for feed or hay is less than a tenth of a pound from the true one. After that rounding, the feed adds up to the appetite, the three plants to the forage, and the record's hay eaten and left to the bales bought.
- A percentage of cover is the nearest whole number, with a half going up. So on the same area, a plant with as much ground as before never gets a smaller one. That the screens and the record show those figures, for the right squares, is only tested.

**The comparison**
- Five settings are noted as each day is run, and at no other time: the number of goats, the number of open gates and the routine's three numbers. Counting the open gates is only tested.
- For each of the five, a try gets the setting of the most days, and on a tie the tied one that was in force latest.
- A try counts as changed, for its `*`, just if one of the five wasn't the same on all 210 days. Other things may differ with no `*`, such as the appetite, the growth rates and which gates were open.
- A try counts as having used the feed or rest number just if either was above 0 on some day.
- A try's lightest and heaviest bale, and the total weight, come from just the bales that it bought.
- A try's shortfall is the same figure as in its record.

The proofs stop at the farm and those figures, and don't cover the keys, or what's drawn or printed. They also take as given which square is next to which, and where the boundary is.

These are only tested:
- Against plain models, as fences move: which squares are nearest and how ties go, which of the ready stops the routine picks, the length of fence, the number of open gates, the advice about the hay limit and the gates, and that the map, the list of paddocks, the day's ration, the record's text with its count at each weight of bale, and a try's settings, second line and `*` show the right things.
- Against a plain model, as you change recovery times: how much ground a bite costs, and how much weak roots slow a plant's growth and spread.
- With generated numbers: that the comparison fits in 80 columns, that a decimal may end in zeros, and that a number is taken just as it was typed or refused.
- By examples: the grid and its boundary, exactly how fast plants grow, how bare ground is shared out, the weather, the chart's earlier days, the rest of the comparison and of the advice, and the keys and the rest of the screens.

Arithmetic that might overflow is checked at run time, and tested with the largest numbers. That the routine finds the herd's own stop, and the record a paddock for each move, is checked at run time too.

## The code
In src/, `grid`, `land` and `reach` have the fences, and `plants` and `pasture` what grows. `season` runs a day, with `barn` and `numbers`, `routine` judges a stop's feed and rest, and `farm` has the routine's moves and what the smallholder can do. `tally` and `survey` add up the figures that `record` lays out, `ration` rounds feed to the tenths that are shown, and `setup` has the settings that a try is known by. `app` holds the interface's state, and `view` has its pages and keys. plain.tests has what the generated tests share.
