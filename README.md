# Goats on Rotation

This is a grazing simulator for someone with a few acres and some goats, who wants to try a routine before buying fence. You sketch your land, enter rough growth rates, and open gates as a season of 30 weeks runs by. Goats eat bramble first, then clover, then grass, and a plant that's bitten again before its roots recover loses ground to its neighbors. The season ends with a record of rest days, hay bought and plant cover.

A season that you run to its end is called a *try*. The program compares your tries in a table, so that you can see which routine suits your land.

## Running it
These commands build the program and start it. It needs a terminal of at least 80 by 24.

    stet build
    tmp/main

Nothing is saved, but the record is printed when you quit with `q` and then `y`. Ctrl-C quits at once, with no record.

## An example
The program opens on a sample of four acres, with six paddocks and a dozen goats. Tab and Shift-Tab turn between its four pages, which are Sketch, Numbers, Graze and Record. These steps make three tries.

1. Type `123456` to open every gate, and `e` to run to the end. The goats pick out their favorites, and 91% of the farm ends up as grass.
2. Type `n` for a new season, and `123456` to close the gates. Press Shift-Tab, ↑ three times, `5` and Tab, so that the goats are moved every five days. Type `e`. This time clover keeps 27% and bramble 17%.
3. Type `n`, and press Shift-Tab, `0`, ↓, `1` and Tab, so that they're moved when they have less than a day's feed left. Type `e`. They need no hay, and the record ends with the dates of their 13 moves.

The Record page now begins with this comparison:

```
               moves  open   fence   hay        short
  Try  goats   every gates      ft bales           lb grass clover bramble bare
    1     12 by hand     6   1,260     0          0.0   91%     3%      3%   3%
    2     12      5d     0   1,260     1          0.0   55%    27%     17%   1%
    3     12 by feed     0   1,260     0          0.0   57%    24%     17%   2%
       feed number 1, rest number 0
```

## Keys
| Where | Keys |
|-|-|
| Anywhere | Tab and Shift-Tab turn the page, `n` starts a new season, `?` helps, and `q` quits. |
| On the map | Arrows move the cursor. `w` `a` `s` `d` turn that side of the square into fence, a gate or a gap, and capitals put up or take down a whole run. `1` to `9` swing a gate, and `o` swings those at the cursor. `m` leads the goats there. |
| Sketch | `g` `c` `b` `v` paint grassy, clovery, brambly or varied ground, and capitals paint a whole paddock. `x` marks what isn't pasture, and `z` clears the sketch. |
| Numbers | ↑ and ↓ choose a number. Type a new one, or nudge it with ← and →. One with a comma, a minus or any other mark but a point is refused. |
| Graze | Space runs or pauses. `.` runs a day, Enter a week, and `e` the rest. |

## The routine
The routine leads the goats through gates from stop to stop. A *stop* is a paddock, or several that are joined by open gates. You set the routine with the last three numbers on the Numbers page. Each is in days, starts at 0 for off, and can change on any day.

| Number | What it does |
|-|-|
| Move the goats every | A move is due after this many days. |
| Or when feed is under | This is the *feed number*. A move is due when their stop has fewer days of feed than this, and they only go to a stop that has this many. |
| Only to a stop rested | This is the *rest number*. They only go to a stop that hasn't been bitten for this long, or at all this season. It never makes a move due. |

On a morning when a move is due, they go to the next stop by letter that has the feed and rest that you asked for. If there's none, they stay, and that's a *day of waiting*. You can still lead them anywhere that gates allow. The record counts the routine's moves and the days of waiting, and lists each move's day, paddock and reason.

The routine puts the herd on the square of the new stop that has the most feed, or the first in reading order if several tie. Goats eat the nearest squares first, so where the herd is put can change a season's result. If you keep leading them to the same corner by hand, they can wear it bare while the rest goes uneaten.

## Hay
Hay is bought a whole bale at a time, as it's needed. On the Numbers page, "Buy hay up to" is the most bales for a season, and "A bale weighs" is from 10 to 999 lb. Both can change on any day. A new weight starts with the next bale, and those already bought keep theirs. If a season's bales differ, the record counts them at each weight.

## Reading the comparison
A row shows a try's goats, routine and number of open gates as they were on the most days. It has a `*` if you changed any of those during the season. Other things may differ with no `*`, such as the appetite, the growth rates and which gates were open.

A try that used the feed or rest number has a second line with both. One that bought bales of another weight than 50 lb gives their weight there too, or their range and total, as in "bales of 50-800 lb, 1,650 lb in all".

## Limits
- The plants follow a rough model, which NOTES.md describes. It's for comparing routines, and hasn't been checked against real pasture.
- Growth sets how much feed a plant makes, and not how fast it spreads, though at 0 it doesn't spread at all. So a faster plant may be bitten more often and lose more ground. With the sample's gates open, bramble ends with 28% at a growth of 1, and 0% at 60.
- Goats can't take less than a thousandth of a pound of a plant from a square. So they may pass over a favorite that's tall enough to bite, where it covers about a square foot or less.
- Each percentage of cover is rounded by itself to the nearest whole number, with a half going up. So the four may not add up to 100.

## What's proved, and what's only tested
The compiler proves these rules for every farm. `stet prove --list-claims` gives them in full.

- **Fences hold.** The goats can reach just the land that no fence or closed gate keeps them from. Building a fence or swinging a gate changes only the side or the run that you chose.
- **Favorites go first.** Of what's in reach and tall enough to bite, the goats eat as much bramble as they have room for, then clover, then grass. They sleep where they last grazed.
- **Feed adds up.** Each day's appetite is exactly forage plus hay plus shortfall. The goats get hay only when there's nothing left to bite, and go short only when there's no hay to be had.
- **Hay is accounted for.** All that's bought is eaten or in the barn, and no bale is bought early or past your limit. Over any run of days, a bale's weight changes neither the grazing nor the moves.
- **Early bites cost ground.** A plant loses ground just when it's bitten while it's recovering. It never grows faster than your rates allow.
- **The routine keeps to your numbers.** It moves the herd just when a move is due and gates lead to another stop with the feed and rest that you asked for. It puts them on that stop's square with the most feed.
- **The record follows the season.** Each square is in one paddock, whose rest count restarts on any day it's grazed. The days of rest, the moves and the feed agree with what happened. Rounded pounds add up and are within a tenth, and each percentage is the nearest.
- **The comparison follows each try.** A try has its own hay and shortfall, and each setting as it was on the most days. It gets a `*` just if one of those settings changed.

The proofs stop at the farm and those figures. They take as given which square is next to which, and where the boundary is. The rest is only tested, by examples, generated inputs or slow and simple models of the rules:

- The keys are only tested, as are typed numbers, the advice, and all that's drawn or printed.
- Finding the nearest squares, choosing among several stops that would do, measuring the fence and counting the open gates are only tested.
- The exact rates at which plants grow and spread, the ground that a bite costs, and the weather are only tested.
- That a bale's weight changes no grazing is only tested where you change fences or numbers between days, or move the goats by hand.
- That the program never stops with an error is only tested. Arithmetic that might overflow is checked at run time, and tested with the largest numbers. That the routine finds the herd's own stop, and the record a paddock for each move, is checked at run time too.

## The code
The modules are in src/. To check a change, run `stet prove --thorough` and `stet test --thorough --scripts`.

| Part | Modules |
|-|-|
| The land | `grid`, `land` and `reach` have the squares, fences and paddocks. `plants` and `pasture` have what grows and is eaten. |
| A season | `season` runs a day, with `barn` and `numbers`. `routine` decides each morning's move. `farm` holds them together, and has what the smallholder can do. `sample` is the farm that the program opens with. |
| The figures | `tally` and `survey` add them up, `ration` rounds feed, and `words` writes amounts. `tries` has what's kept of a finished season. |
| The Record page | `record` lays out a season and `comparison` the tries, both with `layout`. |
| The screen | `main` starts it, `app` holds its state, and `view` has its pages and keys. Those use `map`, `gauges`, `form`, `help` and `palette`. |

src/proofs/ has the routine's lemmas and the proof about a bale's weight. A module's tests are in it or beside it, and plain.tests has what they share. The tests in src/screens/ type keys and read the screen, with a file for each subject and their helpers in driver.tests. test/run.stet drives the built program.
