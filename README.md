# Goats on Rotation

Try a grazing routine before you buy fence. Sketch your land, enter rough growth rates, and open gates as 30 weeks run by. Goats eat bramble first, then clover, then grass, and a plant that's bitten again before its roots recover loses ground to its neighbors. The season ends with a record of rest days, hay bought and plant cover.

    stet build
    tmp/main

It needs a terminal of at least 80 by 24. Nothing is saved, but the record is printed when you quit.

## A first try
It opens on a sample of four acres, with six paddocks and a dozen goats.

1. Type `123456` to open every gate, and `e` to run to the end. The goats pick out their favorites, and 92% of the farm ends up as grass.
2. Type `n` for a new season, and `123456` to close the gates.
3. Press Shift-Tab, ↑, `5` and Tab, so that the goats move every five days. Press Space to watch, or `e`. The record compares the two seasons: this time clover keeps 27% and bramble 17%.

## Keys
| Where | Keys |
|-|-|
| Anywhere | Tab and Shift-Tab turn the page, `n` starts a new season, `?` helps, `q` quits |
| On the map | Arrows move the cursor. `w` `a` `s` `d` turn that side of the square into fence, a gate or a gap, and capitals put up or take down a whole run. `1` to `9` swing a gate, and `o` those at the cursor. `m` leads the goats there |
| Sketch | `g` `c` `b` `v` paint grassy, clovery, brambly or varied ground, and capitals a whole paddock. `x` marks what isn't pasture, and `z` clears the sketch |
| Numbers | ↑ and ↓ choose. Type a number, or nudge it with ← and → |
| Graze | Space runs or pauses. `.` runs a day, Enter a week, and `e` the rest |

The plants follow a rough model, which NOTES.md describes. It's for comparing routines, and hasn't been checked against real pasture.

## What's proved, and what's tested
These are proved, for every call that returns:
- In a day, goats eat and sleep only where there's a path with no fence or closed gate on it, and every such square is within their reach. They're never off your land.
- They sleep on the square of the day's last bite of forage, or stay put if they took none.
- They eat a plant only when nothing that they like better is left in reach, and stop only when they're full or it's all gone. What they eat is exactly what the pasture loses.
- Each day's appetite is exactly forage plus hay plus shortfall, and they go short only when there's no hay to be had.
- All hay bought is eaten or in the barn, and no bale is bought early or past your limit.
- A paddock's rest count restarts on a day when any of its squares is bitten, and otherwise goes up by one.
- A plant loses ground if it's bitten while it's recovering, and at no other time. A square's plants and bare ground always add up to its area.

These are only tested: dividing the land into paddocks, which squares are nearest and how ties go, how fast plants grow and recover, what's tall enough to bite, which neighbors get bare ground, that the diary gets the meal that was eaten, the rotation routine, the record's totals, and the keys and screens. Arithmetic that might overflow is checked at run time, and tested with the largest numbers.

## The code
In src/, `grid`, `land` and `reach` have the fences, and `plants` and `pasture` what grows. `season` runs a day, with `barn` and `numbers`, and `farm` has what the smallholder can do. `app` holds the interface's state, and `view` has its pages and keys.
