# Reviews
The owner has answered all eleven questions below. The program has changed for 5, 7, 9 and 11, README.md gives the limit in 8, and the rest are settled as the program stands.

## 2027-01-06, of 9cc97e9
**No bug found.**

### What was tried
All of it was typed into the built program, on a terminal of 80 by 24 unless another size is given.
- 60 random sessions of two seasons, with painting, fences, gates, moves by hand and changed numbers, against a separate model of NOTES.md's rules, written after reading the code. They agreed on the second season's feed, bales, fence, moves, waiting, rest and plant cover, and on the first's fence, bales and shortfall in the comparison.
- README.md's first try, and the bale ticket's case 7 and the entries of its case 8.
- Odd entries, such as `.`, `40.`, `4..0`, 30 digits and 90 zeros, and a number left half typed across `n` or typed after the season's end.
- The largest numbers on 2,199 acres, and one goat at 0.1 lb on squares of 10 ft. A season of 96 paddocks with a move due every day ran in about a tenth of a second.
- Ending a season twice, saying no to `q` and `n`, `n` while the days run, Ctrl-Z and back, terminals of 40 by 10 and 1 by 1, and input or output that isn't a terminal, which is refused with a message.

### For the owner to decide
None of these breaks a stated rule, but each could mislead or cost a user. Each starts from the sample.

1. **Should the comparison show a change of appetite or land?** Run a season with moves every 5 days, and another with each goat eating 2.5 lb. Both rows say 12 goats, 5d and no open gates, but one has 2 bales and the other none. Halving the appetite after week 15 gives no `*`. A change of growth, recovery, painted ground, square size or hay limit has no column or mark either, so she could credit the routine with what it did.
2. **Should the record keep a paddock whose fence has come down?** Move every 5 days for 209 days, take down the fence between A and B (→, `D`), and run the last. Each had 35 days grazed and a longest rest of 25. The record has one paddock with 70 and 20, and the others get new letters, with nothing to say so. Someone who moves a portable fence all season gets a record of only its last position.
3. **Should a day with nothing to bite count as rest, while the herd is there?** Press `e`. The goats never leave A, which ends 53% bare, yet it has "30 days rested". With 999 goats at 99.9 lb it has 79, so the harder use reads as more rest. This follows SPEC.md's "grazed", and NOTES.md.
4. **Should `m` within the herd's own paddock restart the routine's count?** With moves every 5 days, run four days, press `m` with the cursor still in A, and run two more. The move on day 6 isn't made, and they've eaten 92.5 lb of hay and not 35.7. The record doesn't list moves by hand, so it doesn't say why.
5. **Should a comma or a minus in a number be refused?** Those keys are passed over, so an appetite typed as `4,5` is entered as 45.0 lb, and a weight of `-40` as 40. The field shows what was taken, but there's no message.
6. **Should Ctrl-C ask, or print the record, as `q` does?** Press `e` and Ctrl-C. The program ends at once and prints nothing, so the sketch and every try are lost.

## 2027-01-06, of aeb78b2
**No bug found.** The code is the same as in the review above, so this one looked elsewhere, and mostly at whether the rules give answers that she could rely on.

### What was tried
All of it was typed into the built program.
- Changing one number at a time over about 90 seasons: the goats, the days between moves, the feed number, and the growth and recovery of grass and bramble.
- Starting on every square with the gates open, for 12, 13 and 14 goats. None bought hay, and all ended 2% to 4% bare.
- The routine against the same moves made by hand, which agreed, and against moves on the same days to other squares.
- The bale ticket's cases 1 to 6, for their totals and bales, and a season of 210 bales that each had another weight.
- 300 sessions of 1,000 random keys, each starting with a random sketch. All ended cleanly, and the feed added up in the 132 that printed a season's record.
- The help, the map and list with 37 paddocks, a pen of one 10 ft square, and a comparison of 1,001 tries.
- Function keys, arrows with Shift or Ctrl, and a pasted number, which are all ignored. A resize, a hangup, SIGINT and SIGTERM while the days run.

### For the owner to decide
These follow NOTES.md, so they aren't counted as bugs. The first two could change what she decides. Each starts from the sample, and the numbers go on from those above.

7. **Should the routine always put the herd in a stop's top left corner?** Make two halves with a gate between them (Tab, Tab, `z`, `y`, → three times, `D`, `d`), move every 3 days, and run to the end. That takes 23 bales and ends 37% bare. Lead them by hand to the same half on the same days, but to each of its four corners in turn, and it takes none and ends 2% bare, as it does with no fence. With daily moves the routine takes 62 bales and ends 58% bare, against none and 2% for moves to random squares. So the damage comes from where they're put, and she'd blame the fence or the days. It's like "A move to nowhere ruins my pasture", but that ticket kept the moves between two or more stops as they were.
8. **Should a plant that grows more slowly end with more ground?** Open all six gates, and run to the end. Bramble starts with 20% of the farm. It ends with 28% if it grows 1 lb an acre a day, 17% at 5, 7% at 15, 2% at 25 and 0% at 60. Slow regrowth stays too short to bite for longer, and the rule for spreading is the same at any rate above 0. So someone who enters a vigorous bramble is told that it's the easiest to clear.
9. **Should rounding show a loss in a paddock that was never grazed?** Run a day, and press Tab. C and E have 0 days grazed and bramble "36 → 35", and D has clover "20 → 19". With clover's growth at 0, D still reads "20 → 19" after 210 days of rest, though its clover is 19.4% throughout. NOTES.md lets a percentage be out by one, but this looks like a breach of its rule 5.
10. **Should she be told when no stop can meet the feed number?** Enter a feed number of 20, and run ten weeks. A is 57% bare and 74 bales are bought, while the other five stand ungrazed with 17 or 18 days of feed each. The advice says that the move is waiting for a stop to be ready, but none ever is. The season ends with no moves and 4,307.1 lb short. The comparison calls that try "by feed", and doesn't say that they never moved. Likewise, a try with a fence and no gate reads "7d" after no moves.
11. **Should the advice look at the farm as it is now?** Enter a limit of 1 bale, run a week, and raise the limit to 100. It still says "hay is at its limit: 1 bale bought". With 24 goats and all six gates open, after ten weeks it says "Open a gate or move the goats", though neither could help.
