# Reviews

## 2027-01-06, of 9cc97e9
**No bug found.**

### What was tried
All of it was typed into the built program, on a terminal of 80 by 24 unless another size is given.
- 60 random sessions of two seasons, with painting, fences, gates, moves by hand and changed numbers, against a separate model of NOTES.md's rules, written after reading the code. They agreed on the second season's feed, bales, fence, moves, waiting, rest and plant cover, and on the first's fence, bales and shortfall in the comparison.
- README.md's first try, and the bale ticket's case 7 and the entries of its case 8.
- Odd entries, such as `.`, `40.`, `4..0`, 30 digits and 90 zeros, and a number left half typed across `n` or typed after the season's end.
- The largest numbers on 2,199 acres, and one goat at 0.1 lb on squares of 10 ft. A season of 96 paddocks with a move due every day ran in about a tenth of a second.
- Ending a season twice, saying no to `q` and `n`, `n` while the days run, Ctrl-Z and back, terminals of 40 by 10 and 1 by 1, and input or output that isn't a terminal, which is refused with a message.

### For the owner to decide
None of these breaks a stated rule, but each could mislead or cost a user. Each starts from the sample.

1. **Should the comparison show a change of appetite or land?** Run a season with moves every 5 days, and another with each goat eating 2.5 lb. Both rows say 12 goats, 5d and no open gates, but one has 2 bales and the other none. Halving the appetite after week 15 gives no `*`. A change of growth, recovery, painted ground, square size or hay limit has no column or mark either, so she could credit the routine with what it did.
2. **Should the record keep a paddock whose fence has come down?** Move every 5 days for 209 days, take down the fence between A and B (→, `D`), and run the last. Each had 35 days grazed and a longest rest of 25. The record has one paddock with 70 and 20, and the others get new letters, with nothing to say so. Someone who moves a portable fence all season gets a record of only its last position.
3. **Should a day with nothing to bite count as rest, while the herd is there?** Press `e`. The goats never leave A, which ends 53% bare, yet it has "30 days rested". With 999 goats at 99.9 lb it has 79, so the harder use reads as more rest. This follows SPEC.md's "grazed", and NOTES.md.
4. **Should `m` within the herd's own paddock restart the routine's count?** With moves every 5 days, run four days, press `m` with the cursor still in A, and run two more. The move on day 6 isn't made, and they've eaten 92.5 lb of hay and not 35.7. The record doesn't list moves by hand, so it doesn't say why.
5. **Should a comma or a minus in a number be refused?** Those keys are passed over, so an appetite typed as `4,5` is entered as 45.0 lb, and a weight of `-40` as 40. The field shows what was taken, but there's no message.
6. **Should Ctrl-C ask, or print the record, as `q` does?** Press `e` and Ctrl-C. The program ends at once and prints nothing, so the sketch and every try are lost.
