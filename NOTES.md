# Notes

## Open questions
- **Should a sketch be saved?** SPEC.md names no file, so none is kept. Quitting asks first, and prints the record.
- **Which plants do goats like best?** SPEC.md doesn't rank them. Here it's bramble, then clover, then grass, and hay last.
- **What is a paddock's rest count once its fences move?** Here it's the days since any square now inside it was bitten. A day when the goats stand in it and find nothing to eat counts as rest.

## Rules that must always hold
1. My goats never eat or wander beyond a fence or a closed gate, and they find all the land that's open to them.
2. They never eat a plant while one that they like better is within reach.
3. Each day's appetite is exactly forage plus hay plus shortfall. They get no hay while there's forage, and don't go short while there's hay.
4. A paddock's rest count restarts on any day it's grazed, and otherwise goes up by one.
5. A plant loses ground when it's bitten again before its roots recover, and at no other time. Ground is never made or lost.
6. All the hay that I buy is eaten or still in the barn, and no bale is bought early or past my limit.
