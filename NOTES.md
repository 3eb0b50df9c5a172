# Notes

## Open questions
- SPEC.md doesn't say how the game ends. Here the vole wins by living until spring, and loses by freezing, starving or being squashed three times.
- It doesn't say whether the bear may change his mind while he stirs. Here he can't, so that his warning is always true. His choice is the most comfortable one at the moment when he starts to stir.
- She can walk over him, so what blocks the way to the nest? Here it's his lying on the doorstep, which she can't squeeze under from either side.

## Rules that must always hold
1. The bear always chooses the most comfortable neighboring posture that fits the den, and stays put if none is better than the one he's in.
2. He never moves without stirring for five turns first, and he then covers exactly the cells that he showed.
3. I'm only squashed on a cell that was marked, and I always had time to get off it.
4. Buried seeds stay in place, in the same numbers, until they're uncovered. No seed or tuft of moss ever appears or vanishes.
5. Only the bear warms me.
6. I can't get into or out of the nest while he lies on its doorstep.
7. Moving moss can always coax him off any cache, and off the doorstep.
