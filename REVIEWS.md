# Reviews

## 2027-01-09, at 137ee67
No bug found.

### What I tried
- I wrote a second model of the rules, and played it against the built program on a terminal: 224 winters and about 51,000 keys, with 2,900 scurries, 1,300 plans and 600 sleeps. Twenty winters reached spring. After each action I compared the turn, the vole, the bear, the marks, the gauges, the seeds, the hint about space, the warning that he'll land on her, and the plan's line and figures. They always agreed, and nothing overflowed 80 by 24.
- In that model alone, 1.5 million random scurries in weeks 1 and 2 never broke rule 3. In each of his 60 postures, both cracks in the roof can be reached, so it does no harm that the plan doesn't check that.
- Shift with an arrow as xterm and rxvt send it, a paste, keys that aren't ASCII, terminals from 1 by 1 to 500 by 200, shrinking one while she sleeps, a hang-up, SIGTERM, no terminal, bad values of `--winter`, overfilling a plan, and pressing `r` twice after a loss.

### For the owner to decide
The rules allow each of these, but each can hurt a player. The keys start on the first turn of `--winter 1`, after the help page is closed, and `_` is space.

1. **Should a scurry stop for marks that are already showing?** This is the open question in NOTES.md. `kkkkH` stops her one step short of his marks, with no message and no warning. One more `H`, as from a key that's held, costs a life.
2. **Should a scurry stop when he's about to block the door?** After `KtKjKL_JK__Jt_kH` he's lying still. `J` then carries her into the nest, and the first that she hears of it is "It's too late to get out. He'd come down on you." She has to nip her way out. After `KHlt`, `J` ends with "Blocking your door!", from a stir that was never on the screen.
3. **Should `z` be refused while she's freezing in the nest?** `kLHHllllj` brings her home freezing. Holding `z` then freezes her to death in 13 turns, since only a new danger stops a held `z`.
4. **Should the plan warn that the week will turn before a step takes effect?** Press `KKL_.....lJ______J_`, wait 60 turns, and press `p8`. The plan says "Door clear". Close it, and it says "Plan: open the east roof crack." Press space at once, and wait 20 turns: he's still across the door. The new weather began on that very turn, and rule 10 assumes that it holds. The plan's line is gone by then, so nothing says that it no longer holds.
5. **Should the plan warn that she'd starve on the way?** Press `kkkkk`, wait 80 turns, and plan `2`. It gives no warning. She goes straight there, with `k` 11 times and `lll_`, and starves as she pulls the moss, with four seeds still in the nest.
6. **Should the warning about the door show beside the others?** After `KLJKHKhJt` she's told only "You're starving. Find a seed.", as he starts to stir toward her door, with four seeds in the nest. Only the marks on the map show it.
