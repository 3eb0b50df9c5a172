# Reviews

## 2027-01-09, at 137ee67
No bug found.

### What I tried
- I wrote a second model of the rules, and played it against the built program on a terminal: 224 winters and about 51,000 keys, with 2,900 scurries, 1,300 plans and 600 sleeps. Twenty winters reached spring. After each action I compared the turn, the vole, the bear, the marks, the gauges, the seeds, the hint about space, the warning that he'll land on her, and the plan's line and figures. They always agreed, and nothing overflowed 80 by 24.
- In that model alone, 1.5 million random scurries in weeks 1 and 2 never broke rule 3. In each of his 60 postures, both cracks in the roof can be reached, so it does no harm that the plan doesn't check that.
- Shift with an arrow as xterm and rxvt send it, a paste, keys that aren't ASCII, terminals from 1 by 1 to 500 by 200, shrinking one while she sleeps, a hang-up, SIGTERM, no terminal, bad values of `--winter`, overfilling a plan, and pressing `r` twice after a loss.

### For the owner to decide
The rules allow each of these, but each can hurt a player. The keys start on the first turn of `--winter 1`, after the help page is closed, and `_` is space.

1. **Should a scurry stop for marks that are already showing?** This is the open question in NOTES.md. `kkkkH` stops her one step short of his marks, with no message and no warning. One more `H`, as from a key that's held, costs a life.
2. **Should a scurry stop when he's about to block the door?** After `KtKjKL_JK__Jt_kH` he's lying still. `J` then carries her into the nest, and the first that she hears of it is "It's too late to get out. He'd come down on you." She has to nip her way out. After `KHlt`, `J` ends with "Blocking your door!", from a stir that was never on the screen.
3. **Should `z` be refused while she's freezing in the nest?** `kLHHllllj` brings her home freezing. Holding `z` then freezes her to death in 13 turns, since only a new danger stops a held `z`.
4. **Should the plan warn that the week will turn before a step takes effect?** Press `KKL_.....lJ______J_`, wait 60 turns, and press `p8`. The plan says "Door clear". Close it, and it says "Plan: open the east roof crack." Press space at once, and wait 20 turns: he's still across the door. The new weather began on that very turn, and rule 10 assumes that it holds. The plan's line is gone by then, so nothing says that it no longer holds.
5. **Should the plan warn that she'd starve on the way?** Press `kkkkk`, wait 80 turns, and plan `2`. It gives no warning. She goes straight there, with `k` 11 times and `lll_`, and starves as she pulls the moss, with four seeds still in the nest.
6. **Should the warning about the door show beside the others?** After `KLJKHKhJt` she's told only "You're starving. Find a seed.", as he starts to stir toward her door, with four seeds in the nest. Only the marks on the map show it.

## 2027-01-09, at 743ed07
No bug found in the rules. One line of NOTES.md says more than the game does (5, below). This review looked where the one above didn't.

### What I tried
- On the built program: about 240 key sequences from nine kinds of terminal, clicks and the wheel, arrows that arrive in two pieces, Ctrl-Z with `bg` and `fg` while she sleeps or plans, piped input and output, a terminal of 0 by 0, the largest `--winter`, and what's sent with 256, 16 and no colors.
- 180,000 random keys over 60 runs, through the help, the plan, sleep and resizing. Nothing panicked or was cut short.
- In a model of the rules alone, rule 8 from 300,000 random starts with stirs, itches and a change of weather. She never needed more than 26 nips, so hunger wakes her in time to get out.
- In that model, 959 ways to carry out a plan of one or two steps and then walk to a cache, and 60,000 trips home. They gave 2, 3, 4 and 7, which I then saw in the built program.

### For the owner to decide
The keys are written as above.

1. **Should an arrow that arrives in two pieces be able to scurry?** If its bytes come 60 ms apart, as they can on a poor link, the last one is taken for a capital. Up then scurries west, and left scurries east. At 30 ms it's read rightly. After `kkkk` and ten `h`, the up arrow takes her one safe step north. Sent as Esc, a pause of 100 ms and `[A`, it runs her west under his marks, and costs a life. It's the same with the pause after `[`.
2. **Should the plan still be watched after its last step?** Plan `34`, which shows "Door clear". Close it, and press `k` 11 times, `l` 10, `_`, `h` 7, `j` 10 and `_`, just as its line says. If she then waits, the door is clear. If she walks straight to the north-west cache, with `k` 11 times and `h` 13, her footsteps leave him at rest across the door. The line went with the last step, so nothing says that the plan no longer holds. It's rare: 3 walks from those 959.
3. **Should "Let him settle first." show while he's about to shut her in?** Press `klll`, `k` 15 times, `_h`, `j` 15 times, `_hhj` and `p4p`. The plan said "Door clear", and the screen now has both "Get out now, or you'll be shut in." and "Plan: open the south-east crack. Let him settle first." If she lets him settle, she's shut in two turns later, away from the crack.
4. **Should she wake, or be told, when he moves off a cache while she sleeps?** After `kkkkkkktllkkhhjjjjjjjjj`, `.` gives "He has moved off some of your seeds!" With `z` instead, that's never shown, and he's back on them long before she wakes.
5. **Should a key with Ctrl or Alt wake her?** NOTES.md says that "any key but `z`" does. Press `z` and then Ctrl with the up arrow, Alt-k or Shift-Tab, and she sleeps on until she's freezing. A test has such keys ignored on purpose, so it may be the note that should change.
6. **Is the bear plain enough in 16 colors?** With `TERM=xterm`, `screen` or `linux`, his ears are yellow on the same yellow, just like his brow, so they can't be seen, though she's told to try tickling one. His belly and paws, which are safe, have the same red background as the `!!` marks.
7. **Should the ending blame the distance when a draft froze her?** Press `k`, `h` 7 times, `_`, `k` 15 times, `l_`, `l` 10 times and `_`, and wait 12 turns. She's right beside him, and is told that she froze "too far from the only warm thing in the den".
