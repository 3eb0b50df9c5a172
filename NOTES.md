# Notes

## Open questions
None.

## Rules that must always hold
1. Sore or not, the bear always chooses the most comfortable neighboring posture that fits the den, and stays put if none is better than the one he's in.
2. He never moves without stirring for five turns first, and he then covers exactly the cells that he showed. He chooses as he starts to stir, and can't change his mind.
3. I'm only squashed on a cell that was marked, and I always had time to get off it.
4. Buried seeds stay in place, in the same numbers, until they're uncovered. No seed or tuft of moss ever appears or vanishes.
5. Only the bear warms me, and I never freeze to death in my sleep.
6. I can walk over him, but I can't get into or out of the nest while he lies on its doorstep. Before he blocks the door, I'm always told in words, whether I'm walking, scurrying or asleep.
7. So long as I'm not shut in the nest, and set out warm and fed, moving moss can always coax him off any cache, and off the doorstep.
8. If I'm shut in and keep nipping, he's off the doorstep within 40 turns, however he lies and whatever the moss and the weather. If I then leave at once, I can get clear unhurt.
9. Planning never takes a turn or changes anything in the den, and the plan never lies. So long as the weather holds, he comes to rest where it starts from if I only wait, and where it showed if I take a step while he's at rest where it had him, and then only wait. He isn't at rest until his itches have faded. So I'm told "Let him settle first." if he'd still move were I only to wait, or if I'm at the step's crack and an itch would change where the step leaves him.
10. Apart from the message "Not that way. He's about to come down there.", a scurry leaves everything, my plan included, just as taking the same steps one at a time would. No step of it bruises me, or leaves me without time to get clear.

## Other rules
- **Weather.** The first week is still and the last a thaw. A wind lengthens the drafts from its own wall, and a thaw doubles the drips. Winter 0 follows winter 4294967295.
- **His moves.** Neighboring postures are a shuffle of two cells, a roll between his side and his back or a curl, and turning around while curled. Ties go to shuffles (north, east, south, west), then rolls, then turning.
- **His discomfort.** Each shuffle from the middle of the den adds 25, and so does being curled, so he drifts back when left in peace. A draft, a drip and a tickle each add their strength times 8, 9 and 8 on his nose; 4, 8 and 6 on an ear; 3, 4 and 3 on the rest of his face; 3, 5 and 3 on his belly; 3, 3 and 5 on a paw; 2, 3 and 4 on his tail; 2 on a leg; and 1, 1 and 0 on his back.
- **Itches.** Her footsteps tickle him a little, except on his back. An itch stays on its cell and fades by one each turn, and itches on one cell don't add up.
- **Nipping.** She nips whichever part of him is on the doorstep, even his back. A nip takes a turn awake, leaves no itch, and adds 10 to his soreness, even during a stir, which it doesn't change. Soreness counts in full against just the postures that cover the doorstep. It doesn't fade, and is gone once he has moved clear.
- **Hunger.** A seed lasts 15 turns awake or 45 asleep, and a full belly 100 turns awake. She's starving below a third of a belly, and freezing below a third of her warmth, and that gauge is then red.
- **Sleep.** Any key but `z` wakes her, unless the game ignores it. If cold, hunger or a stir toward the door wakes her just as it begins, it takes a key other than `z` to get up, and that takes no turn. After that, each `z` sleeps for one turn while the hunger or the stir lasts. While she's freezing in the nest, `z` is refused with "You're too cold to sleep.", even if she's warming up.
- **Scurrying.** Getting clear of his marks means getting onto unmarked floor, onto him or into the nest. She scurries over marks while there's time for that, even with no turn to spare. If she's on them and it's already too late, she can't scurry at all. Only a refusal of the first step is shown. Wherever a walking key doesn't walk, a scurrying key does just what it does.
- **Making a plan.** `p` opens it only while she's up and the winter isn't over, and `?` and `q` come back to it. Before its first step, any stir finishes, itches fade, and his soreness counts until he's clear of the doorstep. It refuses a move that her single tuft rules out, a second `f`, an `f` in week 10, a ninth step, and `u` with no steps, and says why. Opening it tries its steps afresh from the present. A new or restarted winter has none.
- **What the plan shows.** Its map has him after the last step, with the moss (hers too), drafts, drips and caches as they'd be then, and no marks or itches. The cracks are numbered clockwise from the north-west, and then the west and east ones in the roof, with `%` if they're plugged. If she's under one, its number is drawn just east of her. The panel lists her steps, and says whether the door would be clear. "Moves" are all that he'd make from now, counting a stir that's under way, and "Seeds uncovered" are those in the caches that he'd be off.
- **Following a plan.** Making the first move of moss that's listed crosses it off, even if `f` stands before it, and any other brings the news "You drop your plan." A new week crosses off `f` wherever it stands, even if the weather stays the same. The plan holds while its steps would leave him lying as it showed when she last closed it. Its line is left out once the winter is over, or when the news, a warning and a hint fill the room.
- **The map.** A draft, a splash or an itch on his fur ends in `░`, and one on the floor doesn't. A crack in the roof and the vole look the same on both. While he stirs, a mark hides the crack or the cache's number that's under it. On her own cell it's `@!` or `@/`, which hides her moss.
- **The panel.** It lists his four worst complaints. His soreness is ranked among them by its size, as "Nip on his back" or "Nip on his paw", and comes first in a tie. It says "Will block your door!" just while he's stirring toward that, and "Blocking your door!" once he's there. A stir that begins with him across the door already doesn't count, here or anywhere else.
- **Warnings.** Only the most urgent is shown under the map: his landing on her, then cold, then hunger, then the door. A freezing vole is told to climb onto him, unless she's on him or shut in. Then she's told that he's warming her if the panel shows a gain, and otherwise, even at 0, to get out of the draft or drip.
- **Hints in the nest.** While he's about to block the door, she's told "Get out now, or you'll be shut in." only if she can still do it unhurt. Shut in, she's told to nip him until he's about to lift off the doorstep, and then to leave as soon as he does, and isn't offered `z` if she's freezing. Until she has dug a seed, the usual hint about sleeping is replaced by one about planning.
- **The terminal.** On every screen, the game ignores keys with Ctrl or Alt, and Shift with a key such as Tab or Home, except that Ctrl-C quits, Ctrl-Z suspends and Ctrl-L redraws. No time passes behind the help or the question about quitting. The game pauses while the terminal is too small, and only quitting works then.
