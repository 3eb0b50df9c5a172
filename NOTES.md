# Notes

## Open questions
None.

## Rules that must always hold
1. Sore or not, the bear always chooses the most comfortable neighboring posture that fits the den, and stays put if none is better than the one he's in.
2. He never moves without stirring for five turns first, and he then covers exactly the cells that he showed. He chooses as he starts to stir, and can't change his mind.
3. I'm only squashed on a cell that was marked, and I always had time to get off it.
4. Buried seeds stay in place, in the same numbers, until they're uncovered. No seed or tuft of moss ever appears or vanishes.
5. Only the bear warms me.
6. I can walk over him, but I can't get into or out of the nest while he lies on its doorstep.
7. So long as I'm not shut in the nest, and set out warm and fed, moving moss can always coax him off any cache, and off the doorstep.
8. If I'm shut in and keep nipping, he's off the doorstep within 40 turns, however he lies and whatever the moss and the weather. If I then leave at once, I can get clear unhurt.
9. Planning never takes a turn, or changes anything in the den.
10. The plan never lies. If I only wait, he comes to rest where it starts from. If I take a step while he's at rest where it had him, and then only wait, he comes to rest where it showed. Both assume that the weather holds meanwhile.
11. He isn't at rest until his itches have faded. So I'm told "Let him settle first." if he'd still move were I only to wait, or if I'm at the step's crack and an itch would change where the step leaves him.
12. Apart from the message "Not that way. He's about to come down there.", a scurry leaves everything, my plan included, just as taking the same steps one at a time would.
13. No step of a scurry bruises me, or leaves me without time to get clear.
14. I never freeze to death in my sleep.
15. Before he blocks the door, I'm always told in words, whether I'm walking, scurrying or asleep.

## Other rules
- She wins by living until spring, and loses by freezing, starving or being squashed three times.
- The longest errands take about 100 turns, which is a whole belly, so a vole who sets out hungry can starve before he's off the cache that she chose.
- A week is 100 turns. The first is still and the last a thaw. A wind lengthens the drafts from its own wall, and a thaw doubles the drips.
- Neighboring postures are a shuffle of two cells, a roll between his side and his back or a curl, and turning around while curled. Ties go to shuffles (north, east, south, west), then rolls, then turning.
- Each shuffle from the middle of the den adds 25 to his discomfort, and so does being curled, so he drifts back when left in peace.
- A draft, a drip and a tickle each add their strength times 8, 9 and 8 on his nose; 4, 8 and 6 on an ear; 3, 4 and 3 on the rest of his face; 3, 5 and 3 on his belly; 3, 3 and 5 on a paw; 2, 3 and 4 on his tail; 2 on a leg; and 1, 1 and 0 on his back.
- Riding on him is always safe. If he comes down on her, she loses one of three lives and ends up on top of him.
- There are eight cracks, and she carries one tuft at a time. The two in the roof can be reached only from on top of him.
- Her footsteps tickle him a little, except on his back. An itch stays on its cell and fades, and itches on one cell don't add up.
- Her cheeks hold six seeds, and are emptied when she enters the nest. She eats by herself whenever she has room, from her cheeks or, in the nest, from its store.
- A seed lasts 15 turns awake or 45 asleep, and a full belly 100 turns awake.
- Drafts and drips chill her. The nest only slows the cold, so she stays warm there only if he lies within three cells.
- A freezing vole is told to climb onto him, unless she's on him or shut in. Then she's told that he's warming her if the panel shows a gain, and otherwise, even at 0, to get out of the draft or drip.
- A draft, a splash or an itch on his fur ends in `░`, and one on the floor doesn't. A crack in the roof and the vole look the same on both.
- While he stirs, a mark hides the crack or the cache's number that's under it. On her own cell it's `@!` or `@/`, which hides her moss.
- She's woken by cold, hunger, eating the nest's last seed, a new week, a stir that threatens the door, or any key but `z` that the game doesn't ignore. Keys with Ctrl or Alt don't wake her. When the cold, the hunger or the stir has only just begun, it takes a key other than `z` to get up, and that takes no turn. After that, each `z` sleeps for one turn while the hunger or the stir lasts.
- While she's freezing in the nest, `z` is refused with "You're too cold to sleep.", even if she's warming up. If she's shut in then, the hint doesn't offer `z`.
- While she's shut in the nest, `t` nips whichever part of him is on the doorstep, even his back. A nip takes one turn awake and leaves no itch. She's told to nip him until he's about to lift off the doorstep, and then to leave as soon as he does.
- Each nip adds 10 to his soreness, which counts in full against every posture that covers the doorstep, and no other. It doesn't fade, and is gone once he has moved clear, so he may well come back. A nip during a stir counts, but doesn't change that stir.
- The panel lists his four worst complaints. His soreness is ranked among them by its size, as "Nip on his back" or "Nip on his paw", and comes first in a tie.
- Just while he's stirring toward blocking the door, the panel says "Will block your door!", where it later says "Blocking your door!". Only the most urgent warning is shown under the map: his landing on her, then cold, then hunger, then the door.
- While he's about to block the door, she's told "Get out now, or you'll be shut in." only if she can still do it unhurt.
- Until she has dug a seed, the hint about sleeping is replaced by one about planning.
- `p` opens the plan only while she's up and the winter isn't over. If she's asleep, or a danger has just woken her, it gets her up as other keys do. `?` and `q` come back to the plan.
- The plan starts from where he'd come to rest if she only waited: any stir finishes, itches fade, and his soreness counts until he's clear of the doorstep. Today's weather lasts, however near the new week is, until an `f` step. He comes to rest again after each step.
- The plan refuses a move that her single tuft rules out, a second `f`, an `f` in week 10, a ninth step, and `u` with no steps, and says why. It doesn't ask whether she could reach a crack.
- The plan's map shows him after the last step, with the moss (hers too), drafts, drips and caches as they'd be then, and no marks or itches. If she's standing under a crack in the roof, its number is drawn just east of her.
- The plan's "Moves" are all that he'd make from now, counting a stir that's under way, and "Seeds uncovered" are those in the caches that he'd be off.
- Closing the plan keeps its steps, and opening it tries them afresh from the present. A new or restarted winter has none.
- Making the first move of moss that's listed crosses it off, even if `f` stands before it. Any other move of moss drops all the steps, with the news "You drop your plan." A new week crosses off `f` wherever it stands, even if the weather stays the same.
- While steps remain and the winter isn't over, a line under the map gives the first. A step of moss adds "Let him settle first." when rule 11 calls for it. If the steps would leave him lying otherwise than the plan showed when she last closed it, the line says instead that the plan no longer holds. It's left out when the news, a warning and a hint fill the room.
- Shift with an arrow, or a capital `HJKL` or `WASD`, scurries. She stops after a step if the next would be refused, if it brought news, if she's on a cache that has seeds, if space has just become able to move moss, if she has come onto the doorstep from the east or the west, if he has just started a stir that will block the door, or if she's freezing or starving. Only a refusal of the first step is shown. A stir that begins with him across the door already doesn't count as blocking it.
- Getting clear of his marks means getting onto unmarked floor, onto him or into the nest. A scurry may leave her with no turn to spare for that. If she's on the marks and it's already too late, she can't scurry at all, though she can walk.
- On every screen, the game ignores keys with Ctrl or Alt, Shift with a key such as Tab or Home, and the last letter of an arrow that's read in pieces. Ctrl-C still quits, Ctrl-Z suspends and Ctrl-L redraws.
- Wherever a walking key doesn't walk, a scurrying key does just what it does.
- A refused action takes no turn. Quitting a winter that's under way takes a second `q`. The game pauses while the terminal is too small, and only quitting works then.
