# Notes

## Open questions
- Should the panel always show a nip? It has room for four complaints, and his soreness is ranked with the rest, so the first few nips don't show while four other things bother him more. The alternative is to keep a line for it.
- Should "Get out now, or you may be shut in for weeks." be reworded? It's kept, since the ticket didn't name it, but it's now true only of a vole who doesn't nip.

## Rules that must always hold
1. Sore or not, the bear always chooses the most comfortable neighboring posture that fits the den, and stays put if none is better than the one he's in.
2. He never moves without stirring for five turns first, and he then covers exactly the cells that he showed. He chooses as he starts to stir, and can't change his mind.
3. I'm only squashed on a cell that was marked, and I always had time to get off it.
4. Buried seeds stay in place, in the same numbers, until they're uncovered. No seed or tuft of moss ever appears or vanishes.
5. Only the bear warms me.
6. I can walk over him, but I can't get into or out of the nest while he lies on its doorstep.
7. So long as I'm not shut in the nest, and set out warm and fed, moving moss can always coax him off any cache, and off the doorstep.
8. If I'm shut in and keep nipping, he's off the doorstep within 40 turns, however he lies and whatever the moss and the weather. If I then leave at once, I can get clear unhurt.

## Other rules
- She wins by living until spring, and loses by freezing, starving or being squashed three times.
- The longest errands take about 100 turns, which is a whole belly, so a vole who sets out hungry can starve before he's off the cache that she chose.
- A week is 100 turns. The first is still and the last a thaw. A wind lengthens the drafts from its own wall, and a thaw doubles the drips.
- Neighboring postures are a shuffle of two cells, a roll between his side and his back or a curl, and turning around while curled. Ties go to shuffles (north, east, south, west), then rolls, then turning.
- Each shuffle from the middle of the den adds 25 to his discomfort, and so does being curled, so he drifts back when left in peace.
- A draft, a drip and a tickle each add their strength times 8, 9 and 8 on his nose; 4, 8 and 6 on an ear; 3, 4 and 3 on the rest of his face; 3, 5 and 3 on his belly; 3, 3 and 5 on a paw; 2, 3 and 4 on his tail; 2 on a leg; and 1, 1 and 0 on his back.
- Riding on him is always safe. If he comes down on her, she loses one of three lives and ends up on top of him.
- There are eight cracks, and she carries one tuft at a time. The two in the roof can be reached only from on top of him.
- Her footsteps tickle him a little, except on his back. An itch stays on its cell and fades, and itches on one cell don't add up.
- Her cheeks hold six seeds, and are emptied when she enters the nest. She eats by herself whenever she has room, from her cheeks or, in the nest, from its store.
- A seed lasts 15 turns awake or 45 asleep, and a full belly 100 turns awake.
- Drafts and drips chill her. The nest only slows the cold, so she stays warm there only if he lies within three cells.
- A freezing vole is told to climb onto him, unless she's on him or shut in. Then she's told that he's warming her if the panel shows a gain, and otherwise, even at 0, to get out of the draft or drip.
- A draft, a splash or an itch on his fur ends in `░`, and one on the floor doesn't. A crack in the roof and the vole look the same on both.
- While he stirs, a mark hides the crack or the cache's number that's under it. On her own cell it's `@!` or `@/`, which hides her moss.
- She's woken by cold, hunger, eating the nest's last seed, a new week, a stir that threatens the door, or any key but `z`. When the cold, the hunger or the stir has only just begun, it takes a key other than `z` to get up, and that takes no turn. After that, each `z` sleeps for one turn while the danger lasts.
- While she's shut in the nest, `t` nips whichever part of him is on the doorstep, even his back. A nip takes one turn awake and leaves no itch. She's told to nip him until he's about to lift off the doorstep, and then to leave as soon as he does.
- Each nip adds 10 to his soreness, which counts in full against every posture that covers the doorstep, and no other. It doesn't fade, and is gone once he has moved clear, so he may well come back. A nip during a stir counts, but doesn't change that stir.
- The panel lists his four worst complaints. His soreness is ranked among them by its size, as "Nip on his back" or "Nip on his paw", and comes first in a tie.
- While he's about to block the door, she's advised to leave the nest only if she can still do it unhurt.
- A refused action takes no turn. Quitting a winter that's under way takes a second `q`. The game pauses while the terminal is too small, and only quitting works then.
