# Notes

## Open questions about the spec
None.

## Rules that must always hold
1. **No grain is lost or made.** Every grain is on the slope, or has been counted off the table.
2. **A pile topples only when it's too steep,** which is when it stands more than the allowed number of grains above a neighbor.
3. **Nothing is smoothed over.** Only a turn or a toppling pile moves a grain, and a heat starts on exactly the slope that the last one left.
4. **I'm penalized only for a gate that I missed,** once, and never for one that's buried. Every gate is judged, and where it's drawn.
5. **The lowest combined time wins,** over all three heats and with the penalties added.
6. **Every heat ends.** No skier gets stuck, and every slide comes to rest.
7. **No track ever hides a loose heap.**
8. **Going to the shell and back costs me no time and no gate.**

## Other rules
- A pile has eight neighbors, and may stand 8 grains above each. One that topples sheds 2 grains to each neighbor that's more than 6 below it.
- Walls hold the top and the sides. Grains leave only over the table's edge, below the finish, which counts as a neighbor of height 0.
- A turn costs 5% of the skier's speed, and pushes more grains the faster it's made. It pushes none if a wall is on its outside. Nobody can turn before their start.
- A slide carries a skier once 3 of 9 cells are moving: the three across the skis, and the two rows behind those. So it also carries one who is in it or right beside it.
- Loose sugar covers a track, whichever came first: `∴` where the sugar has risen 3 or 4 grains, and `∴∴` from 5. The track shows again if the rise drops below 3, and only its pile's toppling wipes it out. Moving sugar, gates, the finish line and skiers are drawn over a heap, and a track over `‿` and `·`.
- A skier who is on a toothpick has passed the gate. It's the skier's body that counts, and not a ski.
- A gate is buried once the sugar in it has risen 3 grains on average, whether a slide or a turn put it there, and stays buried for the rest of the race. A buried gate counts for nobody.
- Three computer rivals share each heat with the player.
- Skiers start 0.7 seconds apart, each with their own clock, and pass through one another. After the first heat, the leader starts last.
- A heat ends when everyone is down and the last slide has stopped. Slides run faster once everyone is down.
- Times are counted in the game's ticks, to a hundredth of a second, so a slow terminal costs no time. Equal totals share a place.
- The race pauses if the terminal becomes too small, or if it stalls and holds a tick up for 0.4 seconds.
- Ctrl-Z gives the player their shell, with the terminal put back. A heat comes back paused just where it was, until Space is pressed, even in the countdown or the wait after the player's finish. Every other screen comes back as it was.
- A heap's number is from 0 to 4,294,967,295. A rematch spills that heap afresh, and a new heap is the next number, or 0 after the last. Nothing is saved.
