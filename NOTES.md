# Notes

## Open questions about the spec
- Who is the player racing? "The lowest combined time wins" needs others, so three computer skiers share each heat with the player.
- Does a buried gate still count? Here it doesn't: nobody is penalized for a gate that they can't see.

## Rules that must always hold
1. **No grain is lost or made.** Every grain is on the slope, or has been counted off the table.
2. **A pile topples only when it's too steep,** which is when it stands more than the allowed number of grains above a neighbor.
3. **Nothing is smoothed over.** A heat starts on exactly the slope that the last one left.
4. **I'm penalized only for a gate that I missed,** once, and never for one that's buried.
5. **The lowest combined time wins,** over all three heats and with the penalties added.
6. **Every heat ends.** No skier gets stuck, and every slide comes to rest.
