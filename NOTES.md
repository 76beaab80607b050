# Notes

## Rules that must always hold
1. **No grain is lost or made.** Every grain is on the slope, or has been counted off the table.
2. **A pile topples only when it's too steep,** which is when it stands more than the allowed number of grains above a neighbor.
3. **Nothing is smoothed over.** Only a turn or a toppling pile moves a grain, and a heat starts on exactly the slope that the last one left.
4. **I'm penalized only for a gate that I missed,** once, and never for one that's buried. Every gate is judged, and where it's drawn.
5. **The lowest combined time wins,** over all three heats and with the penalties added.
6. **Every heat ends.** No skier gets stuck, and every slide comes to rest.
7. **No track ever hides a loose heap.**
8. **Going to the shell and back costs me no time and no gate.**
9. **A record is the total of a whole race that I skied on that heap in that class.** It's never lost, and only a lower total replaces it. That holds if the game is killed while saving, or other games are open.
10. **The same heap, class and steering give the same race,** whatever is in the book and whatever I pressed before the start.
11. **A race that has started is never replaced before it's over,** and keeps its class.
12. **A book that's damaged or unreadable is left untouched.**
13. **The coach can do nothing that I couldn't do with the keys.**
14. **The coach has no effect on a race in which I never press `c`.**
15. **An arrow never does what another key does,** with gaps of up to a second inside it.
16. **A race that a stall has paused stays paused until I press Space on a terminal that's awake.**
17. **A book behind a link is read, saved and protected just as any other book is.** The link stays in place.

## Other rules
These are the ones that neither SPEC.md nor README.md gives.

### The slope
- **Toppling.** A pile has eight neighbors. One that topples sheds 2 grains to each that's more than 6 below it. Walls hold the top and the sides, and the table's edge, below the finish, counts as a neighbor of height 0.
- **Turns.** A turn costs 5% of the skier's speed, and pushes more grains the faster it's made. Nobody can turn before their start.
- **Rides.** A slide carries a skier once 3 of 9 cells are moving: the three across the skis, and the two rows behind those. So it also carries one who is in it or right beside it.
- **Gates.** A skier whose body is on a toothpick has passed the gate, and a ski doesn't count. A turn can bury a gate, just as a slide can.
- **Marks.** A cell shows `∴` where the sugar has risen 3 or 4 grains, `∴∴` from 5, and `‿` where it has lost 5 or more. A heap covers a track whichever came first, and the track shows again if the rise drops below 3. Moving sugar, gates, the finish line and skiers are drawn over a heap, and a track over `‿` and `·`.

### The race
- **Heaps.** A heap's number is from 0 to 4,294,967,295. A rematch spills that heap afresh, and a new heap is the next number, or 0 after the last. Both keep the class.
- **Classes.** Choosing a class stops at the ends. It changes only the seconds between a rival's keys, and how many cells off the rival may aim. For Pip, Clove and Mote, those are 0.25 and 2.2, 0.30 and 2.0, and 0.35 and 1.8 in Teaspoon; 0.25 and 1.5, 0.15 and 1.1, and 0.30 and 1.9 in Tablespoon; and 0.10 and 0.7, 0.10 and 0.4, and 0.05 and 1.3 in Ladle.
- **Heats.** No countdown shows before heat 1 starts. Skiers start 0.7 seconds apart and pass through one another. Their clocks count the game's ticks, so a slow terminal costs no time. Slides run faster once everyone is down.
- **The coach** steers as a rival does, with 0.10 seconds between keys, and aims 0 cells off. It can't be called or dismissed in a pause, where the line of keys leaves out "c coach" and the panel still says "Coach steering". A steering key that takes the skis back also steers, and takes them back even in the countdown. A coached race's final results say "No record, since the coach steered", and the panel's warning stays up until the next title card.

### The terminal
- **Pausing.** A heat pauses, even in its countdown or after the player's finish, for Space, Ctrl-Z, a terminal that's too small, or a stall that holds a tick up for 0.4 seconds. During a stall and for 0.3 seconds after it, Space doesn't carry on, and a heat that it starts is paused. A pause by Space is followed by 32 KB that draw nothing, to find out whether the terminal has frozen, and nothing is sent later in a pause.
- **Looking over the slope.** During a look, `b`, ← and → do nothing, while `r` and `n` still work if the race is over.
- **Arrows.** One that arrives in pieces acts as its last piece comes. For a little over a second after Esc and `[` or `O`, which is also how Alt-[ and Alt-O are sent, a capital or `a` to `d` is taken for the end of such a key.
- **Colors.** Every skier has a solid badge in their own color. In 16 colors, `∴`, `‿`, `·` and tracks are white on steep sugar and blue on gentle sugar, so that they show even where bright backgrounds are plain.

### The book
- **Reading.** The book is read when heat 1 starts, and each time a title card or the list comes up, except after a look at the slope. A card or a list that's already up doesn't change when another game sets a record. A missing book is empty. An empty file counts as damaged, and with no home folder and no `--book`, the book counts as unreadable.
- **Saving.** A race is saved, win or lose, if it beats what's in the book as the final results come up, even if the book couldn't be read at the start. A race that's quit sooner leaves nothing. The first record makes the book and its folders, but not a folder that a link leads to, which may be on a disk that isn't mounted. A save waits up to 5 seconds for another game's. If it fails, as it does without that folder, the results say "Record not saved", and it isn't tried again.
- **Splits.** A buried gate has a split too. The panel compares the latest with the record that stood when heat 1 started, and keeps that up until the next split, even between heats.
- **The list** has the most recently set record first. The chosen row has a `>`, and is highlighted from border to border. Choosing stops at the ends. Only ↑, ↓, Enter, `b` and quitting work there.
