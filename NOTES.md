# Notes

## Open questions about the spec
- Should a save make the folder that a link leads to, as rule 17 suggests? It doesn't. The folder may be on a disk that isn't mounted, and the limits that keep the game from my other files don't let it follow such a link.

## Rules that must always hold
1. **No grain is lost or made.** Every grain is on the slope, or has been counted off the table.
2. **A pile topples only when it's too steep,** which is when it stands more than the allowed number of grains above a neighbor.
3. **Nothing is smoothed over.** Only a turn or a toppling pile moves a grain, and a heat starts on exactly the slope that the last one left.
4. **I'm penalized only for a gate that I missed,** once, and never for one that's buried. Every gate is judged, and where it's drawn.
5. **The lowest combined time wins,** over all three heats and with the penalties added.
6. **Every heat ends.** No skier gets stuck, and every slide comes to rest.
7. **No track ever hides a loose heap.**
8. **Going to the shell and back costs me no time and no gate.**
9. **A record is the total of a whole race that I skied on that heap in that class.** It's never lost, and only a lower total replaces it. That holds if the game is killed while saving, or other games are open.
10. **The same heap, class and steering give the same race,** whatever is in the book and whatever I pressed before the start.
11. **A race that has started is never replaced before it's over,** and keeps its class.
12. **A book that's damaged or unreadable is left untouched.**
13. **The coach can do nothing that I couldn't do with the keys.**
14. **The coach has no effect on a race in which I never press `c`.**
15. **An arrow never does what another key does,** with gaps of up to a second inside it.
16. **A race that a stall has paused stays paused until I press Space on a terminal that's awake.**
17. **A book behind a link is read, saved and protected just as any other book is.** The link stays in place.

## Other rules
- A pile has eight neighbors, and may stand 8 grains above each. One that topples sheds 2 grains to each neighbor that's more than 6 below it.
- Walls hold the top and the sides. Grains leave only over the table's edge, below the finish, which counts as a neighbor of height 0.
- A turn costs 5% of the skier's speed, and pushes more grains the faster it's made. It pushes none if a wall is on its outside. Nobody can turn before their start.
- A slide carries a skier once 3 of 9 cells are moving: the three across the skis, and the two rows behind those. So it also carries one who is in it or right beside it.
- Loose sugar covers a track, whichever came first: `∴` where the sugar has risen 3 or 4 grains, and `∴∴` from 5. The track shows again if the rise drops below 3, and only its pile's toppling wipes it out. Moving sugar, gates, the finish line and skiers are drawn over a heap, and a track over `‿` and `·`.
- A skier who is on a toothpick has passed the gate. It's the skier's body that counts, and not a ski.
- A gate is buried once the sugar in it has risen 3 grains on average, whether a slide or a turn put it there, and stays buried for the rest of the race. A buried gate counts for nobody.
- Three computer rivals share each heat with the player. The class changes only the seconds between a rival's keys, and how many cells off the rival may aim. For Pip, Clove and Mote, those are 0.25 and 2.2, 0.30 and 2.0, and 0.35 and 1.8 in Teaspoon; 0.25 and 1.5, 0.15 and 1.1, and 0.30 and 1.9 in Tablespoon; and 0.10 and 0.7, 0.10 and 0.4, and 0.05 and 1.3 in Ladle.
- `c` hands the skis to the coach, or takes them back pointing as they are. It works from a heat's countdown until the player's finish, and not in a pause. A steering key takes them back too and steers as usual, even in the countdown, where it turns nothing.
- The coach steers as a rival does, with 0.10 seconds between keys, and aims 0 cells off. Its keys land between ticks, as the player's do. It stays through any pause, and leaves at the player's finish. The clock, gates, penalties, splits and results go on as usual.
- The panel says "Coach steering" while the coach has the skis, even in a pause. The line of keys has "c coach" whenever it has the steering keys, so not in a pause.
- A race is coached once the player's clock has run while the coach had the skis, in any heat. Its final results say "No record, since the coach steered", and the book isn't touched. Taking the skis back before the start doesn't make it coached.
- Once a race is coached, the line for "Coach steering" says "No record: coached" whenever the coach doesn't have the skis. That lasts through pauses, results, later heats and the list, until the next title card.
- The game opens on Tablespoon. Choosing a class stops at the ends, and `r` and `n` keep it.
- `b`, ← and → do nothing while the player looks over the slope.
- An arrow that arrives in pieces acts as its last one comes. For a little over a second after Esc and `[` or `O`, which is also how Alt-[ and Alt-O are sent, a capital or `a` to `d` is taken for the end of such a key. Any other key acts as usual.
- Every skier has a solid badge in their own color. No countdown shows before heat 1 starts. Everything fits 80 by 20, and can be read in 16 colors.
- In 16 colors, `∴`, `‿`, `·` and tracks are white on steep sugar and blue on gentle sugar, so that they show even where bright backgrounds are plain.
- Skiers start 0.7 seconds apart, each with their own clock, and pass through one another. After the first heat, the leader starts last.
- A heat ends when everyone is down and the last slide has stopped. Slides run faster once everyone is down.
- Times are counted in the game's ticks, to a hundredth of a second, so a slow terminal costs no time. Equal totals share a place.
- The race pauses if the terminal becomes too small, or if it stalls and holds a tick up for 0.4 seconds.
- During a stall and for 0.3 seconds after it, Space doesn't carry on, and a heat that it starts is paused.
- A pause by Space is followed by 32 KB that draw nothing, to find out whether the terminal has frozen. Nothing is sent later in a pause. So a stall that begins then is noticed only after Space has carried on, and pauses the race as any other does.
- Ctrl-Z gives the player their shell, with the terminal put back. A heat comes back paused just where it was, until Space is pressed, even in the countdown or the wait after the player's finish. Every other screen comes back as it was.
- A heap's number is from 0 to 4,294,967,295. A rematch spills that heap afresh, and a new heap is the next number, or 0 after the last.
- A record has the player's total, place and splits. It's saved as the final results come up, win or lose, if the race wasn't coached and beats what's in the book at that moment. An equal total leaves the old record, and a race that's quit sooner leaves nothing. Nothing else is saved.
- A split is the player's combined time with penalties, at each gate, buried or not, and at each finish. The panel compares the latest with the record that stood when heat 1 started, and keeps that up until the next split, even between heats.
- The book is read each time a title card or the list comes up, and when heat 1 starts. A card or a list that's already up doesn't change when another game sets a record.
- The list opens from the title card or the final results, with the most recently set record first. The chosen row has a `>`, and is highlighted from border to border. Choosing stops at the ends. Only ↑, ↓, Enter, `b` and quitting work there.
- A missing book is empty, and is made with its folders at the first record. One that has been changed by hand counts as damaged, and so does an empty file. With no home folder and no `--book`, the book counts as unreadable.
- A link to a missing book gets one at the first record, if the folder that it leads to is there. If not, the record isn't saved.
- A race that started without a readable book is still saved, if the book can be read by its end.
- A save waits up to 5 seconds for another game's. If it fails, the results say "Record not saved", and it isn't tried again.
