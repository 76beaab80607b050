# Sugar Bowl Slalom

A terminal game. Race three other tiny skiers down a heap of spilled sugar. Every turn pushes grains aside, and on steep ground that starts a slide, which can carry you, bury a gate and reshape the next run. All three heats use the same slope. Each missed gate adds 2 seconds, and the lowest combined time wins.

    stet build
    tmp/main                # a random heap
    tmp/main 3              # heap 3, which always starts out the same
    tmp/main --book FILE    # keep the records in FILE

It needs a terminal of at least 80 by 20, and looks best in full color. The race pauses if the terminal stalls, but over a network a stall is noticed late, once the buffers on the way are full, so the race may run on for a while first.

| Key | What it does |
|-|-|
| ← → or a d | Turn one notch. There are two to each side. On the title card, choose a class. |
| ↓ or s | Point straight down |
| c | In a heat, hand your skis to the coach, or take them back |
| Space | Start a heat, pause, or carry on |
| ↑ ↓ or w s | Look over the slope, before or after a heat |
| r, n | After a race, play the same heap again, or a new one |
| b | On the title card or the final results, list your records. ↑ ↓ or w s choose one, Enter brings up its heap and class, and `b` goes back. |
| Ctrl-Z | Go to the shell. After `fg`, a heat is paused until you press Space. |
| q | Quit |

You are `|@|`. White sugar is gentle, and blue is steep, fast and ready to slide. Gold `▒▒` is sliding: stay just ahead of it for a ride, or turn hard to get off. Loose heaps `∴` slow you down and cover any track, `‿` is where sugar has been scoured away, and `·` is a pile that's about to topple.

## The coach
To see how the gates should be skied, press `c` at any time from a heat's countdown to your finish. The panel says "Coach steering" until you finish, press `c` again or steer. The heat counts toward the race like any other. But a record is a race that you skied yourself, so a race sets none if your clock ran while the coach had the skis.

## Classes and records
The rivals come in three classes. Teaspoon is the easiest to beat, the game opens on Tablespoon, and Ladle is the hardest.

The book keeps your lowest combined time for each heap and class, and is saved as the final results come up. When you race against a record, the panel compares your time with it at every gate and finish: green `-2.05` is ahead, and red `+2.05` is behind.

The book is the file `~/.local/share/sugar-bowl-slalom/records`, or `$XDG_DATA_HOME/sugar-bowl-slalom/records` if that variable is set. Several games can share it. It ends in a checksum, so don't edit it. If the game says "Can't read the record book", it leaves the file alone. Move that away to start a new book.

## What's proved
- **No grain is lost or made.** The grains on the slope and those counted off the table always add up to what was spilled.
- **Only a pile that's too steep topples.** In each step of a slide, a pile gets lower only if it stood more than the allowed number of grains above a neighbor, and higher only beside such a pile. One that an earlier fall in that step has propped up doesn't topple. Grains leave the table only when a pile in the last row is too steep. That the number is 8, and how much a pile sheds, are only tested.
- **Nothing is smoothed over.** Whichever code changes a pile, it's by a push between two piles, or by the fall of one that's too steep, which raises only its neighbors. Nothing is pushed in a tick in which nobody turns, even while a slide runs. A turn pushes grains from the pile behind the skis to the next one on its outside, unless that's a wall, and moves no others. Gliding moves none, and sugar that's at rest stays put until somebody turns. Pausing and starting the next heat change no pile, gate or track, and a race that has started is never replaced before it's over, and keeps its heap and class. How many grains each speed pushes is only tested, and so is that a tick with a turn in it makes no other push.
- **Tracks.** Gliding, turning and a slide's step wipe out a track only if its own pile is too steep. That a loose heap is drawn over a track, which shows again once the heap has gone, is only tested.
- **Gates.** Every skier is judged once at every gate of every heat, on reaching its row. It's a miss exactly when the gate is standing and the skier is outside its toothpicks. A slide or a turn buries a gate exactly when the sugar in it has risen 3 grains on average, and no gate moves or comes back. That a course has at least 11 gates, which start out standing and can be reached, is only tested.
- **Times.** A skier's clock runs only from their start to the finish line, and is rounded up to a hundredth of a second. The keys steer only the player. That the clock keeps real time, and stops for a stalled terminal or for Ctrl-Z, is only tested.
- **The lowest combined time wins.** A race is over only when all four have skied three heats, and everyone carries their time and penalties from one heat to the next, in which those with lower totals start later. A skier's place is one more than the number with a lower total, and the final headline is made from exactly those with the lowest. Its wording is only tested.
- **Every heat ends,** whichever way and however often the player or the coach turns. Everyone gets down, every slide comes to rest, and then the results come up, and never sooner. No tick or turn panics on the way, short of a heat of a hundred million years. This holds as long as ticks keep coming. That the terminal sends them, and how long a heat takes, are only tested.
- **Records.** Only a race that's over is entered in the book, under its own heap and class, with the player's total, place and splits. It replaces a record exactly when its total is lower, and changes no other. A saved book reads back as it was written. Given what the file holds, a save refuses it if it doesn't read as a book, and otherwise keeps every record or a lower total. Nothing but a save writes a file. That the save comes as the results do, that damage is noticed, that the book survives a kill, a power cut and other games' saves, and the order of the list, are only tested.
- **The coach can do nothing that you couldn't.** A tick with the coach leaves the race exactly as one steering key or none, and then a tick, would. Without the coach, no key is pressed for you. Handing the skis over, or taking them back without steering, changes nothing in the race, and does nothing unless a heat is running. The coach comes only when it's called, and is gone at your finish. A race counts as coached exactly when your clock has run while the coach had the skis, and then it's never saved. Which keys the coach presses and how often, that it comes when it's called, and that it stays through a pause and leaves when you take the skis back, are only tested.
- **Splits.** There's one for each gate and each finish so far, and it's taken from the combined time at that tick, with its penalties. Comparing it with the right record is only tested.

The proofs stop short of the screen. Tests read it to check that the gates, the player and the finish are drawn where they're judged, that the two counts of grains add up, and that the panel and the results give the right times, verdicts and winner. They also check the scrolling, and that nothing is drawn in the color behind it, even in 16 colors. Spilling the heap, speeds and rides, the rivals and their classes, and the keys are only tested too. So is that neither the book nor a key before the start changes a race. slow/save.py skis whole races with the built program, which takes too long for the gate.

The game's own indexes and arithmetic are all proved to be in range. Setting up and drawing aren't proved never to panic, since they call libraries, and check a few assumptions as they run.

## The code
| In src/ | What it has |
|-|-|
| slope, heap, gates, hill | The piles and how they topple, a new heap, the gates, and all of them together |
| skier, pilot, run, race | How a skier moves, how a rival or the coach steers, one timed run, and the three heats |
| book, book_file | The records, and the file that keeps them |
| app, view, main | The screens, who has the skis, the keys and the terminal |
| picture, scoreboard, cards | The drawing |
| ending | The proof that every heat ends, which the game doesn't call |
