# Sugar Bowl Slalom

A terminal game. Race three other tiny skiers down a heap of spilled sugar. Every turn pushes grains aside, and on steep ground that starts a slide, which can carry you, bury a gate and reshape the next run. All three heats use the same slope. Each missed gate adds 2 seconds, and the lowest combined time wins.

    stet build
    tmp/main                # a random heap
    tmp/main 3              # heap 3, which always starts out the same
    tmp/main --book FILE    # keep the records in FILE

It needs a terminal of at least 80 by 20, and looks best in full color. It can be read in 16 colors too, even with only 8 for backgrounds. But an 8-color tmux picks its own colors, which can hide marks on the sugar and parts of gates. There, run the game with `NO_COLOR=1`.

The race pauses if the terminal stalls, and stays paused however often you press Space on the frozen screen. Press it again once the terminal has been awake for a moment. A stall is noticed only when the buffers on the way are full. Over a network they can hide it, and then the race runs on, and Space pauses it or carries on as usual. A stall that begins in a pause is noticed only after you've carried on, and then pauses the race again if it lasts.

| Key | What it does |
|-|-|
| ← → or a d | Turn one notch. There are two to each side. On the title card, choose a class. |
| ↓ or s | Point straight down |
| c | In a heat, hand your skis to the coach, or take them back |
| Space | Start a heat, pause, or carry on |
| ↑ ↓ or w s | Look over the slope, before or after a heat |
| r, n | After a race, play the same heap again, or a new one |
| b | On the title card or the final results, list your records. ↑ ↓ or w s choose one, Enter brings up its heap and class, and `b` goes back. |
| Ctrl-Z | Go to the shell. After `fg`, a heat is paused until you press Space. |
| q | Quit |

An arrow key is sent as several bytes, and still works if an uneven connection puts gaps of up to a second between them. After a longer gap its last byte may be read as a letter, so on such a connection steer with `a`, `d` and `s`.

You are `|@|`. White sugar is gentle, and blue is steep, fast and ready to slide. Gold `▒▒` is sliding: stay just ahead of it for a ride, or turn hard to get off. Loose heaps `∴` slow you down and cover any track, `‿` is where sugar has been scoured away, and `·` is a pile that's about to topple.

## The coach
To see how the gates should be skied, press `c` at any time from a heat's countdown to your finish. The panel says "Coach steering" until you finish, press `c` again or steer. The heat counts toward the race like any other. But a record is a race that you skied yourself, so a race sets none if your clock ran while the coach had the skis. For the rest of that race, the panel says "No record: coached" whenever the coach isn't steering.

## Classes and records
The rivals come in three classes. Teaspoon is the easiest to beat, the game opens on Tablespoon, and Ladle is the hardest.

The book keeps your lowest combined time for each heap and class, and is saved as the final results come up. When you race against a record, the panel compares your time with it at every gate and finish: green `-2.05` is ahead, and red `+2.05` is behind.

The book is the file `~/.local/share/sugar-bowl-slalom/records`, or `$XDG_DATA_HOME/sugar-bowl-slalom/records` if that variable is set. It may be a symbolic link to a file elsewhere, which is then read and saved through the link. Several games can share it. It ends in a checksum, so don't edit it. If the game says "Can't read the record book", it leaves the file alone. Move that away to start a new book.

## What's proved
- **No grain is lost or made.** The grains on the slope and those counted off the table always add up to what was spilled.
- **Only a pile that's too steep topples.** At the moment that it falls, it stands more than the allowed number of grains above a neighbor. Its grains land beside it, or leave the table from the last row. That the number is 8, and how much a pile sheds, are only tested.
- **Nothing is smoothed over.** Grains move only when a pile topples, or by a push in a tick in which somebody turns. (A tick is one step of the game, 0.05 seconds.) A turn pushes grains from the pile behind the skis to the next one on the outside of the turn, unless that's a wall, and moves no others. Pausing and starting the next heat change no pile, gate or track. How many grains a turn pushes is only tested, and so is that nothing else pushes any in the same tick.
- **A race that has started is never replaced before it's over,** and keeps its heap and class.
- **A track is wiped out only if its own pile is too steep.**
- **Every skier is judged once at every gate** of every heat, on reaching its row. It's a miss exactly when the gate is standing and the skier is outside its toothpicks. A gate is buried exactly when the sugar in it has risen 3 grains on average, and no gate moves or comes back. That a course has at least 11 gates, which start out standing and can be reached, is only tested.
- **A skier's clock runs only from their start to the finish line,** and is rounded up to a hundredth of a second. That it keeps real time, and stops for a pause, a stalled terminal or Ctrl-Z, is only tested.
- **Your steering turns no rival's skis.**
- **The lowest combined time wins.** A race is over only when all four have skied three heats. Everyone carries their time and penalties into the next heat, where those with lower totals start later. A skier's place is one more than the number with a lower total, and the winners are exactly those with the lowest.
- **Every heat ends,** however you or the coach steer, as long as ticks keep coming. Everyone gets down, every slide comes to rest, and only then do the results come up. No tick or turn crashes on the way, short of a heat of a hundred million years. That the ticks do come, and how long a heat takes, are only tested.
- **Only a lower total replaces a record.** Only a race that's over is entered in the book, under its own heap and class, with your total, place and splits. It becomes the record exactly when there's none or its total is lower, and changes no other. What the game prepares to save reads back with the same records, and nothing but a save writes a file.
- **The coach can do nothing that you couldn't.** Before each tick it presses one steering key or none, and without it no key is pressed for you. It comes only when it's called during a heat, and is gone at your finish. Handing the skis over, or taking them back without steering, changes nothing in the race. Which keys it presses and how often are only tested. So is that it comes when it's called, stays through a pause and leaves when you take the skis back.
- **A race is never saved if your clock ran while the coach had the skis.** That any other race can set a record, such as the rematch after a coached one, is only tested.
- **There's a split for each gate and each finish,** taken from the combined time at that moment, with its penalties. That it stays the same through the later heats, and is compared with the right record, is only tested.

The game's own indexes and arithmetic are all proved to be in range. Setting up, saving and drawing aren't proved never to crash, since they call libraries, and check a few assumptions as they run.

The proofs stop short of these, which are only tested:
- **The book's file.** That a save keeps the records already in the file isn't proved. Tests check it, even through a kill, a power cut and other games' saves. They also check that the save comes with the final results, and that a damaged book is noticed and left alone. slow/save.py and slow/link.py save whole races with the built program, directly and through links, which takes too long for the gate.
- **The screen.** Tests read it to check that the gates, the player and the finish are drawn where they're judged, and that a track shows except under a loose heap. They check the times, verdicts, winner and counts of grains that it gives, the scrolling, the order of the list, and that nothing is drawn in the color behind it, even in 16 colors with only 8 backgrounds.
- **The keys and the play:** what each key does (including an arrow in pieces, and Space on a frozen screen), spilling the heap, speeds and rides, the rivals and their classes, and that neither the book nor a key before the start changes a race on the same heap and class.

## The code
| In src/ | What it has |
|-|-|
| slope, heap, gates, hill | The piles and how they topple, a new heap, the gates, and all of them together |
| skier, pilot, run, race | How a skier moves, how a rival or the coach steers, one timed run, and the three heats |
| book, book_file | The records, and the file that keeps them |
| app, view, main | The screens, who has the skis, the keys and the terminal |
| arrows, stalls | Arrow keys that arrive in pieces, and a terminal that stops taking output |
| picture, scoreboard, cards | The drawing |
| ending | The proof that every heat ends, which the game doesn't call |
