# Sugar Bowl Slalom

Sugar Bowl Slalom is a skiing game for the terminal. You race three other tiny skiers down a heap of spilled sugar, between gates made of toothpicks. Every turn pushes grains aside, and on steep ground that starts a slide, which can carry you, bury a gate and reshape the next run. All three heats use the same slope. Each missed gate adds 2 seconds, and the lowest combined time wins.

## Your first race
You need Stet, and a terminal of at least 80 columns by 20 rows. In this folder, build the game and start it on heap 3:

    stet build
    tmp/main 3

The title card comes up. Press Space to start the first heat. You are `|@|`, and you set off when the countdown under you ends. When the results come up, press Space for the next heat.

If you press nothing but Space, you go straight down and miss most of the gates. The race then always ends like this:

                Clove wins the Sugar Bowl

            Heat 1     Heat 2     Heat 3      Total
    1 Clove  21.65      20.17      20.15      61.97
    2 Mote   20.74 +6   21.00 +4   21.11      72.85
    3 Pip    22.29 +6   21.58 +2   21.29 +4   77.16
    4 You    18.95 +18  20.44 +12  20.79 +8   98.18

Now press `r` for a rematch, and this time steer between the toothpicks with ← and →. Press `q` to quit.

A heap with a given number always starts out the same. If you leave the number out, the game picks a heap at random.

## The keys
| Key | What it does |
|-|-|
| ← → or a d | These turn your skis one notch, and there are two notches to each side. On the title card, they choose a class. |
| ↓ or s | This points your skis straight down. |
| Space | This starts a heat, pauses it or carries on. |
| c | In a heat, this hands your skis to the coach, or takes them back. |
| ↑ ↓ or w s | Before or after a heat, these look over the slope, and Space brings the card back. From the results, start with ↑. |
| r, n | After a race, `r` plays the same heap again, and `n` plays a new one. |
| b | On the title card or the final results, this lists your records. ↑ ↓ or w s choose one, Enter brings up its heap and class, and `b` goes back. |
| Ctrl-Z | This puts the terminal back and takes you to the shell. After `fg`, a heat is paused where it was until you press Space, and any other screen is as you left it. |
| q | This quits the game. |

## Reading the slope
White sugar is gentle, and blue sugar is steep, fast and ready to slide. Gold `▒▒` is sliding. Stay just ahead of it for a ride, or turn hard to get off. Loose heaps `∴` slow you down and cover any track, and `‿` is where sugar has been scoured away.

A `·` marks a pile that stands 8 or more grains above the pile straight below it, and so is about to topple. A pile can also topple toward any other neighbor, so one with no mark may be just as close to falling.

## The coach
To see how the gates should be skied, press `c` at any time from a heat's countdown to your finish. The panel says "Coach steering" until you finish, press `c` again or steer. The heat counts toward the race like any other. But a record is a race that you skied yourself, so a race sets none if your clock ran while the coach had the skis. For the rest of that race, the panel says "No record: coached" whenever the coach isn't steering.

## Classes and records
The rivals come in three classes. Teaspoon is the easiest to beat, the game opens on Tablespoon, and Ladle is the hardest.

The book keeps your lowest combined time for each heap and class, and is saved as the final results come up. When you race against a record, the panel compares your time with it at every gate and finish. A green `-2.05` means that you're ahead, and a red `+2.05` that you're behind.

The book is the file `~/.local/share/sugar-bowl-slalom/records`, or `$XDG_DATA_HOME/sugar-bowl-slalom/records` if that variable is set. To keep it in another file, run `tmp/main --book FILE`. It may be a symbolic link to a file elsewhere, which is then read and saved through the link. Several games can share it. It ends in a checksum, so don't edit it. If the game says "Can't read the record book", it leaves the file alone. Move that away to start a new book.

## Terminals and connections
The game looks best in full color. It can be read in 16 colors too, even with only 8 for backgrounds. But an 8-color tmux picks its own colors, which can hide marks on the sugar and parts of gates. There, run the game with `NO_COLOR=1`.

The race pauses if the terminal stalls, and stays paused however often you press Space on the frozen screen. Press it again once the terminal has been awake for a moment. A stall is noticed only when the buffers on the way are full. Over a network they can hide it, and then the race runs on, and Space pauses it or carries on as usual. A stall that begins in a pause is noticed only after you've carried on, and then pauses the race again if it lasts.

An arrow key is sent as several bytes, and still works if an uneven connection puts gaps of up to a second between them. After a longer gap its last byte may be read as a letter, so on such a connection steer with `a`, `d` and `s`.

## What's proved
`stet prove` proves these for every heap and every way of steering. A tick is one step of the game, which is 0.05 seconds.

- **No grain is lost or made.** The grains on the slope and those counted off the table always add up to what was spilled.
- **Only a pile that's too steep topples.** At the moment that it falls, it stands more than the allowed number of grains above a neighbor. Its grains land beside it, or leave the table from the last row.
- **Nothing is smoothed over.** Grains move only when a pile topples, or by a push in a tick in which somebody turns. A turn pushes grains from the pile behind the skis to the next one on the outside of the turn, unless that's a wall, and moves no others. Pausing and starting the next heat change no pile, gate or track.
- **A race that has started is never replaced before it's over,** and keeps its heap and class.
- **A track is wiped out only if its own pile is too steep.**
- **Every skier is judged once at every gate** of every heat, on reaching its row. It's a miss exactly when the gate is standing and the skier is outside its toothpicks. A gate is buried exactly when the sugar in it has risen 3 grains on average, and no gate moves or comes back.
- **A skier's clock runs only from their start to the finish line,** and is rounded up to a hundredth of a second.
- **Your steering turns no rival's skis.**
- **The lowest combined time wins.** A race is over only when all four have skied three heats. Everyone carries their time and penalties into the next heat, where those with lower totals start later. A skier's place is one more than the number with a lower total, and the winners are exactly those with the lowest.
- **Every heat ends,** however you or the coach steer, as long as ticks keep coming. Everyone gets down, every slide comes to rest, and only then do the results come up. No tick or turn crashes on the way, short of a heat of a hundred million years.
- **Only a lower total replaces a record.** Only a race that's over is entered in the book, under its own heap and class, with your total, place and splits. It becomes the record exactly when there's none or its total is lower, and changes no other. What the game prepares to save reads back with the same records, and nothing but a save writes a file.
- **The coach can do nothing that you couldn't.** Before each tick it presses one steering key or none, and without it no key is pressed for you. It comes only when it's called during a heat, and is gone at your finish. Handing the skis over, or taking them back without steering, changes nothing in the race.
- **A race is never saved if your clock ran while the coach had the skis.**
- **There's a split for each gate and each finish,** taken from the combined time at that moment, with its penalties.
- **The game's own indexes and arithmetic are all in range.**

## What's only tested
`stet test --scripts` checks these on chosen and generated cases. None of them is proved.

- **The sugar.** Tests check how a heap is spilled, that the allowed number of grains is 8, and how much a pile sheds. They check how many grains a turn pushes, and that nothing else pushes any in the same tick.
- **The race.** Tests check that a course has at least 11 gates, which start out standing and can be reached. They cover speeds and rides, the rivals and their classes, and how long a heat takes. They also check that neither the book nor a key before the start changes a race on the same heap and class.
- **The clock.** Tests check that the ticks do come and keep real time, and that the clock stops for a pause, a stalled terminal or Ctrl-Z.
- **The keys.** Tests check what each key does, including an arrow in pieces, and Space on a frozen screen.
- **The coach.** Tests check which keys it presses and how often, and that it comes when it's called, stays through a pause and leaves when you take the skis back.
- **Records and splits.** Tests check that any race that wasn't coached can set a record, such as the rematch after a coached one. They check that a split stays the same through the later heats, and is compared with the right record.
- **The book's file.** Tests check that a save keeps the records already in the file, even through a kill, a power cut and other games' saves. They also check that the save comes with the final results, and that a damaged book is noticed and left alone. The scripts in slow/ save whole races with the built program, directly and through links. They take too long for `stet test`, so each says how to run it by hand.
- **The screen.** Tests read it to check that the gates, the player and the finish are drawn where they're judged, and that a track shows except under a loose heap. They check the times, verdicts, winner and counts of grains that it gives, the scrolling and the order of the list. They also check that nothing is drawn in the color behind it, even in 16 colors with only 8 backgrounds.
- **Crashes outside a heat's ticks and turns.** Setting up, saving and drawing aren't proved never to crash, since they call libraries, and check a few assumptions as they run.

## The code
NOTES.md lists the rules that must always hold, and the finer ones that this page leaves out.

| In src/ | What it has |
|-|-|
| slope, heap, gates, hill | The piles and how they topple, a new heap, the gates, and all of them together |
| skier, pilot, run, race | How a skier moves, how a rival or the coach steers, one timed run, and the three heats |
| book, book_file | The records, and the file that keeps them |
| app, keys | Which screen is up and who has the skis, and what each key does on each screen |
| view, main | The event loop and the layout, and the command line |
| arrows, stalls | Arrow keys that arrive in pieces, and a terminal that stops taking output |
| picture, scoreboard, cards | The drawing |
| ending | The proof that every heat ends, which the game doesn't call |

A module's tests are in the .tests file beside it. Four subjects span several modules, and have files of their own: coach.tests, records.tests, palettes.tests and shell.tests. Tests that play the game use the helpers in src/helpers/ and the fakes in view.fakes. The scripts in test/ and slow/ run the built program.
