# Sugar Bowl Slalom

A terminal game. Race three other tiny skiers down a heap of spilled sugar. Every turn pushes grains aside, and on steep ground that starts a slide, which can carry you, bury a gate and reshape the next run. All three heats use the same slope. Each missed gate adds 2 seconds, and the lowest combined time wins.

    stet build
    tmp/main        # a random heap
    tmp/main 3      # heap 3, which always starts out the same

It needs a terminal of at least 80 by 20, and looks best in full color.

| Key | What it does |
|-|-|
| ← → or a d | Turn one notch. There are two to each side. |
| ↓ or s | Point straight down |
| Space | Start a heat, pause, or carry on |
| ↑ ↓ or w s | Look over the slope, before or after a heat |
| r, n | After a race, play the same heap again, or a new one |
| q | Quit |

You are `|@|`. White sugar is gentle, and blue is steep, fast and ready to slide. Gold `▒▒` is sliding: stay just ahead of it for a ride, or turn hard to get off. Loose heaps `∴` slow you down, `‿` is where sugar has been scoured away, and `·` is a pile that's about to topple.

## What's proved
- The grains on the slope and those counted off the table always add up to what was spilled.
- In each step of a slide, a pile gets lower only if it stood more than 8 grains above a neighbor. If any pile does, the slide goes on, and left alone it comes to rest. A push changes only its two piles.
- Starting the next heat changes no pile, gate or track, and everyone keeps their combined time.
- A gate is judged once, when the skier reaches its row, and it's a miss exactly when it's standing and the skier is outside its toothpicks. A slide never moves a gate or brings one back. Measuring the sugar that buries a gate is only tested, and so is that every gate of a course gets judged.
- First place goes to exactly those with the lowest sum of times and penalties.
- A skier who is under way goes downhill in every tick, and never jumps a row.

The rest is only tested: spilling the heap, speeds and rides, the rivals, the keys, all that's drawn (including the results), and that a whole heat ends whatever is pressed. Indexes and arithmetic that aren't proved are checked as the game runs.

## The code
| In src/ | What it has |
|-|-|
| slope, heap, gates, hill | The piles and how they topple, a new heap, the gates, and all of them together |
| skier, pilot, run, race | How a skier moves, how a rival steers, one timed run, and the three heats |
| app, view, main | The screens, the keys and the terminal |
| picture, scoreboard, cards | The drawing |
