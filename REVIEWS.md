# Reviews

## 2027-01-08, at b33ee96
I found two small bugs. Neither changes a saved record.

### Bugs
1. **Space, pressed to pause while the terminal is stalled, sets the race going.**
   - **Input:** heap 3, on an 80 by 20 pty with TERM=xterm. When my clock shows 1.00 in heat 1, the terminal stops taking output for 2 seconds. A second into that, I press Space once. The frozen screen says "Space pause".
   - **Right answer:** the race is paused when the terminal wakes. The screen said that Space pauses, and README.md and NOTES.md say that a stall does too. With no key, it comes back paused at 1.25.
   - **What it did:** the race ran on as soon as the terminal woke, and I never saw PAUSED. Five seconds later I had missed two gates. That happened in 4 tries of 4, and also with Space 0.3 seconds into the stall, and in a stall of 1 second. Space in the first 0.2 seconds does pause.
2. **A sound book is called unreadable if the usual file is a link to another folder.**
   - **Input:** move a book with a record of 98.18 on heap 3 to `~/Sync/records`, make `~/.local/share/sugar-bowl-slalom/records` a symbolic link to it, and run `tmp/main 3`.
   - **Right answer:** "Record 98.18", and new records are saved. The book is at the path that README.md gives, is undamaged, and is mine to read and write. A link given by `--book` from elsewhere works, and so does a link in place of the whole folder.
   - **What it did:** it said "Can't read the record book", even with that path as `--book`. A whole race with such a link ended with the same words, and its record wasn't saved. The file was left alone. After `q`, it printed a line that tells the player to edit package.stet.

### For the owner to decide
These look deliberate, but could hurt a player.
- **One stray `c` costs the race its record, and nothing on the screen says so until the final results.** On heap 3 with a record of 98.19, I pressed `c` twice in heat 2, 0.1 seconds apart. My total was 98.18, as with no steering, but I got "No record, since the coach steered". `c` is right below `d`. This belongs with the open question in NOTES.md.
- **A record that can't be saved is gone.** With a plain file where the book's folder should be, the title card says "No record yet", and the results "Record not saved". Removing that file while the results are up doesn't help, since nothing tries again.
- **The coach sometimes misses a gate:** in 153 of 3,600 heats that it skied from the countdown. On heap 30 in Tablespoon it misses two in heat 1. The ticket gives its way of steering, and doesn't promise a clean run.

### What else I tried, and found sound
- **Whole races with the built program:** about 25 other places for the book, with relative and odd names, links and XDG_DATA_HOME; a book that was cut short, removed or replaced during the race; four games on one book, two of them through a link; a tie with the record, and a hundredth under it; 100,000 records; and `n` on the last heap.
- **The terminal:** stalls, slow output, SIGSTOP, tiny and huge sizes, held keys, a flood of keys, a paste, and 450 seconds of random keys and resizes. The ticket's case 1 gave its results with a Ctrl-Z and `fg` in the middle.
- **3,600 simulated races:** heaps 0 to 399 in each class, with the coach, with no steering and with random keys. None panicked, no heat took over 32 seconds, and on average each class was harder than the last.

I didn't try a real network, or a kill or power cut during a save.

## 2027-01-08, at 3bef3af
I looked where the review above didn't, and found one more bug, which needs an uneven connection. The code hasn't changed since, so its two bugs are still open.

### Bugs
1. **An arrow key that arrives in two pieces acts as a letter: → calls the coach, and ← turns right.**
   - **Input:** heap 3 with a record of 99.00, on an 80 by 20 pty with TERM=xterm. In heat 1's countdown, send → as `\x1b` and, 80 ms later, `[C`. Press ↓ just after the start, and then only Space for the other heats.
   - **Right answer:** "New record by 0.82", since my total is 98.18. The arrow may steer or be dropped, but the ticket and rule 14 say that the coach has no effect on a race in which I never press `c`. README.md allows for play over a network.
   - **What it did:** the panel said "Coach steering", the race ended with "No record, since the coach steered", and the book kept 99.00.
   - **Likewise,** in 5 tries of 5 each with a gap of 70 ms: while I ski, → calls the coach and ← turns me right. On the title card, ← chooses Ladle and ↓ opens the list. In a heat, a gap after the `[` does the same, and one of 40 ms is harmless. I made the gaps myself, and don't know how often a real connection does.

### For the owner to decide
- **With only 8 background colors, loose heaps, tracks and `·` can't be seen on steep sugar.** I ran heap 3 in tmux with no settings, started with TERM=xterm. They reached the terminal as blue on the same blue, which went for 419 of the 445 `∴` drawn on the slope in heat 1. By its manual the Linux console has only those backgrounds too, though I didn't try it. NOTES.md promises only 16 colors, but README.md doesn't say that the game needs them.
- **A stalled network can cost a whole heat,** where README.md says "a while". I relayed heap 3 over loopback TCP, and the far end read nothing from 1.00 on. The buffers took all 1.5 MB, the race never paused, and I finished with 18.95 +18.
- **Closing the terminal or SIGTERM during a save drops the new record,** and keeps the old ones. With each sync slowed to a second, both gave up a save that `q` and Ctrl-C let finish. During a slow save the screen stays on the heat's last frame, and doesn't say that it's saving.
- **`·` marks fewer than half of the piles that are one grain from toppling.** A fresh heap 3 has 214 with the mark, and 336 without it that stand 8 above a diagonal neighbor.

### What else I tried, and found sound
- **Saves in the built program, with faults from strace:** SIGKILL at four points, each followed by another race; a full disk, failed syncs, a refused rename, a book that can't be written and a very slow disk; and a second game that finishes while the first is stuck in its save. The book was always whole, and no earlier record was lost. If only the last sync fails, the results say "Record not saved" though the book has it.
- **Ctrl-Z in a real shell:** with `bg`, `kill %1`, a resize and a wrapper script. I also tried it with no shell, a start with `&`, and piped input and output.
- **Other keys and colors:** arrows with Shift or Alt, a lone Esc, Ctrl-S, Ctrl-D and bytes that aren't UTF-8; and a heat each in 16 colors, 256 colors and NO_COLOR.
- **110,000 heaps,** including all that can be picked at random. Each starts at rest, with 11 to 14 standing gates.
- **630 simulated races,** hugging a wall, zigzagging, pressing 15 keys a tick, or calling and dismissing the coach. None panicked, my slowest heat was 42.72, the results always fit 80 by 20, and on average a ride was faster than none.

I didn't try a real power cut or a second machine, and didn't go through what README.md calls proved.
