# Reviews

## 2027-01-08, at b33ee96
I found two small bugs. Neither changes a saved record.

### Bugs
1. **Space, pressed to pause while the terminal is stalled, sets the race going.**
   - **Input:** heap 3, on an 80 by 20 pty with TERM=xterm. When my clock shows 1.00 in heat 1, the terminal stops taking output for 2 seconds. A second into that, I press Space once. The frozen screen says "Space pause".
   - **Right answer:** the race is paused when the terminal wakes. The screen said that Space pauses, and README.md and NOTES.md say that a stall does too. With no key, it comes back paused at 1.25.
   - **What it did:** the race ran on as soon as the terminal woke, and I never saw PAUSED. Five seconds later I had missed two gates. That happened in 4 tries of 4, and also with Space 0.3 seconds into the stall, and in a stall of 1 second. Space in the first 0.2 seconds does pause.
2. **A sound book is called unreadable if the usual file is a link to another folder.**
   - **Input:** move a book with a record of 98.18 on heap 3 to `~/Sync/records`, make `~/.local/share/sugar-bowl-slalom/records` a symbolic link to it, and run `tmp/main 3`.
   - **Right answer:** "Record 98.18", and new records are saved. The book is at the path that README.md gives, is undamaged, and is mine to read and write. A link given by `--book` from elsewhere works, and so does a link in place of the whole folder.
   - **What it did:** it said "Can't read the record book", even with that path as `--book`. A whole race with such a link ended with the same words, and its record wasn't saved. The file was left alone. After `q`, it printed a line that tells the player to edit package.stet.

### For the owner to decide
These look deliberate, but could hurt a player.
- **One stray `c` costs the race its record, and nothing on the screen says so until the final results.** On heap 3 with a record of 98.19, I pressed `c` twice in heat 2, 0.1 seconds apart. My total was 98.18, as with no steering, but I got "No record, since the coach steered". `c` is right below `d`. This belongs with the open question in NOTES.md.
- **A record that can't be saved is gone.** With a plain file where the book's folder should be, the title card says "No record yet", and the results "Record not saved". Removing that file while the results are up doesn't help, since nothing tries again.
- **The coach sometimes misses a gate:** in 153 of 3,600 heats that it skied from the countdown. On heap 30 in Tablespoon it misses two in heat 1. The ticket gives its way of steering, and doesn't promise a clean run.

### What else I tried, and found sound
- **Whole races with the built program:** about 25 other places for the book, with relative and odd names, links and XDG_DATA_HOME; a book that was cut short, removed or replaced during the race; four games on one book, two of them through a link; a tie with the record, and a hundredth under it; 100,000 records; and `n` on the last heap.
- **The terminal:** stalls, slow output, SIGSTOP, tiny and huge sizes, held keys, a flood of keys, a paste, and 450 seconds of random keys and resizes. The ticket's case 1 gave its results with a Ctrl-Z and `fg` in the middle.
- **3,600 simulated races:** heaps 0 to 399 in each class, with the coach, with no steering and with random keys. None panicked, no heat took over 32 seconds, and on average each class was harder than the last.

I didn't try a real network, or a kill or power cut during a save.
