# Reviews

## 2027-01-06, at 982b8e4
**No bug found.** Five gaps that README.md or NOTES.md already name can change a score, and are listed
below for the owner to decide.

### What I tried
All of this was on the built program, on a pseudo-terminal, with the real clock.
- **Dancing:** every beat of door 1, sweeping and standing still; one heel on doors 21 and 22; and a paste,
  broken escape sequences and bytes that aren't UTF-8, each just before a beat.
- **Run-ups:** tapping along, five pauses in a row, a pause just before the end, and pauses on either side
  of a beat that was free or claimed.
- **Hold-ups:** SIGSTOP, SIGTSTP, Ctrl-Z (twice, with `bg`, and with no shell), a frozen terminal, 2,000
  keys typed during a stop, windows from 1 by 1 to 1,000 by 300, a closed terminal and no terminal.
- **The book:** two games finishing together, a save that has to wait for a lock, and quitting just after
  the tune. Books that were empty, doubled, out of range, of a newer form or 100,000 doors long, and ones
  that were cut short, removed or replaced during a run. Links, odd folder names and no HOME.

I didn't try real sleep, a power cut, a full disk or a folder without permission to write.

### For the owner to decide
Times before a pause are from the Space that starts the dance, and those after it are from the Space that
carries on. Each case is on door 1, unless it says otherwise.

1. **Tapping along with the last faint beat can cost 20 points and a mug.** On door 10, press D at 2.96 s,
   which is perfect, and pause at 2.97 s. Carry on, and press D at 2.03 s, just when that beat's faint
   copy is due. It's a stray, and "timing 100 × 6 mugs" becomes "timing 80 × 5 mugs". It happens after a
   hold-up too. NOTES.md allows it, since the run-up is over by then. But the tap needn't be late: a beat
   that was hit early can be due after the run-up ends. Should that tap be free?
2. **A short freeze of the terminal costs beats and points, with no pause.** Press D at 3.0 s and F at
   3.6 s. The terminal reads no output from 3.9 s to 5.0 s, and then delivers the D and F that were meant
   for 4.2 s and 4.8 s. Both are strays, so the timing is 160, where it would have been 400. A freeze of
   60 s did pause the dance, but only at about 4.7 s, with one beat missed. README.md says that the game
   can't tell until the buffers are full. Is that near enough to "a hold-up never costs me a beat"?
3. **A tap in a run-up can take the next beat.** On door 6, press D at 3.0 s and F at 3.4 s, and pause at
   3.55 s. Carry on, and press F at 1.91 s, which is 60 ms after the faint toe and 140 ms before a free
   one. It claims the free one as "Ragged, early", while "Get ready" shows. F at 2.05 s, right on that
   beat, is then a stray. The timing is 210, and by the ticket's "a tap earns nothing, costs nothing" it
   would be 300. So the answer that NOTES.md gives to its open question can cost points too.
4. **A pause can turn a late beat into a perfect one.** Take no step, and pause at 3.13 s, when the first
   heel is worth only 30. Carry on, and press D at 1.87 s. It's perfect, and earns 100. That's part of
   the same open question.
5. **A stop of half a second or less can turn a hit into a stray.** Press D at 3.0 s and F at 3.6 s. Stop
   the program from 4.0 s to 4.4 s, and press D at 4.2 s, on the beat. The timing is 180, where it would
   have been 300. The ticket on hold-ups asked for this limit.

Also, if the book is a symbolic link to a good book outside its folder, the game starts at door 1 and says
"Scores aren't being saved". It leaves the link and that book alone. Linking the whole folder works.

## 2027-01-06, at 2d12e31
**No bug found.** This review looked where the one above didn't. It adds two gaps for the owner to decide.

### What I tried
All of this was on the built program, on a pseudo-terminal.
- **Whole dances:** doors 1 to 6 without a miss or a spill, and doors 2 to 7 with early, late and
  wrong-footed steps. All twelve scores, counts of mugs and saved bests matched a model that I wrote apart.
- **Sleep,** imitated by moving the game's wall and since-boot clocks ahead: an hour at the welcome, 10 s
  in a pause and 60 days in a dance. Each dance then ran to its end, and was saved.
- **A failing disk,** by injected errors: no space, read-only, permission denied and a failed sync. Also
  real limits on file size and open files. Each gave the warning, and left the book whole.
- **During a slow or waiting save:** Q, Ctrl-C, Enter, Space and B, a stop, SIGTERM, SIGHUP, a closed
  terminal, and a kill followed by another game's save.
- **The book:** a first save under a bare HOME, a linked `.local`, and an XDG_STATE_HOME that was empty,
  relative or not yet made. A folder removed or swapped during a run. A hard link, a dangling link and a
  link within the folder. Lists of 14, 15 and 31 doors, with scores at the edges of ribbons.
- **The terminal:** Ctrl-Z under a wrapper script, and with keys straight after it. SIGSTOP and `fg`.
  Output refused just as a pause or a run-up begins. 450 resizes in a dance, and a small window in a run-up.
  NO_COLOR, four other values of TERM, both forms of the arrow keys, Ctrl-S, and slow connections.

I didn't try real sleep, a real full disk or a power cut.

### For the owner to decide
Both cases are on door 6, whose dance ends at 28.75 s. Times are from the Space that starts it.

1. **Closing the terminal during a save loses the dance that has just finished.** Hold the book's lock, as
   another game would. Press D at 3.0 s, close the terminal at 29.25 s, and free the lock 0.3 s later. The
   book has no score for door 6, so door 7 stays shut. SIGTERM does the same, and Q at that moment saves
   the 600. With no lock, SIGHUP or SIGTERM loses it too if each sync takes 0.8 s. Older bests are safe,
   and on a quick disk, closing 0.1 s after the end kept the score. README.md says that "a dance counts the
   moment its tune ends", but the book's ticket lets a kill leave "the old book or the new one". Should a
   save that has begun be finished first?
2. **A slow connection costs beats before the player can see them.** Let the terminal read at most 20 KB a
   second. The heel for 3.0 s reaches the mark on screen at 3.67 s, when it's long missed, and D then earns
   nothing. The game pauses only later. At 200 KB a second, the same player hit 16 heels perfectly. Even
   door 1 writes about 23 KB a second. This is the gap about full buffers that README.md names, but here
   the terminal never freezes. Should the game be playable on such a connection, or README.md say what
   speed it needs?
