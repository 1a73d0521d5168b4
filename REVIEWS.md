# Reviews

## 2027-01-06, at 982b8e4
**No bug found.** Five gaps that README.md or NOTES.md already name can change a score, and are listed
below for the owner to decide.

### What I tried
All of this was on the built program, on a pseudo-terminal, with the real clock.
- **Dancing:** every beat of door 1, sweeping and standing still; one heel on doors 21 and 22; and a paste,
  broken escape sequences and bytes that aren't UTF-8, each just before a beat.
- **Run-ups:** tapping along, five pauses in a row, a pause just before the end, and pauses on either side
  of a beat that was free or claimed.
- **Hold-ups:** SIGSTOP, SIGTSTP, Ctrl-Z (twice, with `bg`, and with no shell), a frozen terminal, 2,000
  keys typed during a stop, windows from 1 by 1 to 1,000 by 300, a closed terminal and no terminal.
- **The book:** two games finishing together, a save that has to wait for a lock, and quitting just after
  the tune. Books that were empty, doubled, out of range, of a newer form or 100,000 doors long, and ones
  that were cut short, removed or replaced during a run. Links, odd folder names and no HOME.

I didn't try real sleep, a power cut, a full disk or a folder without permission to write.

### For the owner to decide
Times before a pause are from the Space that starts the dance, and those after it are from the Space that
carries on. Each case is on door 1, unless it says otherwise.

1. **Tapping along with the last faint beat can cost 20 points and a mug.** On door 10, press D at 2.96 s,
   which is perfect, and pause at 2.97 s. Carry on, and press D at 2.03 s, just when that beat's faint
   copy is due. It's a stray, and "timing 100 × 6 mugs" becomes "timing 80 × 5 mugs". It happens after a
   hold-up too. NOTES.md allows it, since the run-up is over by then. But the tap needn't be late: a beat
   that was hit early can be due after the run-up ends. Should that tap be free?
2. **A short freeze of the terminal costs beats and points, with no pause.** Press D at 3.0 s and F at
   3.6 s. The terminal reads no output from 3.9 s to 5.0 s, and then delivers the D and F that were meant
   for 4.2 s and 4.8 s. Both are strays, so the timing is 160, where it would have been 400. A freeze of
   60 s did pause the dance, but only at about 4.7 s, with one beat missed. README.md says that the game
   can't tell until the buffers are full. Is that near enough to "a hold-up never costs me a beat"?
3. **A tap in a run-up can take the next beat.** On door 6, press D at 3.0 s and F at 3.4 s, and pause at
   3.55 s. Carry on, and press F at 1.91 s, which is 60 ms after the faint toe and 140 ms before a free
   one. It claims the free one as "Ragged, early", while "Get ready" shows. F at 2.05 s, right on that
   beat, is then a stray. The timing is 210, and by the ticket's "a tap earns nothing, costs nothing" it
   would be 300. So the answer that NOTES.md gives to its open question can cost points too.
4. **A pause can turn a late beat into a perfect one.** Take no step, and pause at 3.13 s, when the first
   heel is worth only 30. Carry on, and press D at 1.87 s. It's perfect, and earns 100. That's part of
   the same open question.
5. **A stop of half a second or less can turn a hit into a stray.** Press D at 3.0 s and F at 3.6 s. Stop
   the program from 4.0 s to 4.4 s, and press D at 4.2 s, on the beat. The timing is 180, where it would
   have been 300. The ticket on hold-ups asked for this limit.

Also, if the book is a symbolic link to a good book outside its folder, the game starts at door 1 and says
"Scores aren't being saved". It leaves the link and that book alone. Linking the whole folder works.
