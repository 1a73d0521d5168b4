# Notes

## Rules that must always hold
1. One key press claims at most one beat. A press within 150 ms of a free beat of its foot always claims
   one, unless a faint beat of that foot is nearer.
2. A beat is free until it's claimed, or until it's missed because the tune has been more than 150 ms past
   it. A claimed beat keeps its grade and a missed one stays missed, so pausing never gives me a second try.
3. On a given door, a mug's hop follows from the foot, the plank that's struck and the plank that the mug is
   on. It doesn't depend on the timing, on what came before or on how far along its plank the mug has got.
4. A mug moves only when its own plank, or one that's braced directly to it, is struck. It falls only by
   walking off the door, and then it stays down.
5. My score is my timing score times the mugs still standing. I get no points that my beats didn't
   earn, and for the same timing, fewer mugs never score more.
6. The tune plays to its end even if every mug has fallen, and then there's always a looser door to try.
7. The game is fair: each of the first six doors can be danced without a miss or a spill. On those
   doors, hitting every beat from one plank costs at least two mugs, and mashing the keys doesn't pay.
8. A hold-up never costs me a beat, a point or a mug.
9. However often I pause, the lane never goes back more than two seconds from the furthest point reached.
10. A press with a faint beat's foot, less than 100 ms from it, never changes my score, a mug or any beat.
11. A door's best is the highest score that I really finished on that door. Once saved, it's never lowered
    or lost. Once its save has begun, closing the terminal keeps it whenever Q would have.
12. A door that has opened stays open, and none opens until I've finished the one before it.
13. A book that's damaged or unreadable is never overwritten.

## Other rules
### Steps and doors
- A step claims the nearest free beat of its own foot, and the earlier of two that are equally near.
  So in a quick run, a late step can take the next beat. A step with the wrong foot is a stray, and
  leaves the beat free.
- The timing score stops at 0, so a stray leaves no debt.
- A tune begins with 3 seconds that have no beats. Steps in that time are strays.
- A terminal can't tell a held key from repeated presses, so each repeat is a press.
- On doors 1 and 2, a plain sweep keeps at least five mugs. It begins on the starting plank, and shifts
  one plank after each beat: down to the bottom, up to the top, and so on.
- After the sixth door, the Great Barn Door comes back looser each time, without limit, and the six tunes
  come round again. Those doors may be impossible to dance cleanly, and from door 22 on, one heel spills a
  mug from where it starts.
- The dancer stands aside for a mug in the middle of the plank. That's only drawn, and changes no hop.
  Either of them can cover part of a brace, but the arrows always show.

### Pauses and run-ups
- A window that's too small pauses the dance at the next frame, which is within 20 ms. No key but Q,
  Ctrl-C and Ctrl-Z does anything until there's room again.
- Time spent suspended by Ctrl-Z doesn't count, even toward the quarter of a second after a hold-up.
- A run-up never goes back past the start of the tune, and it's over the moment the lane is back at the
  furthest point. Starting a door has none.
- A tap lights the mark. A faint beat stays in sight for as long as it can be tapped, and after the run-up
  it then looks as it did before the pause.
- A press that's as near to a free beat as to a faint one claims the free one.
- In a run-up the dancer can shift, and a free beat is graded by the lane, so one that was merely late at the
  pause can still be perfect. It then vanishes, and isn't faint until the next run-up.
- A pause in a run-up leaves the lane where it is, with its faint beats, and says "Paused" in place of
  "Get ready". The next run-up begins afresh.
- A run-up clears the last step's comment and splash, and "Missed" is never said again of a beat from
  before the pause.

### The book and its saving
- The book opens on the door that's out, and its selection stops at the ends of the list. Picking a door
  begins it afresh, even if it's the one that's out.
- The next ribbon up is the one above this dance's, and not above that of the door's best.
- Starting the game only reads the book. So a folder that can't be written gets its warning when the
  first tune ends. The game touches no file outside its own folder.
- A book that's empty, cut short, edited by hand or from a newer version counts as damaged.
- A save begins at the first frame or key after the end of the tune, so Q or Ctrl-C counts the dance even if
  its result hasn't been drawn yet. A signal before that leaves no trace, and nor does quitting after a
  hold-up that covered the end of the tune, since that still pauses it.
- The screen waits while the book is saved, and keys that are typed meanwhile are taken afterward. After a
  signal they're dropped, even Q.
- A save waits less than two seconds for another game. If it fails, each tune that's finished tries again to
  save all of that run's bests. If it works, it also brings in what the saved book had, from another game or
  from before it became unreadable, and "New best!" has to beat that too.
- After SIGHUP, SIGTERM, SIGINT or a closed terminal, a save that has begun waits for the disk without a
  limit, as it does after Q. The game then ends by that signal, even if the save failed. SIGQUIT and SIGKILL
  don't wait, and leave the old book or the new one.

### Exit codes
- Q exits with 0, Ctrl-C with 130, having no terminal with 1, and an argument that isn't understood with 2.
