# Notes

## Open questions
- Should a signal end the game while its disk has hung? The ticket on closing the terminal says that a game
  that can't save still ends, but a hung disk can't be told from a slow one. So rule 15 wins: the game
  waits for the disk without a limit, as it does after Q. SIGQUIT and SIGKILL don't wait for the save.

## Rules that must always hold
1. One key press claims at most one beat, and a press that's in time for a free beat of its foot
   always claims one, unless a faint beat of that foot is nearer.
2. A beat is claimed only once, and keeps the grade that it got.
3. On a given door, the same step always makes a mug hop the same way, however well it was timed and
   whatever came before.
4. A mug moves only when its plank, or one braced to it, is struck. It falls only by walking off the
   door, and then it stays down.
5. My score is my timing score times the mugs still standing. I get no points that my beats didn't
   earn, and for the same timing, fewer mugs never score more.
6. When the tune ends, there's always a looser door to try.
7. The game is fair: each of the first six doors can be danced without a miss or a spill. On those
   doors, hitting every beat from one plank costs at least two mugs, and mashing the keys doesn't pay.
8. A hold-up never costs me a beat, a point or a mug.
9. A door's best is the highest score that I really finished on that door. Once saved, it's never
   lowered or lost.
10. A door that has opened stays open, and none opens until I've finished the one before it.
11. A book that's damaged or unreadable is never overwritten.
12. A beat that I had missed before a pause stays missed. Pausing never gives me a second try at it.
13. However often I pause, the lane never goes back more than two seconds from the furthest point reached.
14. A press with a faint beat's foot, less than 100 ms from it, never changes my score, a mug or any beat.
15. Once a save has begun, closing the terminal keeps my dance whenever Q would have.

## Other rules
- In the spec's "the step's force, its position and the door's bracing", the position is the step's. A
  hop follows from the foot, the plank that's struck, the plank that the mug is on and the door, and not
  from how far along its plank the mug has got.
- A step that claims no beat still jolts the door. A tap isn't a step.
- A step claims the nearest free beat of its own foot, and the earlier of two that are equally near.
  So in a quick run, a late step can take the next beat. A step with the wrong foot is a stray, and
  leaves the beat free.
- Steady drumming that happens to fit the tune counts as dancing, and has no further limit.
- The timing score stops at 0, so a stray leaves no debt.
- A tune begins with 3 seconds that have no beats. Steps in that time are strays, and jolt the door.
- A jolt crosses only one brace.
- On doors 1 and 2, a plain sweep keeps at least five mugs. It begins on the starting plank, and shifts
  one plank after each beat: down to the bottom, up to the top, and so on.
- The dancer stands aside for a mug in the middle of the plank. That's only drawn, and changes no hop.
  Either of them can cover part of a brace, but the arrows always show.
- The tune plays to its end even if every mug has fallen, and the next door is offered whatever the score.
- There's no last door. After the sixth, the Great Barn Door comes back looser each time, without
  limit, and the six tunes come round again. Those doors may be impossible to dance cleanly, and from
  door 22 on, one heel spills a mug from where it starts.
- A window that's too small pauses the dance at the next frame, which is within 20 ms. No key but Q,
  Ctrl-C and Ctrl-Z does anything until there's room again.
- Time spent suspended by Ctrl-Z doesn't count, even toward the quarter of a second after a hold-up.
- A beat is missed once the tune has been more than 150 ms past it. From then on it isn't free, wherever
  the lane is.
- A run-up is over the moment the lane is back where the tune stopped. A faint beat that can't be
  tapped any more then looks as it did before the pause.
- A beat that's claimed in a run-up vanishes as any claimed beat does. It isn't faint until the next one.
- A pause in a run-up leaves the lane where it is, with its faint beats, and says "Paused" in place of
  "Get ready".
- A run-up clears the last step's comment and splash, and "Missed" is never said again of a beat from
  before the pause.
- A terminal can't tell a held key from repeated presses, so each repeat is a step.
- Q or Ctrl-C just after the end of the tune counts the dance, even if the result hasn't been drawn yet.
  A hold-up that covers the end of the tune still pauses it, so quitting then leaves no trace.
- The next ribbon up is the one above this dance's, and not above that of the door's best.
- Starting the game only reads the book. So a folder that can't be written gets its warning when the
  first tune ends.
- A save that works also brings in what the saved book had, from another game or from before it became
  unreadable. "New best!" has to beat that too.
- The screen waits while the book is saved, and keys that are typed meanwhile are taken afterward.
- A save begins at the first frame or key after the end of the tune. A signal before that counts as one
  during the dance.
- After a signal during a save, the keys that were waiting are dropped, even Q.
- A book that's empty, cut short, edited by hand or from a newer version counts as damaged.
- Q exits with 0, Ctrl-C with 130, and having no terminal with 1.
