# Dancing on the Door

A rhythm game for the terminal. You clog out a tune on an old door, with a full mug on each of its
six planks. Hit the heel and toe beats as they reach the mark, and choose where each step lands so
that the mugs stay aboard.

    stet build
    tmp/main

It needs a terminal of at least 80 columns and 24 rows. There's no sound, and nothing is saved.

| Key | What it does |
|-|-|
| D, F | Strike with the heel or the toe |
| ↑ ↓, or K J | Shift to the next plank |
| Space | Start, pause or carry on |
| Enter | After the tune, bring out a looser door |
| R | After the tune, or while paused, start this door again |
| Q | Quit |

## How to play
- A strike drives the mug on your plank toward its end of the door, and a heel drives it twice as
  far as a toe.
- A **rocker** (`o─o`) draws the mug on the plank at its other end back, by half as much. A
  **batten** (`#─#`) drives that mug out, by half as much. A mug that's drawn back for long enough
  falls off the far end.
- Arrows show where your next step would send each mug, and `!` means that a heel would spill it.
- A beat earns 100 points if you're within 50 ms, 60 within 100 ms and 30 within 150 ms. A step that
  claims no beat costs 20, and still jolts the door. A missed beat costs nothing and jolts nothing.
- Your score is those points times the mugs still standing.

## What's proved
- A strike claims at most one beat, and a claimed beat is never claimed or graded again. Until the
  tune ends, a strike claims a beat exactly when a free one for that foot is within 150 ms.
- How far a mug hops follows from the door, the foot, the plank struck and the mug's plank, and from
  nothing else. A strike jolts its own plank and those braced to it, and no others.
- A mug falls only when its hop takes it past an end, and stays down. Waiting and shifting move no
  mug and claim no beat.
- The timing score is never negative or more than the claimed beats' grades are worth, and a stray
  takes at most 20 from it. The score is that times the mugs standing.
- On the next door, every step throws the struck plank's mug further.

## What's only tested
- That one key makes one strike, at the time when it's read, and all else about the keys, the screen,
  pausing, the end of the tune and moving on to the next door.
- Which of two beats a press claims, and the grade that it gets. These are compared with a plain
  model.
- The size of each hop, and its direction on a braced plank.
- Fairness. A robot dances each of the first six doors without a miss or a spill, shifting at most
  one plank between beats. Standing on one plank always spills a mug, and mashing earns next to nothing.

Arithmetic is checked for overflow at run time.
