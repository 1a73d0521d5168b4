# Dancing on the Door

A rhythm game for the terminal. You clog out a tune on an old door, with a full mug on each of its
six planks. Hit the heel and toe beats as they reach the mark, and choose where each step lands so
that the mugs stay aboard.

    stet build
    tmp/main

It needs a terminal of at least 80 columns and 24 rows, and a connection to it that carries
[100 KB a second](#slow-connections). There's no sound.

| Key | What it does |
|-|-|
| D, F | Strike with the heel or the toe |
| ↑ ↓, or K J | Shift to the next plank, or choose a door in the book |
| Space | Start, pause, or carry on with a run-up |
| Enter | After the tune, bring out a looser door. In the book, bring out the chosen one |
| R | After the tune, or while paused, start this door again |
| B | Before or after the tune, open or close the harvest book |
| Q | Quit |

## How to play
- A strike drives the mug on your plank toward its end of the door, and a heel drives it twice as
  far as a toe.
- A **rocker** (`o─o`) draws the mug on the plank at its other end back, by half as much. A
  **batten** (`#─#`) drives that mug out, by half as much. A mug that's drawn back for long enough
  falls off the far end.
- Arrows show where your next step would send each mug, and `!` means that a heel would spill it.
- A beat earns 100 points if you're within 50 ms, 60 within 100 ms and 30 within 150 ms. A step that
  claims no beat costs 20, and still jolts the door. A missed beat costs nothing and jolts nothing.
- Your score is those points times the mugs still standing.

## The run-up
When you carry on from any pause, the lane goes back two seconds from the furthest point that the tune
has reached, or to the start if that's nearer. "Get ready" shows until it has played back up to there.
- A *faint beat* is one that you had claimed or missed when you last carried on. It comes by again,
  drawn faintly, and stays in sight while it can be tapped. A missed beat stays missed.
- Tap along with D and F to find the pace. A tap lights the mark, but it earns nothing, costs nothing,
  isn't a stray and doesn't jolt the door. You can shift planks as usual.
- **A press is a tap if a faint beat of its foot is within 150 ms of the mark, and nearer than any free
  beat of that foot.** That holds even after the run-up has ended, and however often you press. On a
  tie, the free beat is claimed.
- So in a quick run, a very early press for a free beat can count as a tap, which leaves that beat free.
  So can a very late one, if the beat after it is faint. A press within 100 ms of a free beat never does.
- Any other press that's in time for a free beat claims it and jolts the door, even in a run-up. It's
  graded by the lane, so a beat that was merely late at the pause can still be perfect. The remaining
  presses are taps while "Get ready" shows, and strays after that.
- If you pause in a run-up, the next one begins afresh. Starting a door has none.
- A dance with run-ups counts for the book like any other.

## The harvest book
The book has your best score on each door. A dance counts the moment its tune ends, and one that you
quit or start again leaves no trace. Finishing a door opens the next, even with a score of 0, and the
game starts at the furthest open door.

A perfect score is 100 for each beat, times six mugs. 70% of that wins a yellow ribbon, 85% a red and
95% a blue. A door's ribbon is that of its best score.

The book is kept in `$XDG_STATE_HOME/dancing-on-the-door/harvest-book.json`. If that variable is unset
or empty, it's in `~/.local/state/dancing-on-the-door/harvest-book.json`. The game touches no files outside
that folder. **To start afresh, quit the game and remove the book.**
- It's saved when a tune ends, and merged with whatever other games have saved. A save waits less than
  two seconds for another game.
- If it can't be read or saved, you can still play, and the screen says "Scores aren't being saved".
  Each tune that you finish tries again to save all of that run's bests.
- A damaged or unreadable book is never overwritten, so nothing is saved until you remove it or put a
  good one back. It has a checksum, so editing a score by hand damages it.
- If the book is a symbolic link to a file outside its folder, it's refused: you start at door 1 with
  "Scores aren't being saved", and that file is left alone. To keep the book elsewhere, link the whole
  `dancing-on-the-door` folder, which works.

## Hold-ups
A hold-up is more than half a second of a dance in which the game doesn't get to run, as when it's
stopped, the terminal freezes or the machine sleeps. Ctrl-Z during a dance is always one, however short.
- The game comes back paused, with the tune, the score, the mugs and the dancer just as they were when
  it last ran. Space carries on with a run-up, and R starts again.
- For a quarter of a second after it comes back, only Q, Ctrl-C and Ctrl-Z do anything. So whatever else
  you typed meanwhile is dropped, unless it's too much to read in that time, which takes thousands of keys.
- A gap of half a second or less counts as time in the tune, and a press in such a gap is judged late.
- A frozen terminal holds the game up only once it refuses the game's output. Until its buffers are
  full, the game can't tell, and the tune plays on.

## Slow connections
The game needs about 100 KB a second (0.8 Mbit/s) at 80 columns by 24 rows, and more in a wider window. This
is what it wrote in dances that hit every beat and shifted plank after each.

| Dance | Average | Busiest second |
|-|-|-|
| Door 1 | 31 KB a second | 48 KB |
| Door 6 | 49 KB a second | 72 KB |
| Door 4, the busiest of the six tunes | 69 KB a second | 94 KB |
| Door 4, at 200 columns by 50 rows | 100 KB a second | 133 KB |

On a connection that can't keep up, the screen falls behind the tune, and nothing warns you. Your keys are
still judged by the tune, so a beat can be missed before you see it reach the mark, and a press for it can
be a stray. The game pauses only if its output is refused for more than half a second, and that gives back
no beat that was already missed. On door 6 at 20 KB a second, the screen was half a second behind by the
first heel, and the pause came only after that.

## What's proved
The *lane* is the strip of scrolling beats, and a *frame* is the update that the game makes every 20 ms of a
dance. A *command* is what a key asks for, such as a strike or a pause.

- **Keys.** While there's room to show the game, a key that has a command gives it once, at the time
  when the key is read. Any other key gives none. A command is at most one strike or shift, and a strike
  counts only during the dance. The game never strikes, shifts or starts a dance without a key. A command
  is dropped only in the quarter of a second after a hold-up.
- **Beats.** A strike claims at most one beat, and a claimed beat is never claimed or graded again.
  Until the tune ends, a strike claims a beat exactly when a free one for that foot is within 150 ms of
  the mark and no faint one for that foot is nearer, even in a run-up. It claims the nearest, or the first
  in the tune if two are equally near. A beat is free until it's claimed or missed, and it's missed once
  the tune is more than 150 ms past it.
- **Hops.** How far a mug hops follows from the door, the foot, the plank struck and the mug's plank,
  and from nothing else. A strike that isn't a tap jolts its own plank and those braced to it, and no
  others, by the amounts and in the directions that are given above.
- **Mugs.** All six are standing when a dance begins. One falls only when its hop takes it past an
  end, and stays down for the rest of that dance. Waiting and shifting move no mug and claim no beat.
- **The score.** A beat earns the points that are given above, and a stray costs 20, or all that's left
  if that's less. The timing score is never negative or more than the claimed beats are worth. The
  score is that times the mugs standing, so for the same timing, fewer mugs never score more.
- **Time.** During the dance, the lane moves by just as much as the clock does, apart from hold-ups. It
  stands still before the dance, in a pause and after the tune. The tune ends exactly when the lane is
  more than 150 ms past its end, even if no mug is left.
- **Run-ups.** Carrying on from a pause takes the lane to two seconds before the furthest point that the
  tune has reached, or to the start, and never further back. It changes no beat, point or mug. Starting a
  door has no run-up. Until a door begins afresh, the furthest point never goes back, and a missed beat
  stays missed.
- **Taps.** The faint beats are just those that were claimed or missed when you last carried on. A strike is
  a tap if one for its foot is within 150 ms of the mark and nearer than any free beat for that foot, or if
  it comes in a run-up and isn't in time for a free beat. No other strike is. A tap isn't a stray, and
  changes no beat, point or mug. A strike that's less than 100 ms from a faint beat of its foot never
  changes any of those, and one that's within 100 ms of a free beat of its foot earns at least 60 points.
- **Hold-ups.** If more than half a second passes between two readings of the clock in a dance, it's
  paused just as it was at the first, even if the tune would have ended. Ctrl-Z in a dance pauses it
  too, at the time when the key is read. After either, no command changes it for a quarter of a second
  by that clock. Before the dance, in a pause or after the tune, a gap or a Ctrl-Z changes nothing.
- **Doors.** At a result, the command for the next door always brings it, on any door and with any
  score. On that door, every step throws the struck plank's mug further. The only other way to change
  the door is to pick an open one in the book. A retry or a pick begins its door afresh.
- **Bests.** When a tune ends, its score becomes that door's best, unless the best is higher. That holds
  whether a frame, a command or Ctrl-Z comes first. Nothing else changes the book, except that a save
  merges in the bests that it reports having found. No best is ever lowered.
- **Open doors.** A door is open exactly when all those before it have a best, and it stays open. The
  door that's out is always open. The game starts at the furthest one in the book that it loaded, or else
  at door 1 with the warning "Scores aren't being saved".
- **The book's keys.** It opens only at a welcome or a result, on the door that's out. The selection
  moves one door at a time, and stops at the ends. Until a door is picked, no command changes the door
  or the dance behind it.
- **Ribbons.** A score's ribbon is the highest whose share it reaches, with no rounding. The score that a
  ribbon needs is the lowest that wins it.
- **Saving.** What a save writes reads back as the higher best on each door, from the file or from this
  game, and has no other score. It refuses a file that doesn't read as a book, and writes nothing over
  it. No save begins during a dance. After a save, the warning is on exactly if it failed.

## Where the proofs stop
- They begin at a decoded key and a reading of the clock. They take on trust that the terminal library
  hands over each key once, and that its clock is right and never goes back. They don't show that a stop,
  a frozen terminal or sleep leaves a gap in that clock, or that the keys that were waiting are read
  straight after it.
- They end at the game's state, and say nothing about what's drawn.
- They take each door's braces and each tune's beats and length as given. That the beats are at least
  200 ms apart is checked when the game is built.
- They take on trust that the library's update of a file is all or nothing, that a refusal writes nothing,
  and that games take turns at it.
- They cover the calls that return. Overflow and indexes are checked at run time.

## What's only tested
- Which key gives which command, quitting, and the exit codes.
- That frames keep the tune moving, and that a window that's too small pauses it and leaves the game
  as it was.
- That each cause of a hold-up pauses the dance and drops the waiting keys, and that time spent suspended
  by Ctrl-Z doesn't count. A stop, a frozen terminal and sleep are simulated. Ctrl-Z is tried on a fake
  terminal, and on the built program under a shell.
- The screen. The door's number, the score and the count of mugs are compared with a plain model of
  the whole game, starting from any of the first 14 doors. The braces, arrows, warnings and puddles are
  checked on the first six. That the dancer and the mugs never hide each other is checked on doors 1,
  6 and 70.
- What's shown of a run-up: "Get ready", the faint beats, the mark that a tap lights, and the bunting.
- That your bests are there at the next start. The proofs say what a save may write, but they would allow
  a game that never saved, or that refused every book with the warning.
- That the save comes straight after the tune, before the next key can quit or start a dance, and that
  Q or Ctrl-C counts a tune that has only just ended.
- The book's file: where it is, that damage is noticed, and that loading and saving report what it held.
  Kills, power cuts, a failing disk, two games at once and the limit on waiting are simulated. The built
  program is run on a book of nearly 100,000 doors, a linked folder and a linked book.
- That a closed terminal or a signal waits for a save, leaves the book as Q would, and then ends the game.
  That's simulated, with a slow disk, another game and a damaged book.
- What's shown of the book: its list and total, "New best!", which ribbon is next, and the warning.
- Which braces and tune each door has, where the mugs start, and that a tune's beats are in order.
- Fairness, on the first six doors. A robot dances each without a miss or a spill, shifting at most one
  plank between beats. Hitting every beat from one plank always spills at least two mugs, and on the
  first two doors a plain sweep keeps at least five. Fast mashing of both keys earns less than a tenth
  of the timing score. Steady drumming on one plank, in four patterns and at six paces from 130 to
  300 ms, earns less than a third of a perfect score. Slower drumming can earn more: 51% on the first
  door, and 44% on the second.
