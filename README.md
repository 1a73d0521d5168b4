# Dancing on the Door

This is a rhythm game for the terminal. You clog out a tune on an old barn door, which has a full mug on
each of its six planks. Every step makes the mugs hop, so you have to hit the beats and also choose where
your feet land. Your score is your timing times the mugs still standing, and then there's a looser door
to try.

## Dance a first door
You need Stet, and a terminal of at least 80 columns and 24 rows. The game has no sound.

    stet build
    tmp/main

Press Space to start. After three seconds the first `[D]` reaches the mark, so press D just then. If you
hit it squarely and sit out the rest of the tune, which takes about 45 seconds more, the result is:

                          Not a drop spilled!
                       timing 100 × 6 mugs = 600
            1 perfect, 0 good, 0 ragged, 66 missed, 0 stray
                    New best!   yellow needs 28,140
            Door 2 is looser. Will you try The Stable Door?

Now press R and Space, and try for every beat. Shift one plank after each, down the door and back up, to
keep the mugs aboard.

| Key | What it does |
|-|-|
| D, F | Step with the heel or the toe |
| ↑ ↓, or K J | Shift to the next plank, or choose a door in the book |
| Space | Start, pause or carry on |
| Enter | After the tune, bring out a looser door. In the book, bring out the chosen one |
| R | After the tune, or while paused, start this door again |
| B | Before or after the tune, open or close the harvest book |
| Q | Quit |

## How to play
- A step drives the mug on your plank toward its end of the door, and a heel drives it twice as far as a toe.
- A *rocker* (`o─o`) draws the mug at its other end back by half as much, and a *batten* (`#─#`) drives that
  mug out by half as much. A mug can fall off either end of the door.
- Arrows show where your next step would send each mug, and `!` means that a heel would spill it.
- A beat is *free* until you claim it or miss it. It earns 100 points if you're within 50 ms, 60 within 100 ms
  and 30 within 150 ms. A missed beat costs nothing.
- A step that claims no beat is a *stray*. It costs 20 points, and still jolts the door.

### Run-ups and taps
When you carry on from a pause, the lane of beats goes back two seconds, and says "Get ready" until it has
caught up. That's a *run-up*. The beats that you had already claimed or missed come by again, drawn faintly,
and you can *tap* along to find the pace. A tap earns nothing, costs nothing and doesn't jolt the door.

A press is a tap if a faint beat of its foot is within 150 ms of the mark and nearer than any free one, even
just after the run-up. So is a press in a run-up with no free beat of its foot within 150 ms. In a quick run
of beats, a very early or very late press for a free beat can therefore count as a tap, but one within 100 ms
never does.

### The harvest book
The book has your best score on each door. A dance counts the moment its tune ends, and one that you quit or
start again leaves no trace. Finishing a door opens the next, even with a score of 0, and the game starts at
the furthest open door. A perfect score is 100 for each beat, times six mugs. A best of 70% of that wins a
yellow ribbon, 85% a red and 95% a blue.

The book is `$XDG_STATE_HOME/dancing-on-the-door/harvest-book.json`. If that variable is unset or empty,
`~/.local/state` takes its place. To start afresh, quit the game and remove the book.

If the book is damaged, or can't be read or saved, you can still play, and the screen says "Scores aren't
being saved". Editing a score by hand damages the book, and nothing is then saved until you remove it or put
a good one back.

## Limits
**Hold-ups.** If the game doesn't get to run for more than half a second of a dance, as when the machine
sleeps, it comes back paused just as it was. Ctrl-Z does the same, however short it is. For the next quarter
of a second only Q, Ctrl-C and Ctrl-Z work, so that what you typed meanwhile is dropped, unless it runs to
thousands of keys. A shorter gap counts as time in the tune, and a press in it is judged late. The game can't
tell that a terminal has frozen until its buffers are full, and the tune plays on until then.

**Slow connections.** The game needs about 100 KB a second (0.8 Mbit/s) at 80 columns by 24 rows, and about a
third more at 200 by 50. On a slower connection the screen falls behind the tune, and nothing warns you, so
you can miss a beat before you see it reach the mark. The game pauses only once its output has been refused
for over half a second, and that gives no beat back.

**Linked books.** If the book is a symbolic link to a file outside its folder, the game leaves that file alone,
and starts at door 1 with "Scores aren't being saved". To keep the book elsewhere, link the whole
`dancing-on-the-door` folder, which works.

## What's proved
`stet prove` shows that these hold for every input.

- **Keys.** While there's room to show the game, each of its commands, such as a step or a pause, is given
  once for its key, at the time when that's read. Nothing steps, shifts or starts a dance without a key.
- **Beats.** A step claims the nearest free beat of its foot within 150 ms, if there is one, and no other. A
  claimed beat keeps its grade, and a missed one stays missed.
- **Mugs.** A step makes the mugs hop as described above, whatever its timing. Nothing else in a dance moves
  them. A mug falls only by hopping past an end, and then stays down.
- **The score.** Beats and strays count as described above, and the timing score is never negative. For the
  same timing, fewer mugs never score more.
- **Time.** The lane keeps to the clock in a dance, and otherwise stands still. A gap of over half a second
  between the clock's readings, or Ctrl-Z, pauses the dance as it was, and commands are then dropped for a
  quarter of a second.
- **Run-ups.** The lane is never more than two seconds behind the furthest point that it has reached. A press
  is a tap just when the rule above says so. Neither carrying on nor a tap changes a beat, a point or a mug.
- **Doors.** Only time ends a tune, and then you can always bring out a looser door. A door is open exactly
  when all those before it have a best, and only an open one can be picked.
- **Bests.** A finished dance becomes its door's best unless that's higher, and no best is ever lowered. A
  score's ribbon is the highest whose share it reaches.
- **Saving.** What a save writes has the higher best on each door, from the file or from this game. It refuses
  a file that doesn't read as a book, and it never begins during a dance.

The proofs begin at a decoded key and a reading of the clock, and end at the game's state. They trust the
libraries to hand over each key once, to keep a clock that never goes back, and to replace a file all at once
and one game at a time. They cover the calls that return, so overflow and indexes are checked as the game
runs. That a tune's beats are in order, and at least 200 ms apart, is checked when the game is built.

## What's only tested
`stet test --scripts` tries these on examples and on generated input.

- Each key gives the right command, and the game quits with the right exit code.
- The screen shows what's true of the game. Its score, count of mugs and book are compared with a plain model
  of the rules, starting from any of the first 14 doors.
- Frames keep the tune moving, and a window that's too small pauses it.
- A stop, Ctrl-Z, a frozen terminal and sleep are each noticed as a hold-up, and the waiting keys are dropped.
  These are simulated, and Ctrl-Z is tried on the built program too.
- Your bests are saved straight after the tune, and are there at the next start. The proofs alone would allow
  a game that never saved, or that refused every book.
- The book survives kills, power cuts, a failing disk and two games at once, and damage to it is noticed. A
  closed terminal or a signal waits for a save. These are simulated, and the built program is tried on links
  and on a book of nearly 100,000 doors.
- Each door has the right braces and tune, and its mugs start in the right place.
- The first six doors are fair. A robot dances each without a miss or a spill, hitting every beat from one
  plank spills at least two mugs, and mashing the keys earns under a tenth of the timing score. Steady drumming
  that happens to fit the tune can earn more, such as 51% of a perfect score on the first door.
