// The doors in the order that they're offered, each with its tune.
import ./door { Brace, Door, Plank, Step }
import ./tune { Tune, tunes }

data Bracing { name: Text, braces: List<Brace> }

fn rocker(upper: Plank, lower: Plank) -> Brace { Brace { upper, lower, kind: :rocker } }
fn batten(upper: Plank, lower: Plank) -> Brace { Brace { upper, lower, kind: :batten } }

const bracings: List<Bracing> = [
  Bracing {
    name: "The Dairy Door",
    braces: [rocker(0, 1), rocker(1, 2), rocker(2, 3), rocker(3, 4), rocker(4, 5)],
  },
  Bracing {
    name: "The Stable Door",
    braces: [rocker(0, 1), rocker(1, 2), rocker(2, 3), rocker(3, 4), rocker(4, 5), batten(1, 4)],
  },
  Bracing {
    name: "The Granary Door",
    braces: [
      rocker(0, 3),
      rocker(0, 1),
      rocker(1, 2),
      rocker(2, 4),
      rocker(3, 4),
      rocker(3, 5),
      batten(4, 5),
    ],
  },
  Bracing {
    name: "The Hayloft Door",
    braces: [
      batten(0, 1),
      rocker(0, 2),
      rocker(1, 2),
      rocker(2, 3),
      batten(2, 5),
      rocker(3, 4),
      rocker(3, 5),
      rocker(4, 5),
    ],
  },
  Bracing {
    name: "The Cowshed Door",
    braces: [
      batten(0, 3),
      rocker(0, 1),
      rocker(1, 2),
      rocker(1, 3),
      rocker(1, 4),
      rocker(2, 3),
      rocker(3, 5),
      batten(4, 5),
    ],
  },
  Bracing {
    name: "The Great Barn Door",
    braces: [
      rocker(0, 1),
      batten(0, 2),
      rocker(1, 2),
      batten(2, 3),
      rocker(2, 5),
      rocker(3, 4),
      rocker(3, 5),
      rocker(4, 5),
    ],
  },
]

// The first door is number 1. There's no last one.
pub type DoorNumber = Int where it >= 1

pub data Level { number: DoorNumber }

// The last door keeps coming back, and is looser each time.
fn Level.bracing(self) -> Bracing { bracings[min(@number, bracings.size) - 1] }

pub fn Level.name(self) -> Text { @bracing().name }

pub fn Level.door(self) -> Door { Door { looseness: @number + 3, braces: @bracing().braces } }

pub fn Level.tune(self) -> Tune { tunes[(@number - 1) % tunes.size] }

pub fn Level.next(self) -> Level { Level { number: @number + 1 } }

// On the next door, any step throws the struck plank's mug further.
pub proof fn the_next_door_is_looser(level: Level, step: Step) {
  claim level.next().door().hop(step, step.plank) > level.door().hop(step, step.plank)
}
