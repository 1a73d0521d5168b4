// Builds the dances and the games that tests start from.
import ../app { App }
import ../book { Book }
import ../dance { Dance }
import ../door { Plank }
import ../level { Level }

// This door's dance, before its first beat.
pub fn dance_on(door: Int) -> Dance {
  level = Level { number: door }
  Dance.new(level.door(), level.tune())
}

pub fn move_to(edit dance: Dance, plank: Plank) {
  while dance.plank != plank {
    dance.shift(if plank < dance.plank { :up } else { :down })
  }
}

// Every earlier door has been finished with a score of 0.
pub fn app_on(door: Int) -> App { App.new(Book { bests: List.filled(door - 1, 0) }) }
