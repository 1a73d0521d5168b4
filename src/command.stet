// What the player can ask for. view.stet says which key stands for each.
import ./dance { Direction }
import ./door { Foot }

pub type Command =
  | shift(Direction)  // moves the dancer, or the selection if the book is open
  | press(Foot)
  | start_or_pause
  | retry
  | bring_door  // brings out the next door, or the selected one if the book is open
  | open_or_close_book
