import ./app { App }
import ./test_helpers/screens { listed }
import ./test_helpers/session { Game, danced, sweep }

test "a new book lists door 1 alone, with a dash and a total of 0" {
  var game = Game()
  game.play(each("b", "B"))
  expect listed(game.screen()) == ["▶ 1 The Dairy Door Gleaner's Walk -", "Total 0"]
}

test "each open door has its number, name, tune, best and ribbon" {
  var game = Game()
  game.app = App.new(Book { bests: [28_140, 1200, 0] })
  game.play("bk")
  expect listed(game.screen()) == [
    "1 The Dairy Door Gleaner's Walk 28,140 yellow ribbon",
    "2 The Stable Door Cider Press Waltz 1,200",
    "▶ 3 The Granary Door Mice in the Barley 0",
    "4 The Hayloft Door The Last Sheaf Jig -",
    "Total 29,340",
  ]
}

test "a door's ribbon is that of its best score, and not of its latest" {
  var game = danced(67, 0, sweep)
  game.play("r ", 1m)
  game.play("b")
  expect listed(game.screen())[0] == "▶ 1 The Dairy Door Gleaner's Walk 40,200 blue ribbon"
}

test "a long list scrolls, with the selection and the total always in sight" {
  doors = each(14, 15, 31)
  var game = Game(door: doors)
  game.play("b")
  (up, down) = each(("k", "j"), ("\x1b[A", "\x1b[B"))
  var selected = doors
  for (key, step) in [(down, 1)] + List.filled(40, (up, -1)) + List.filled(40, (down, 1)) {
    game.play(key)
    selected = (selected + step).clamp(1, doors)
    screen = game.screen()
    rows = listed(screen)
    expect rows.size == 15 and rows.last() == "Total 0"
    expect rows.count(row => row.starts_with("▶ {selected} ")) == 1 and screen.count("▶") == 1
    numbers = rows[..14].filter_map(row => row.trim_prefix("▶ ").cut(' ').0.to_int())
    expect numbers == List.filled_by(14, i => numbers[0] + i)
    expect screen.contains("▲ more") == (numbers[0] > 1)
    expect screen.contains("▼ more") == (numbers[13] < doors)
  }
}
