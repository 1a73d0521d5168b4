import sim
import system { FakeDisk, FakeEnv }
import tasks
import ./test_helpers/machine { saved_at }

fn with_state_home() -> FakeEnv {
  FakeEnv { vars: Map.of_pairs([("XDG_STATE_HOME", "/state"), ("HOME", "/home/ann")]) }
}

with Env = with_state_home(), Fs, Disk, FileInfo, FileControl = FakeDisk.new()

test "with no book, loading gives an empty one and writes nothing" {
  expect load() == Book {} and Fs.files.is_empty() and not Fs.is_folder("/state")
}

test "the book is the only file, under XDG_STATE_HOME or else under HOME" {
  (state_home, path) =
    each(("/state", saved_at), ("", "/home/ann/.local/state/dancing-on-the-door/harvest-book.json"))

  Env.vars["XDG_STATE_HOME"] = state_home
  _ = save(Book { bests: [1200, 0] })
  expect Fs.files.keys() == [path] and load().bests == [1200, 0]
}

test "with neither variable, there's nowhere to keep it" {
  Env.vars.clear()
  expect load() fails BookError.no_home
  expect save(Book { bests: [600] }) fails BookError.no_home
}

const first_format = `{"bests":[1200,0],"crc32":2148129952}`

test "a book in the first format still opens" {
  Fs.write_file(saved_at, first_format)
  expect load().bests == [1200, 0]
}

test "a save keeps the higher best on each door, and returns what was there" {
  _ = save(Book { bests: [1200, 600] })
  expect save(Book { bests: [1800] }).bests == [1200, 600]
  expect load().bests == [1800, 600]
}

fn expect_left_alone(damaged: [u8]) {
  Fs.write_file(saved_at, damaged)
  expect load() fails BookError.damaged
  expect save(Book { bests: [600] }) fails BookError.damaged
  expect io.read(saved_at) == damaged
}

test "a damaged book, or one from a newer version, is never overwritten" {
  expect_left_alone(each("hello", `{}`, first_format.replace("]", `],"new":1`)))
}

test "nor is one that's cut short, or that has any one byte changed" {
  at = each(0..first_format.size)
  expect_left_alone(first_format.bytes[..at])
  var changed = copy first_format.bytes
  changed[at] ^= 1
  expect_left_alone(changed)
}

test "an unreadable book is never overwritten" {
  Fs.write_file(saved_at, first_format)
  Fs.denied = [saved_at]
  expect load() fails io.Error { reason: :denied, .. }
  expect save(Book { bests: [1800] }) fails io.Error { reason: :denied, .. }
  Fs.denied = []
  expect load().bests == [1200, 0]
}

test "games that save at the same time keep each other's bests" {
  books = [Book { bests: [1200, 600] }, Book { bests: [1800] }, Book { bests: [0, 0, 300] }]
  sim.set_max_delay(10ms)
  simulate(only: [], () => { _ = tasks.map_index(books.size, i => save(books[i])) })
  expect load().bests == [1800, 600, 300]
}
