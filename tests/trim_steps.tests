import ./counter { Counter, add, counts, parts, send }

test "trimming by steps keeps a long drag whole, and the newest steps before it" {
  var store = Counter.new(0, parts())
  send(edit store, List.filled(50, 1))
  store.open_group()
  for _ in 0..1001 {
    send(edit store, [1])
    store.trim_steps(20, add)
  }

  store.close_group()
  expect store.state() == 1051 and store.checkpoint() == 31 and store.log().size == 1020
  expect counts(store) == (20, 0)
  expect store.undo(add) == [] and store.state() == 50
}

test "it removes the rest of a step that was cut, and leaves what can be redone" {
  var store = Counter.new(0, parts())
  send(edit store, [1])
  store.open_group()
  send(edit store, [2, 4, 8])
  store.close_group()
  send(edit store, [16, 32])
  expect store.undo(add) == []

  store.trim_steps(3, add)
  expect store.log() == [1, 2, 4, 8, 16]
  store.trim_log(3, add)
  expect store.log() == [4, 8, 16] and counts(store) == (1, 1)
  store.trim_steps(5, add)
  expect store.checkpoint() == 15 and store.log() == [16] and counts(store) == (1, 1)
  store.trim_steps(0, add)
  expect store.checkpoint() == 31 and store.log() == [] and counts(store) == (0, 1)
  expect store.redo(add) == [] and store.state() == 63
}

test "it counts only the steps that can be undone, including those that have been redone" {
  var store = Counter.new(0, parts())
  send(edit store, [1, 2])
  store.open_group()
  send(edit store, [4, 8])
  store.close_group()
  send(edit store, [16])
  for _ in 0..2 { expect store.undo(add) == [] }
  store.trim_steps(1, add)
  expect store.checkpoint() == 1 and store.log() == [2] and counts(store) == (1, 2)

  for _ in 0..2 { expect store.redo(add) == [] }
  expect store.state() == 31 and counts(store) == (3, 0)
  store.trim_steps(2, add)
  expect store.checkpoint() == 3 and store.log() == [4, 8, 16]
  for state in [15, 3] { expect store.undo(add) == [] and store.state() == state }
  expect store.undo(add) is none
}

test "an open group counts as a step once it has an action, and stays open" {
  var store = Counter.new(0, parts())
  send(edit store, [1, 2])
  store.open_group()
  store.trim_steps(1, add)
  expect store.log() == [2]
  send(edit store, [4])
  store.trim_steps(1, add)
  expect store.log() == [4]
  send(edit store, [8])
  expect counts(store) == (1, 0)
  expect store.undo(add) == [] and store.state() == 3
}

test "an open group that's trimmed away can't be undone, with whatever it gains later" {
  var store = Counter.new(0, parts())
  store.open_group()
  send(edit store, [1, 2])
  store.trim_steps(0, add)
  expect store.undo(add) is none
  send(edit store, [4])
  store.close_group()
  expect store.state() == 7 and store.log() == [4] and counts(store) == (0, 0)

  send(edit store, [8])
  store.trim_steps(5, add)
  expect store.checkpoint() == 7 and store.log() == [8]
  expect store.undo(add) == [] and store.state() == 7
}
