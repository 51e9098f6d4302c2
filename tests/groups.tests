import ./counter { Counter, add, change, counts, parts, send }

test "nested groups are one step, which notifies only those whose part ends up different" {
  var store = Counter.new(0, parts())
  a = store.subscribe(:number)
  _ = store.subscribe(:parity)
  send(edit store, [10])
  store.open_group()
  expect store.dispatch(1, add).notifications.size == 2
  store.open_group()
  send(edit store, [2])
  store.close_group()
  send(edit store, [5])
  store.close_group()
  expect store.state() == 18 and counts(store) == (2, 0)

  expect store.undo(add) == [change(a, 18, 10)] and store.log() == [10]
  expect store.redo(add) == [change(a, 10, 18)] and store.log() == [10, 1, 2, 5]
  expect store.undo(add) == [change(a, 18, 10)] and store.state() == 10
}

test "undo closes an open group, and tells no step from one that notifies nobody" {
  var store = Counter.new(0, parts())
  _ = store.subscribe(:number)
  expect store.undo(add) is none
  store.close_group()
  store.open_group()
  send(edit store, [5, -5])
  expect counts(store) == (1, 0)
  expect store.undo(add) == [] and store.log() == []

  send(edit store, [1, 2])
  expect counts(store) == (2, 0)
}

test "a redo that finds no step doesn't break up a drag" {
  var store = Counter.new(0, parts())
  store.open_group()
  send(edit store, List.filled(10, 1))
  expect store.redo(add) is none
  send(edit store, List.filled(490, 1))
  store.close_group()
  expect counts(store) == (1, 0)
  expect store.undo(add) == [] and store.state() == 0
}

test "an undo that finds no step leaves every group open, and one that finds a step doesn't" {
  var store = Counter.new(0, parts())
  for _ in 0..2 { store.open_group() }
  expect store.undo(add) is none
  for action in [1, 2] {
    send(edit store, [action])
    store.close_group()
  }

  expect counts(store) == (1, 0)
  store.open_group()
  expect store.undo(add) == [] and store.state() == 0
  send(edit store, [4, 8])
  expect counts(store) == (2, 0)
}

test "undo and redo close every group if they find a step" {
  var store = Counter.new(0, parts())
  send(edit store, [1, 2])
  expect store.undo(add) == []
  for _ in 0..2 { store.open_group() }
  expect (if each(true, false) { store.undo(add) } else { store.redo(add) }) == []
  steps = store.undo_count()
  send(edit store, [4, 8])
  expect counts(store) == (steps + 2, 0)
}

test "a late close of a group that undo has closed ends the next one" {
  var store = Counter.new(0, parts())
  store.open_group()
  send(edit store, [1])
  expect store.undo(add) == []
  store.open_group()
  send(edit store, [2, 4])
  store.close_group()
  send(edit store, [8, 16])
  store.close_group()
  expect store.state() == 30 and counts(store) == (3, 0)
  for state in [14, 6, 0] { expect store.undo(add) == [] and store.state() == state }
}

test "someone who subscribes in the middle of a group hears once when it's undone" {
  var store = Counter.new(0, parts())
  store.open_group()
  send(edit store, [1, 2])
  mine = store.subscribe(:number)
  expect store.dispatch(4, add).notifications == [change(mine, 3, 7)]
  store.close_group()
  expect store.undo(add) == [change(mine, 7, 0)]
}

fn double(_number: Int, take action: Int) -> Int? {
  if action == 0 { none } else { 2 * action }
}

test "only an action that reaches the reducer discards what could be redone" {
  var store = Counter.new(0, parts())
  expect store.dispatch_through(3, double, add)?.effects == [6]
  expect store.undo(add) == []

  expect store.dispatch_through(0, double, add) is none
  store.open_group()
  store.close_group()
  expect store.replace_selectors(parts()) == []
  store.trim_log(0, add)
  expect counts(store) == (0, 1)
  expect store.redo(add) == [] and store.state() == 6 and store.log() == [6]

  expect store.undo(add) == []
  send(edit store, [0])
  expect counts(store) == (1, 0)
}
