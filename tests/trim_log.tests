import replay_store { replay }
import ./counter { Counter, add, counts, parts, send }
import ./till { Action, Till, TillStore, reduce, selectors }

test "trimming moves the oldest actions into the checkpoint" {
  var store = TillStore.new(Till {}, selectors())
  for price in [1, 2, 3, 4, 5] { _ = store.dispatch(:ring_up(u8(price)), reduce) }

  store.trim_log(each(5, 6, 1 << 56), reduce)
  expect store.checkpoint().prices == [] and store.log().size == 5

  store.trim_log(4, reduce)
  expect store.checkpoint().prices == [1] and store.log().size == 4

  store.trim_log(2, reduce)
  expect store.checkpoint().prices == [1, 2, 3] and store.log() == [:ring_up(4), :ring_up(5)]

  store.trim_log(0, reduce)
  expect store.checkpoint().prices == [1, 2, 3, 4, 5] and store.log() == []
  expect store.state().prices == [1, 2, 3, 4, 5]
}

test "a log that's trimmed after every dispatch still replays" (actions: List<Action>) {
  keep = each(0..4)
  var store = TillStore.new(Till {}, selectors())
  for done, action in actions {
    _ = store.dispatch(action, reduce)
    store.trim_log(keep, reduce)
    expect store.log() == actions[..=done].last_items(keep)
    expect replay(store.checkpoint(), store.log(), reduce) == store.state()
  }
}

test "a trim limits undo, and leaves what can be redone" {
  var store = Counter.new(0, parts())
  send(edit store, [1, 2, 4, 8])
  expect store.undo(add) == []
  store.trim_log(1, add)
  expect store.checkpoint() == 3 and store.log() == [4] and counts(store) == (1, 1)
  expect store.undo(add) == [] and store.undo(add) is none and store.state() == 3

  for _ in 0..2 { expect store.redo(add) == [] }
  expect store.checkpoint() == 3 and store.log() == [4, 8] and store.state() == 15
}

test "a step that has lost an action to the checkpoint can't be undone" {
  var store = Counter.new(0, parts())
  send(edit store, [1])
  store.open_group()
  send(edit store, [2, 4, 8])
  store.close_group()
  send(edit store, [16])

  store.trim_log(4, add)
  expect counts(store) == (2, 0)
  store.trim_log(3, add)
  expect store.checkpoint() == 3 and store.log() == [4, 8, 16] and counts(store) == (1, 0)
  expect store.undo(add) == [] and store.state() == 15
  expect store.undo(add) is none

  store.trim_log(0, add)
  expect store.checkpoint() == 15
  expect store.redo(add) == [] and store.state() == 31 and store.log() == [16]
  expect store.undo(add) == [] and store.state() == 15
}

test "nor can an open group that has lost an action, with whatever it gains later" {
  var store = Counter.new(0, parts())
  store.open_group()
  send(edit store, [1, 2])
  store.trim_log(0, add)
  send(edit store, [4])
  store.close_group()
  expect store.state() == 7 and store.log() == [4] and counts(store) == (0, 0)

  send(edit store, [8])
  expect store.undo(add) == [] and store.state() == 7
}

test "a group that's trimmed before its first action has lost nothing" {
  var store = Counter.new(0, parts())
  send(edit store, [1])
  store.open_group()
  store.trim_log(0, add)
  expect counts(store) == (0, 0)
  send(edit store, [2, 4])
  expect store.undo(add) == [] and store.state() == 1
}
