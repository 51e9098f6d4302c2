import replay_store { Step, Store, are_equal, plain, replay, scope }
import ./counter { Counter, add, change, counts, part_of, parts, send }
import ./gauge { Gauge, whole }

// Makes a checked dispatch of each action, and expects its own effect and no other.
fn check(edit store: Counter, actions: [Int]) {
  for action in actions {
    expect store.dispatch_checked(action, are_equal, add).effects == [action]
  }
}

test "a checked action that changes nothing gives its effect, and makes no step" {
  var store = Counter.new(0, parts())
  mine = store.subscribe(:number)
  send(edit store, [1, 2])
  outcome = store.dispatch_checked(0, are_equal, add)
  expect outcome.effects == [0] and outcome.notifications == []
  expect store.log() == [1, 2] and counts(store) == (2, 0)
  expect store.undo(add) == [change(mine, 3, 1)]
}

test "it leaves all that could be redone" {
  var store = Counter.new(0, parts())
  send(edit store, [1, 2, 4])
  for _ in 0..2 { expect store.undo(add) == [] }
  check(edit store, [0, 0, 0])
  expect store.state() == 1 and store.log() == [1] and counts(store) == (1, 2)

  for _ in 0..2 { expect store.redo(add) == [] }
  expect store.state() == 7 and store.log() == [1, 2, 4]
}

test "it takes no room in a trimmed log" {
  var store = Counter.new(0, parts())
  send(edit store, [1, 2])
  for _ in 0..1000 {
    check(edit store, [0])
    store.trim_log(2, add)
  }

  expect store.checkpoint() == 0 and store.log() == [1, 2] and counts(store) == (2, 0)
}

test "a checked action that changes the state is logged, as is any ordinary one" {
  var store = Counter.new(0, parts())
  mine = store.subscribe(:number)
  send(edit store, [1, 2])
  expect store.undo(add) == [change(mine, 3, 1)]
  outcome = store.dispatch_checked(10, are_equal, add)
  expect outcome.effects == [10] and outcome.notifications == [change(mine, 1, 11)]
  expect store.log() == [1, 10] and counts(store) == (2, 0)

  expect store.undo(add) == [change(mine, 11, 1)]
  send(edit store, [0])
  expect store.log() == [1, 0] and counts(store) == (2, 0)
}

test "each action in a group is judged alone, and one that changes nothing leaves it open" {
  var store = Counter.new(0, parts())
  send(edit store, [1, 2])
  expect store.undo(add) == []
  store.open_group()
  check(edit store, [0])
  expect counts(store) == (1, 1)
  check(edit store, [5, 0, -5])
  store.close_group()
  expect store.state() == 1 and store.log() == [1, 5, -5] and counts(store) == (2, 0)
  expect store.undo(add) == [] and store.log() == [1]
}

test "a group whose checked actions all change nothing makes no step" {
  var store = Counter.new(0, parts())
  send(edit store, [1, 2])
  expect store.undo(add) == []
  store.open_group()
  check(edit store, [0, 0])
  store.close_group()
  expect store.log() == [1] and counts(store) == (1, 1)
}

fn take_three(_number: Int, take action: Int) -> Int? {
  if action < 0 { none } else { action - 3 }
}

test "an action is judged and logged as middleware rewrote it, and a dropped one leaves no trace" {
  var store = Counter.new(0, parts())
  send(edit store, [1])
  expect store.undo(add) == []
  expect store.dispatch_checked_through(-1, take_three, are_equal, add) is none
  expect store.dispatch_checked_through(3, take_three, are_equal, add)?.effects == [0]
  expect store.log() == [] and counts(store) == (0, 1)

  expect store.dispatch_checked_through(10, take_three, are_equal, add)?.effects == [7]
  expect store.state() == 7 and store.log() == [7] and counts(store) == (1, 0)
}

fn is_close(before: Int, after: Int) -> Bool { (before - after).abs() < 5 }

test "a change that the equality overlooks isn't kept, so the log replays and redo is exact" {
  var store = Counter.new(0, parts())
  mine = store.subscribe(:number)
  send(edit store, [10, 20])
  expect store.undo(add) == [change(mine, 30, 10)]
  for _ in 0..3 {
    outcome = store.dispatch_checked(3, is_close, add)
    expect outcome.effects == [3] and outcome.notifications == []
  }

  expect store.state() == 10 and store.select(:number) == 10
  expect replay(store.checkpoint(), store.log(), add) == store.state()
  expect store.redo(add) == [change(mine, 10, 30)]
}

test "the equality is given the state before, and then the state after" {
  var store = Counter.new(0, parts())
  for action in [5, -2] {
    _ = store.dispatch_checked(action, (before, after) => after <= before, add)
  }

  expect store.state() == 5 and store.log() == [5]
}

fn scale(take number: F64, factor: F64) -> Step<F64, ()> { Step { state: number * factor } }

test "even == can overlook a change, such as the sign of a zero" {
  var store = Gauge.new(0.0, plain(whole, are_equal))
  _ = store.dispatch_checked(-1.0, are_equal, scale)
  expect store.log() == [] and store.state().bits() == 0
}

data Tally { number: Int, ratio: F64 }

fn add_to_tally(take tally: Tally, more: Int) -> Step<Tally, Int> {
  effects = scope(edit tally.number, more, add, effect => effect)
  Step { state: tally, effects }
}

fn number_of(tally: Tally, _selector: ()) -> Int { tally.number }

test "with a NaN in the state, == takes every action for a change" {
  start = Tally { number: 0, ratio: 0.0 / 0.0 }
  var store = Store<Tally, Int, (), Int, Int>.new(start, plain(number_of, are_equal))
  for more in [1, 2] { _ = store.dispatch(more, add_to_tally) }
  expect store.undo(add_to_tally) == [] and store.undo_count() == 1 and store.redo_count() == 1

  expect store.dispatch_checked(0, are_equal, add_to_tally).effects == [0]
  expect store.log() == [1, 0] and store.undo_count() == 2 and store.redo_count() == 0
}

fn never_same(_a: Int, _b: Int) -> Bool { false }

test "the equality for values decides who's notified, even if the action isn't logged" {
  var store = Counter.new(0, plain(part_of, never_same))
  mine = store.subscribe(:number)
  expect store.dispatch_checked(0, are_equal, add).notifications == [change(mine, 0, 0)]
  expect store.log() == []
}
