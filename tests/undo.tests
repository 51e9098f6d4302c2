import replay_store { Notification, Step, Store, are_equal, memoised, plain }
import ./counter { Counter, add, change, counts, part_of, parts, send }

test "undo and redo move a step at a time, until a dispatch discards what could be redone" {
  var store = Counter.new(0, parts())
  mine = store.subscribe(:number)
  send(edit store, [1, 2, 4])
  expect store.undo(add) == [change(mine, 7, 3)] and store.log() == [1, 2]
  expect store.undo(add) == [change(mine, 3, 1)] and counts(store) == (1, 2)
  expect store.redo(add) == [change(mine, 1, 3)] and store.log() == [1, 2]

  send(edit store, [10])
  expect store.state() == 13 and store.log() == [1, 2, 10] and counts(store) == (3, 0)
  expect store.redo(add) is none
}

fn as_is(number: Int) -> Int { number }
fn is_close(heard: Int, current: Int) -> Bool { (heard - current).abs() < 5 }

test "undo and redo notify by the user's equality, and leave no stale answer" {
  var store = Counter.new(0, memoised(part_of, as_is, is_close))
  mine = store.subscribe(:number)
  expect store.dispatch(3, add).notifications == []
  expect store.dispatch(4, add).notifications == [change(mine, 0, 7)]
  expect store.undo(add) == [] and store.select(:number) == 3
  expect store.undo(add) == [change(mine, 7, 0)]

  expect store.unsubscribe(mine)
  for _ in 0..2 { expect store.redo(add) == [] }
  expect store.select(:number) == 7
}

unique type Voucher { cents: Int }

fn redeem(take total: Int, voucher: Voucher) -> Step<Int, Int> { add(total, voucher.cents) }

test "an action that can't be copied can be undone, redone and checked" {
  var store = Store<Int, Voucher, counter.Part, Int, Int>.new(0, plain(part_of, are_equal))
  _ = store.dispatch(Voucher { cents: 5 }, redeem)
  expect store.undo(redeem) == [] and store.state() == 0
  expect store.redo(redeem) == [] and store.state() == 5 and store.log()[0].cents == 5

  for cents in [0, 2] {
    _ = store.dispatch_checked(Voucher { cents }, are_equal, redeem)
  }

  expect store.log().map(voucher => voucher.cents) == [5, 2]
}

test "a copy of a store has its own log, redos and subscribers" {
  var store = Counter.new(0, parts())
  mine = store.subscribe(:number)
  send(edit store, [1, 2, 4])
  expect store.undo(add) == [change(mine, 7, 3)]

  var other = copy store
  expect other.dispatch(10, add).notifications == [change(mine, 3, 13)]
  expect other.log() == [1, 2, 10] and counts(other) == (3, 0)
  expect store.redo(add) == [change(mine, 3, 7)] and store.log() == [1, 2, 4]
}

type Widths = Map<Int, Int>

fn draw(take widths: Widths, shape: (Int, Int)) -> Step<Widths, ()> {
  widths[shape.0] = shape.1
  Step { state: widths }
}

fn width_of(widths: Widths, id: Int) -> Int? { widths.get(id) }

test "a subscriber's selector is asked about states from before it subscribed" {
  var store = Store<Widths, (Int, Int), Int, Int?, Int?>.new(Map(), plain(width_of, are_equal))
  _ = store.dispatch((7, 40), draw)
  subscription = store.subscribe(7)
  expect store.undo(draw) == [Notification { subscription, selector: 7, previous: 40, value: none }]
  expect store.redo(draw) == [Notification { subscription, selector: 7, previous: none, value: 40 }]
}
