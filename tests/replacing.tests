import replay_store { Notification, Store, are_equal, memoised, memoised_by, plain }
import ./gauge { Gauge, as_is, is_within, set, whole }
import ./till { Till, TillStore, reduce, selectors }

test "a stricter equality reports a change that the old one let by, once" {
  var store = Gauge.new(19.25, plain(whole, is_within(_, _, 0.5)))
  subscription = store.subscribe(())
  expect store.dispatch(19.0, set).notifications == []

  stricter = plain(whole, is_within(_, _, 0.125))
  expect store.replace_selectors(stricter)
    == [Notification { subscription, selector: (), previous: 19.25, value: 19.0 }]
  expect store.replace_selectors(stricter) == []
  expect store.log() == [19.0]
}

type Multiple = times(Int)

fn scaled(state: Int, multiple: Multiple, scale: Int) -> Int {
  :times(k) = multiple
  state * k * scale
}

test "a replacement notifies just those whose value differs, in the order that they subscribed" {
  var store = Store<Int, (), Multiple, Int, Int>.new(10, plain(scaled(_, _, 1), are_equal))
  subscriptions = [1, 0, 2, 3].map(k => store.subscribe(:times(k)))
  expect store.unsubscribe(subscriptions[0])
  expect store.replace_selectors(plain(scaled(_, _, 2), are_equal)) == [
    Notification { subscription: subscriptions[2], selector: :times(2), previous: 20, value: 40 },
    Notification { subscription: subscriptions[3], selector: :times(3), previous: 30, value: 60 },
  ]
}

fn count_of(count: Int, _selector: ()) -> Int { count }
fn plus(input: Int, extra: F64) -> F64 { F64(input) + extra }

test "a replacement forgets every answer even if it's the same functions, and the count goes on" {
  same = memoised(count_of, plus(_, each(1.0, 0.0 / 0.0)), are_equal)
  var store = Store<Int, (), (), F64, Int>.new(10, same)
  for _ in 0..2 { _ = store.select(()) }
  expect store.computations() == 1

  expect store.replace_selectors(same) == [] and store.computations() == 1
  for _ in 0..2 { _ = store.select(()) }
  expect store.computations() == 2
}

test "a replacement clears an answer that the input test had left stale" {
  rough = memoised_by(whole, is_within(_, _, 5.0), as_is, are_equal)
  var store = Gauge.new(20.0, rough)
  subscription = store.subscribe(())
  expect store.dispatch(21.0, set).notifications == [] and store.select(()) == 20.0

  expect store.replace_selectors(rough)
    == [Notification { subscription, selector: (), previous: 20.0, value: 21.0 }]
  expect store.select(()) == 21.0
}

test "a replacement leaves the state, the checkpoint, the log and the subscribers alone" {
  var store = TillStore.new(Till {}, selectors())
  total = store.subscribe(:total)
  for price in [1, 2] { _ = store.dispatch(:ring_up(u8(price)), reduce) }
  store.trim_log(1, reduce)

  _ = store.replace_selectors(selectors(fee: 10))
  expect store.state().prices == [1, 2] and store.checkpoint().prices == [1]
  expect store.log() == [:ring_up(2)]
  expect store.dispatch(:ring_up(4), reduce).notifications == [
    Notification { subscription: total, selector: :total, previous: :cents(13), value: :cents(17) },
  ]
}
