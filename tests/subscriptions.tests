import replay_store { Notification, Subscription, are_equal, memoised_by, plain }
import ./gauge { Gauge, as_is, has_not_risen, is_close, same_bits, set, whole }
import ./till { Action, Till, TillStore, reduce, selectors }

fn notified(edit store: TillStore, take action: Action) -> List<Subscription> {
  store.dispatch(action, reduce).notifications.map(due => due.subscription)
}

test "a subscriber hears of its own part, and of no other" {
  var store = TillStore.new(Till { prices: [1] }, selectors())
  total = store.subscribe(:total)
  label = store.subscribe(:label)
  expect store.dispatch(:ring_up(2), reduce).notifications == [
    Notification { subscription: total, selector: :total, previous: :cents(1), value: :cents(3) },
  ]

  expect notified(edit store, :relabel("back")) == [label]
  expect notified(edit store, :relabel("back")) == []
}

test "a new input that gives the same answer notifies nobody" {
  var store = TillStore.new(Till {}, selectors())
  _ = store.subscribe(:total)
  expect notified(edit store, :ring_up(0)) == [] and store.computations() == 2
}

test "subscribers to one selector share its computation" {
  var store = TillStore.new(Till {}, selectors())
  subscriptions = List.filled_by(5, _ => store.subscribe(:total))
  expect notified(edit store, :ring_up(1)) == subscriptions and store.computations() == 2
}

test "unsubscribing silences one subscriber, and leaves the rest in order" {
  var store = TillStore.new(Till {}, selectors())
  subscriptions = List.filled_by(4, _ => store.subscribe(:total))
  expect store.unsubscribe(subscriptions[0])
  newest = store.subscribe(:total)
  expect not store.unsubscribe(subscriptions[0])
  expect notified(edit store, :ring_up(1)) == copy subscriptions[1..] + [newest]
}

// The test that calls this runs once for each way of making selectors that can read a float.
fn heard(readings: [F64], take is_same: fn(F64, F64) -> Bool) -> List<(F64, F64)> {
  degrees = each(plain(whole, is_same), memoised_by(whole, same_bits, as_is, is_same))
  var store = Gauge.new(20.0, degrees)
  _ = store.subscribe(())
  readings.flat_map(reading => {
    store.dispatch(reading, set).notifications.map(due => (due.previous, due.value))
  })
}

test "changes that are each within a tolerance are heard once they add up" {
  expect heard([20.25, 20.5, 20.75, 21.0, 20.75], is_close) == [(20.0, 20.5), (20.5, 21.0)]
}

test "the equality is given what was heard, and then the current value" {
  expect heard([19.0, 22.0, 21.0, 23.0], has_not_risen) == [(20.0, 22.0), (22.0, 23.0)]
}

test "the equality is asked even if the state didn't change, so a NaN is reported every time" {
  nan = 0.0 / 0.0
  expect heard([20.0, nan, nan, nan], are_equal).size == 3
}
