import replay_store { memoised_by, plain }
import ./gauge { Gauge, as_is, has_not_risen, is_close, same_bits, set, whole }
import ./till { Till, TillStore, reduce, selectors }

test "a selector computes again only when its input has changed" {
  var store = TillStore.new(Till { prices: [1, 2] }, selectors())
  expect store.select(:total) == :cents(3)
  expect store.select(:total) == :cents(3) and store.computations() == 1

  _ = store.dispatch(:relabel("back"), reduce)
  expect store.select(:total) == :cents(3) and store.computations() == 1

  _ = store.dispatch(:ring_up(4), reduce)
  expect store.select(:total) == :cents(7) and store.computations() == 2
}

test "selectors with different arguments don't evict each other" {
  var store = TillStore.new(Till { prices: [1, 2] }, selectors())
  for _ in 0..3 {
    expect store.select(:price(0)) == :cents(1)
    expect store.select(:price(1)) == :cents(2)
  }

  expect store.computations() == 2
}

test "an answer from other functions isn't reused" {
  var store = TillStore.new(Till { prices: [1, 2] }, selectors())
  expect store.select(:total) == :cents(3)
  _ = store.replace_selectors(selectors(fee: 10))
  expect store.select(:total) == :cents(13)
  _ = store.replace_selectors(selectors(fee: 0))
  expect store.select(:total) == :cents(3)
}

test "trimming the cache forgets only the answers that nobody is subscribed to" {
  var store = TillStore.new(Till { prices: [1, 2] }, selectors())
  _ = store.subscribe(:total)
  _ = store.unsubscribe(store.subscribe(:price(0)))
  store.trim_cache()
  expect store.select(:total) == :cents(3) and store.computations() == 2
  expect store.select(:price(0)) == :cents(1) and store.computations() == 3
}

fn inverse(reading: F64) -> F64 { 1.0 / reading }

test "a plain selector sees a change that == would hide" {
  var store = Gauge.new(0.0, plain(whole, same_bits))
  expect same_bits(store.select(()), 0.0)
  _ = store.dispatch(-0.0, set)
  expect same_bits(store.select(()), -0.0)
}

test "a float can be an input, given a test for when two are the same" {
  inverses = memoised_by(whole, same_bits, inverse, same_bits)
  var store = Gauge.new(0.0, inverses)
  expect store.select(()) == F64.infinity()
  _ = store.dispatch(0.0, set)
  expect store.select(()) == F64.infinity() and store.computations() == 1
  _ = store.dispatch(-0.0, set)
  expect store.select(()) == -F64.infinity()
}

// Returns the answer after each reading. It's the reading itself, so it shows which input it's
// from.
fn answers(readings: [F64], take is_same_input: fn(F64, F64) -> Bool) -> List<F64> {
  latest = memoised_by(whole, is_same_input, as_is, same_bits)
  var store = Gauge.new(20.0, latest)
  _ = store.select(())
  readings.map(reading => {
    _ = store.dispatch(reading, set)
    store.select(())
  })
}

test "the input test is given the cached input, and then the current one" {
  expect answers([19.0, 22.0, 21.0, 23.0], has_not_risen) == [20.0, 22.0, 22.0, 23.0]
}

test "changes that the input test lets by are computed once they add up" {
  expect answers([20.25, 20.5, 20.75, 21.0], is_close) == [20.0, 20.5, 20.5, 21.0]
}
