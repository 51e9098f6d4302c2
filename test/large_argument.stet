// Checks that calls stay quick when the selectors are stored with a large argument.

import replay_store { Step, Store, are_equal, plain }

const size = 100_000

type Prices = Map<Int, F64>
type Shop = Store<Int, Int, Int, F64, F64>

fn add(take count: Int, more: Int) -> Step<Int, ()> { Step { state: count + more } }
fn price(_count: Int, item: Int, prices: Prices) -> F64 { prices[item] }

// Makes a call for each item, and gives up a second after the start.
fn repeat(what: Str, started: MonotonicTime, call: fn(Int)) {
  for item in 0..size {
    call(item)
    if Clock.monotonic() - started >= 1s { panic("{what} is too slow: {item} calls so far") }
  }
}

fn main() {
  var prices = Prices()
  for item in 0..size { prices[item] = F64(item) }

  selectors = plain(price(_, _, prices), are_equal)
  var store = Shop.new(0)
  started = Clock.monotonic()
  repeat("select", started, item => _ = store.select(item, selectors))
  repeat("dispatch", started, _ => _ = store.dispatch(1, add, selectors))
  repeat("subscribe", started, item => _ = store.subscribe(item, selectors))
}
