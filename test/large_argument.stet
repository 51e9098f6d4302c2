// Checks that calls stay quick when the selectors are stored with a large argument. They'd take
// many seconds if the store compared or copied it, whichever function it's stored with.

import replay_store { Selectors, Step, Store, are_equal, memoised, memoised_by, plain }

const size = 100_000

type Prices = Map<Int, F64>

fn add(take count: Int, more: Int) -> Step<Int, ()> { Step { state: count + more } }

// Each of these is stored with the prices, and reads at most one.
fn item_of(count: Int, selector: Int, prices: Prices) -> Int { (count + selector) % prices.size }
fn price_of(item: Int, prices: Prices) -> F64 { prices[item] }

fn price(count: Int, selector: Int, prices: Prices) -> F64 {
  price_of(item_of(count, selector, prices), prices)
}

fn is_same<T: Equal>(a: T, b: T, _prices: Prices) -> Bool { a == b }

// Makes a call for each item, and gives up a second after the start.
fn repeat(what: Str, started: MonotonicTime, call: fn(Int)) {
  for item in 0..size {
    call(item)
    if Clock.monotonic() - started >= 1s { panic("{what} is too slow: {item} calls so far") }
  }
}

fn make_every_call<Input: Owned>(selectors: Selectors<Int, Int, F64, Input>) {
  var store = Store<Int, Int, Int, F64, Input>.new(0, selectors)
  var started = Clock.monotonic()
  repeat("select", started, item => _ = store.select(item))
  repeat("dispatch", started, _ => _ = store.dispatch(1, add))
  repeat("subscribe", started, item => _ = store.subscribe(item))

  // In this store every other action changes nothing, and the rest notify its one subscriber.
  store = Store.new(0, selectors)
  _ = store.subscribe(0)
  started = Clock.monotonic()
  repeat("dispatch to a subscriber", started, at => _ = store.dispatch(at % 2, add))
  repeat("dispatch_through", started, at => {
    _ = store.dispatch_through(at, (_, take action) => action % 2, add)
  })

  started = Clock.monotonic()
  repeat("dispatch_checked", started, at => _ = store.dispatch_checked(at % 2, are_equal, add))

  started = Clock.monotonic()
  repeat("a cached select", started, _ => _ = store.select(0))
  repeat("unsubscribe", started, _ => _ = store.unsubscribe(store.subscribe(0)))
  repeat("undo", started, _ => _ = store.undo(add))
  repeat("redo", started, _ => _ = store.redo(add))
  repeat("trim_log", started, at => store.trim_log(size - at, add))
  repeat("trim_cache", started, _ => store.trim_cache())
}

fn main() {
  var prices = Prices()
  for item in 0..size { prices[item] = F64(item) }

  make_every_call(plain(price(_, _, prices), is_same(_, _, prices)))
  make_every_call(memoised(item_of(_, _, prices), price_of(_, prices), is_same(_, _, prices)))
  make_every_call(
    memoised_by(
      item_of(_, _, prices),
      is_same(_, _, prices),
      price_of(_, prices),
      is_same(_, _, prices),
    )
  )
}
