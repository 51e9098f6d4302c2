// Checks that calls stay quick when the selectors are stored with a large argument. They'd take
// many seconds if the store compared or copied it, whichever function it's stored with.

import replay_store { Selectors, Step, Store, are_equal, memoised, memoised_by, plain }
import ./deadlines { repeat }

const size = 100_000

type Prices = Map<Int, F64>

fn add(take count: Int, more: Int) -> Step<Int, ()> { Step { state: count + more } }

// Each of these is stored with the prices, and reads at most one.
fn item_of(count: Int, selector: Int, prices: Prices) -> Int { (count + selector) % prices.size }
fn price_of(item: Int, prices: Prices) -> F64 { prices[item] }

fn price(count: Int, selector: Int, prices: Prices) -> F64 {
  price_of(item_of(count, selector, prices), prices)
}

fn is_same<T: Equal>(a: T, b: T, _prices: Prices) -> Bool { a == b }

// Makes every call that changes a store, except `replace_selectors`, which is given a new copy of
// the argument.
fn make_every_call<Input: Owned>(selectors: Selectors<Int, Int, F64, Input>) {
  var store = Store<Int, Int, Int, F64, Input>.new(0, selectors)
  var deadline = Clock.monotonic() + 1s
  repeat("select", size, deadline, item => _ = store.select(item))
  repeat("dispatch", size, deadline, _ => _ = store.dispatch(1, add))
  repeat("subscribe", size, deadline, item => _ = store.subscribe(item))

  // In this store every other action changes nothing, and the rest notify its one subscriber.
  store = Store.new(0, selectors)
  _ = store.subscribe(0)
  deadline = Clock.monotonic() + 1s
  repeat("dispatch to a subscriber", size, deadline, at => _ = store.dispatch(at % 2, add))
  repeat("dispatch_through", size, deadline, at => {
    _ = store.dispatch_through(at, (_, take action) => action % 2, add)
  })

  deadline = Clock.monotonic() + 1s
  repeat(
    "dispatch_checked",
    size,
    deadline,
    at => _ = store.dispatch_checked(at % 2, are_equal, add),
  )

  deadline = Clock.monotonic() + 1s
  repeat("a cached select", size, deadline, _ => _ = store.select(0))
  repeat("unsubscribe", size, deadline, _ => _ = store.unsubscribe(store.subscribe(0)))
  repeat("undo", size, deadline, _ => _ = store.undo(add))
  repeat("redo", size, deadline, _ => _ = store.redo(add))
  repeat("trim_log", size, deadline, at => store.trim_log(size - at, add))
  repeat("trim_cache", size, deadline, _ => store.trim_cache())

  deadline = Clock.monotonic() + 1s
  repeat("dispatch_checked_through, in a group", size, deadline, at => {
    store.open_group()
    _ = store.dispatch_checked_through(at, (_, take action) => action + 1, are_equal, add)
    store.close_group()
  })

  repeat("trim_steps", size, deadline, at => store.trim_steps(size - at, add))
}

fn main() {
  var prices = Prices()
  for item in 0..size { prices[item] = F64(item) }

  make_every_call(plain(price(_, _, prices), is_same(_, _, prices)))
  make_every_call(memoised(item_of(_, _, prices), price_of(_, prices), is_same(_, _, prices)))
  make_every_call(
    memoised_by(
      item_of(_, _, prices),
      is_same(_, _, prices),
      price_of(_, prices),
      is_same(_, _, prices),
    )
  )
}
