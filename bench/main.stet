// Times each call on a large store. Build it first, since a run without that isn't optimized.

import replay_store { Selectors, Step, Store, are_equal, memoised, plain, replay, scope }
import ./timing { time }

const cell_count = 1_000_000
const subscriber_count = 100_000

data Sheet { cells: List<Int>, cursor: Int = 0 }
type Action = bump(Int) | move_to(Int)
type Query = cell(Int) | total
type Input = cell(Int) | total(List<Int>)

fn bump(take cells: List<Int>, at: Int) -> Step<List<Int>, Int> {
  cells[at] += 1
  Step { state: cells, effects: [at] }
}

fn reduce(take sheet: Sheet, action: Action) -> Step<Sheet, Int> {
  var effects = List<Int>()
  match action {
    :bump(at) => effects = scope(edit sheet.cells, at, bump, effect => effect)
    :move_to(at) => sheet.cursor = at
  }

  Step { state: sheet, effects }
}

fn input_of(sheet: Sheet, query: Query) -> Input {
  match query {
    :cell(at) => :cell(sheet.cells[at])
    :total => :total(sheet.cells)
  }
}

fn compute(input: Input) -> Int {
  match input {
    :cell(value) => value
    :total(cells) => cells.sum()
  }
}

fn price(_sheet: Sheet, item: Int, prices: Map<Int, F64>) -> F64 { prices[item] }

// The calls should take as long with many stored prices as with few.
fn time_stored(size: Int) {
  var prices = Map<Int, F64>()
  for item in 0..size { prices[item] = F64(item) }

  var store = Store<Sheet, Action, Int, F64, F64>.new(
    Sheet { cells: [] },
    plain(price(_, _, prices), are_equal),
  )
  stored = "with {size.with_commas()} stored prices"
  _ = store.subscribe(0)
  time("select {stored}", 100_000, _ => _ = store.select(0))
  time("dispatch {stored}", 100_000, at => _ = store.dispatch(:move_to(at), reduce))
  time("subscribe {stored}", 100_000, _ => _ = store.subscribe(0))
}

// Each undo copies the state, so here that's most of its time.
fn time_undo(selectors: Selectors<Sheet, Query, Int, Input>) {
  var store = Store<Sheet, Action, Query, Int, Input>.new(
    Sheet { cells: List.filled(cell_count, 0) },
    selectors,
  )
  for at in 0..cell_count { _ = store.dispatch(:bump(at), reduce) }
  time("the first undo of a million", 1, _ => _ = store.undo(reduce))
  time("undo", 200, _ => _ = store.undo(reduce))
  time("redo", 200, _ => _ = store.redo(reduce))

  // This would take minutes if a dispatch copied the state once there are snapshots.
  time("dispatch in drags of 500", cell_count, at => {
    if at % 500 == 0 { store.open_group() }
    _ = store.dispatch(:bump(at), reduce)
    if at % 500 == 499 { store.close_group() }
  })

  time("undo a drag", 200, _ => _ = store.undo(reduce))
  time("redo a drag", 200, _ => _ = store.redo(reduce))
}

// A checked dispatch copies the state and compares it, which is nearly all of its time.
fn time_checked(selectors: Selectors<Sheet, Query, Int, Input>, size: Int) {
  var store =
    Store<Sheet, Action, Query, Int, Input>.new(Sheet { cells: List.filled(size, 0) }, selectors)
  cells = "with {size.with_commas()} cells"
  count = 100_000_000 / max(size, 100)
  time("check a change {cells}", count, _ => {
    _ = store.dispatch_checked(:bump(size - 1), are_equal, reduce)
  })

  time("check no change {cells}", count, _ => {
    _ = store.dispatch_checked_through(:move_to(0), (_, take action) => action, are_equal, reduce)
  })
}

fn main() {
  selectors: Selectors<Sheet, Query, Int, Input> = memoised(input_of, compute, are_equal)
  var store = Store<Sheet, Action, Query, Int, Input>.new(
    Sheet { cells: List.filled(cell_count, 0) },
    selectors,
  )
  time("dispatch", cell_count, at => _ = store.dispatch(:bump(at), reduce))
  time("dispatch, and trim to a million", 2 * cell_count, at => {
    _ = store.dispatch(:bump(at % cell_count), reduce)
    store.trim_log(1_000_000, reduce)
  })

  time("replay a million", 1, _ => {
    if replay(store.checkpoint(), store.log(), reduce) != store.state() {
      panic("the replay differs")
    }
  })

  var subscriptions = List<replay_store.Subscription>()
  time("subscribe", subscriber_count, at => subscriptions.push(store.subscribe(:cell(at))))
  time("dispatch to 100,000 selectors", 100, at => _ = store.dispatch(:bump(at), reduce))
  time("replace 100,000 selectors' functions", 100, _ => _ = store.replace_selectors(selectors))
  time("unsubscribe", subscriber_count, at => _ = store.unsubscribe(subscriptions[at]))
  time("trim the cache", 1, _ => store.trim_cache())

  for _ in 0..subscriber_count { _ = store.subscribe(:total) }
  time(
    "dispatch to 100,000 who share a large input",
    100,
    at => _ = store.dispatch(:move_to(at), reduce),
  )
  time("the same, and all are notified", 100, at => _ = store.dispatch(:bump(at), reduce))

  for size in [10, 100_000] { time_stored(size) }
  time_undo(selectors)
  for size in [10, cell_count] { time_checked(selectors, size) }
}
