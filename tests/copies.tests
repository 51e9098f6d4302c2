// Counts how often a call copies a large state, by the bytes that it allocates.

import replay_store { Step, Store, are_equal, plain }
import sim

const cell_count = 10_000
const state_bytes = 8 * cell_count

fn add_to_first(take cells: List<Int>, more: Int) -> Step<List<Int>, ()> {
  cells[0] += more
  Step { state: cells }
}

fn cell(cells: List<Int>, at: Int) -> Int { cells[at] }
fn as_is(_cells: List<Int>, take more: Int) -> Int? { more }
fn copies(call: fn()) -> Int { sim.bytes_allocated(call) / state_bytes }

test "a checked dispatch copies the state once, and an ordinary one doesn't" {
  var store =
    Store<List<Int>, Int, Int, Int, Int>.new(List.filled(cell_count, 0), plain(cell, are_equal))
  _ = store.subscribe(0)
  more = each(0, 1)
  expect copies(() => _ = store.dispatch_checked(more, are_equal, add_to_first)) == 1
  expect copies(() => _ = store.dispatch_checked_through(more, as_is, are_equal, add_to_first)) == 1
  expect copies(() => _ = store.dispatch(more, add_to_first)) == 0
  expect copies(() => _ = store.dispatch_through(more, as_is, add_to_first)) == 0
}
