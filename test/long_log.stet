// Checks that undo, redo and trims stay quick with a million actions logged. Each run of calls here
// would take many seconds if every call replayed, searched or shifted the whole log.

import replay_store { Step, Store, are_equal, plain, replay }
import ./deadlines { repeat }

type NumberStore = Store<Int, Int, (), Int, Int>

// The order of the actions matters, so a log that loses or repeats one gives another state.
fn mix(take state: Int, action: Int) -> Step<Int, Int> {
  Step { state: (state * 31 + action) % 1_000_003, effects: [action] }
}

fn whole(state: Int, _selector: ()) -> Int { state }

fn after_mixing(actions: Int, step_size: Int = 1) -> NumberStore {
  var store = NumberStore.new(0, plain(whole, are_equal))
  for action in 0..actions {
    if step_size > 1 and action % step_size == 0 {
      store.close_group()
      store.open_group()
    }

    _ = store.dispatch(action, mix)
  }

  store
}

fn undo(edit store: NumberStore) { _ = store.undo(mix) else panic("there's no step to undo") }
fn redo(edit store: NumberStore) { _ = store.redo(mix) else panic("there's no step to redo") }

fn check_state(store: NumberStore, expected: Int) {
  if store.state() != expected { panic("the state is {store.state()}, and not {expected}") }
}

fn check_replay(store: NumberStore) {
  check_state(store, replay(store.checkpoint(), store.log(), mix))
}

fn hold_the_keys_down() {
  var store = after_mixing(1_000_000)
  check_state(store, 256_782)
  deadline = Clock.monotonic() + 1s
  repeat("undo", 10_000, deadline, _ => undo(edit store))
  check_state(store, 837_381)
  repeat("redo", 10_000, deadline, _ => redo(edit store))
  check_state(store, 256_782)
}

fn undo_everything(step_size: Int) {
  var store = after_mixing(1_000_000, step_size)
  steps = 1_000_000 / step_size
  deadline = Clock.monotonic() + 10s
  repeat("counting", 1_000_000, deadline, _ => {
    if store.undo_count() != steps or store.redo_count() != 0 { panic("the counts are wrong") }
  })

  repeat("undoing everything", steps, deadline, _ => undo(edit store))
  check_state(store, 0)
  repeat("redoing and trimming", steps, deadline, _ => {
    redo(edit store)
    store.trim_log(0, mix)
  })

  check_state(store, 256_782)
}

// A power of two is where the snapshots are furthest apart.
fn go_back_and_forth(distance: Int) {
  var store = after_mixing((1 << 20) + distance / 2)
  repeat("going back and forth", 5000, Clock.monotonic() + 5s, _ => {
    for _ in 0..distance { undo(edit store) }
    for _ in 0..distance { redo(edit store) }
  })

  check_replay(store)
}

fn edit_with_a_full_log() {
  var store = after_mixing(1_000_000)
  repeat("undoing between dispatches and trims", 100_000, Clock.monotonic() + 5s, _ => {
    for action in 0..15 {
      _ = store.dispatch(action, mix)
      store.trim_log(1_000_000, mix)
    }

    for _ in 0..3 { undo(edit store) }
  })

  check_replay(store)
}

fn add(take number: Int, more: Int) -> Step<Int, Int> { Step { state: number + more } }

// First the newest step is very long, and then the oldest is.
fn trim_by_steps_after_every_dispatch() {
  var store = NumberStore.new(0, plain(whole, are_equal))
  deadline = Clock.monotonic() + 1s
  store.open_group()
  for _ in 0..2 {
    repeat("trimming by steps", 1000, deadline, _ => {
      for _ in 0..1000 {
        _ = store.dispatch(1, add)
        store.trim_steps(1000, add)
      }
    })

    store.close_group()
  }

  check_state(store, 2_000_000)
  if store.checkpoint() != 1_999_000 { panic("the checkpoint is {store.checkpoint()}") }
  if store.undo_count() != 1000 or store.redo_count() != 0 { panic("the counts are wrong") }
}

fn main() {
  hold_the_keys_down()
  for step_size in [1, 500] { undo_everything(step_size) }
  for distance in [1, 2, 5, 40] { go_back_and_forth(distance) }
  edit_with_a_full_log()
  trim_by_steps_after_every_dispatch()
}
