// This file is only here for its proofs, and the package's users can't import it.
//
// Generic code is proved only for the functions that something passes it. So the functions here
// look their answers up in tables, and each law is proved for every table. A run calls a function
// on finitely many arguments, so some table stands for any pure function that a user might write.

import ./replay_store { Selectors, Step, Store, Subscription, replay, scope }

pub type Table<Answer> = List<((Int, Int), Answer)>
pub type AnyStore = Store<Int, Int, Int, Int, Int>
pub type AnySelectors = Selectors<Int, Int, Int, Int>

fn look_up<Answer: Owned + Copy>(rows: Table<Answer>, a: Int, b: Int) -> Answer? {
  (try rows.first_where(row => row.0 == (a, b))).1
}

fn reduce_by(steps: Table<Step<Int, Int>>, state: Int, action: Int) -> Step<Int, Int> {
  look_up(steps, state, action) else Step { state }
}

pub type Call =
  | dispatch(Int)
  | dispatch_through(Int, Table<Int>)
  | select(Int)
  | subscribe(Int)
  | unsubscribe(Subscription)
  | trim_log(Size)
  | trim_cache

// Makes any series of calls on a new store. They share a reducer, but each may be passed different
// selectors and middleware.
fn after_calls(
  start: Int,
  calls: [(Call, AnySelectors)],
  reduce: pure fn(take Int, Int) -> Step<Int, Int> uses nothing,
) -> AnyStore {
  claim result.replays(reduce)

  var store = AnyStore.new(start)
  for (call, selectors) in calls {
    invariant store.replays(reduce)

    match call {
      :dispatch(action) => _ = store.dispatch(action, reduce, selectors)
      :dispatch_through(action, rewrites) => {
        _ = store.dispatch_through(
          action,
          (state, take seen) => look_up(rewrites, state, seen),
          reduce,
          selectors,
        )
      }
      :select(selector) => _ = store.select(selector, selectors)
      :subscribe(selector) => _ = store.subscribe(selector, selectors)
      :unsubscribe(subscription) => _ = store.unsubscribe(subscription)
      :trim_log(keep) => store.trim_log(keep, reduce)
      :trim_cache => store.trim_cache()
    }
  }

  store
}

fn replay_matches(
  start: Int,
  calls: [(Call, AnySelectors)],
  reduce: pure fn(take Int, Int) -> Step<Int, Int> uses nothing,
) -> Bool {
  claim result

  store = after_calls(start, calls, reduce)
  replay(store.checkpoint(), store.log(), reduce) == store.state()
}

// Whatever calls have been made, replaying the log gives the current state.
pub fn the_log_always_replays(
  start: Int,
  calls: [(Call, AnySelectors)],
  steps: Table<Step<Int, Int>>,
) -> Bool {
  claim result

  replay_matches(start, calls, (take state, action) => reduce_by(steps, state, action))
}

// A child that's scoped to one of its parent's parts changes that part, and no other.
pub fn a_child_keeps_to_its_part(
  edit parts: List<Int>,
  at: Size,
  action: Int,
  steps: Table<Step<Int, Int>>,
) {
  require at < parts.size
  claim parts == (old parts).with_item_at(at, reduce_by(steps, (old parts)[at], action).state)

  _ = scope(
    edit parts[at],
    action,
    (take part, inner) => reduce_by(steps, part, inner),
    effect => (at, effect),
  )
}

// This has the claims of `then` proved for any second reducer.
pub fn then_any(
  take first: Step<Int, Int>,
  action: Int,
  steps: Table<Step<Int, Int>>,
) -> Step<Int, Int> {
  first.then(action, (take state, seen) => reduce_by(steps, state, seen))
}
