// The laws about several calls. This file is only here for its proofs, and the package's users
// can't import it. Its parts supply any pure function, any selectors and any series of calls.
//
// A law makes its reducer from a table, as a closure. A closure can't be given a name, which a
// proof needs in order to speak of one reducer in several places. So such a law passes it to a
// function just below, whose name ends in `_proof`, and there it's the parameter `reduce`.

part proved_tables, proved_selectors, proved_calls

import ./replay_lemmas { replays_in_two_parts }
import ./replay_store {
  Outcome, Selectors, Step, Store, Subscription, memoised, memoised_by, plain, replay, replayed,
  scope,
}

// Whatever calls have been made, replaying the log gives the current state.
pub fn the_log_always_replays(
  start: Int,
  first: AnySelectors,
  calls: [Call],
  steps: Table<Step<Int, Int>>,
) -> Bool {
  claim result

  the_log_always_replays_proof(
    start,
    first,
    calls,
    (take state, action) => reduce_by(steps, state, action),
  )
}

fn the_log_always_replays_proof(
  start: Int,
  first: AnySelectors,
  calls: [Call],
  reduce: pure fn(take Int, Int) -> Step<Int, Int> uses nothing,
) -> Bool {
  claim result

  store = after_calls(start, first, calls, reduce)
  replay(store.checkpoint(), store.log(), reduce) == store.state()
}

// Whatever calls have been made, the state is what all the actions that were logged and aren't
// undone lead to from the starting state, even those that have been trimmed. Each call returns the
// effects of its own action, logged or not, and no others.
pub fn only_actions_change_the_state(
  start: Int,
  first: AnySelectors,
  calls: [Call],
  steps: Table<Step<Int, Int>>,
) -> Bool {
  claim result

  only_actions_change_the_state_proof(
    start,
    first,
    calls,
    (take state, action) => reduce_by(steps, state, action),
  )
}

fn only_actions_change_the_state_proof(
  start: Int,
  first: AnySelectors,
  calls: [Call],
  reduce: pure fn(take Int, Int) -> Step<Int, Int> uses nothing,
) -> Bool {
  claim result

  // The first `done` actions are in force, and the rest have been undone.
  var store = AnyStore.new(start, first), actions = List<Int>(), done = 0
  for call in calls {
    invariant store.remembers(reduce) and store.log().size <= done <= actions.size
    invariant store.log() == actions[done - store.log().size..done]
    invariant store.undone() == actions[done..]
    invariant store.checkpoint() == replayed(start, actions[..done - store.log().size], reduce)

    logged = store.log().size
    action = logged_by(call, store.state(), reduce)
    var effects = action_of(call, store.state()).map(seen => reduce(store.state(), seen).effects)
    if call is :replace_selectors(_)
        or (call is :undo and store.undo_count() > 0)
        or (call is :redo and store.redo_count() > 0) {
      effects = List<Int>()
    }

    outcome = make_call(edit store, call, reduce)
    if outcome.map(made => made.effects) != effects { return false }
    if action is some(reduced) {
      actions.truncate(done)
      actions.push(reduced)
      done += 1
    } else if call is :undo | :redo {
      done += store.log().size - logged
    } else if call is :trim_log(_) | :trim_steps(_) {
      proof replays_in_two_parts(start, actions[..done - store.log().size], done - logged, reduce)
    }
  }

  proof replays_in_two_parts(start, actions[..done], done - store.log().size, reduce)
  store.state() == replay(start, actions[..done], reduce)
}

// Whatever calls have been made, undo gives the state that there was before its step, and redo the
// state after it, so neither stops in the middle of one. Every step that's been undone since the
// last logged action can be redone.
pub fn undo_and_redo_give_the_states_that_were(
  start: Int,
  first: AnySelectors,
  calls: [Call],
  steps: Table<Step<Int, Int>>,
) -> Bool {
  claim result

  undo_and_redo_give_the_states_that_were_proof(
    start,
    first,
    calls,
    (take state, action) => reduce_by(steps, state, action),
  )
}

// Makes the calls beside a plain editor, which saves the state after each step and never replays.
fn undo_and_redo_give_the_states_that_were_proof(
  start: Int,
  first: AnySelectors,
  calls: [Call],
  reduce: pure fn(take Int, Int) -> Step<Int, Int> uses nothing,
) -> Bool {
  claim result

  var store = AnyStore.new(start, first), saved: List<Int> = [start], now = 0
  var open_groups = 0, group_has_action = false
  for call in calls {
    invariant store.remembers(reduce) and store.groups() == (open_groups, group_has_action)
    invariant 0 <= store.undo_count() <= now < saved.size
    invariant store.timeline(reduce) == saved[now - store.undo_count()..]

    proof store.is_on_its_timeline(reduce)
    action = logged_by(call, store.state(), reduce)
    has_moved = make_call(edit store, call, reduce) is not none
    if action is not none {
      if not group_has_action { now += 1 }
      saved.truncate(now)
      saved.push(store.state())
      group_has_action = open_groups > 0
    }

    match call {
      :open_group => open_groups += 1
      :close_group => open_groups = max(open_groups - 1, 0)
      :undo | :redo if has_moved => {
        open_groups = 0
        now += if call is :undo { -1 } else { 1 }
      }
      else => {}
    }

    if open_groups == 0 { group_has_action = false }
    proof store.is_on_its_timeline(reduce)
    if saved.get(now) != store.state() or store.redo_count() != saved.size - 1 - now {
      return false
    }
  }

  true
}

// Someone makes a drag of any length in any store that has no group open, and trims by steps after
// each move. If they keep even one step, undo takes back the whole drag.
pub fn no_drag_is_too_long_to_undo(
  edit store: AnyStore,
  moves: [Int],
  keep: Size,
  steps: Table<Step<Int, Int>>,
) -> Bool {
  proved require store.remembers((state, action) => reduce_by(steps, state, action))
  proved require store.groups() == (0, false)
  claim if keep > 0 and moves.size > 0 { result }

  no_drag_is_too_long_to_undo_proof(
    edit store,
    moves,
    keep,
    (take state, action) => reduce_by(steps, state, action),
  )
}

fn no_drag_is_too_long_to_undo_proof(
  edit store: AnyStore,
  moves: [Int],
  keep: Size,
  reduce: pure fn(take Int, Int) -> Step<Int, Int> uses nothing,
) -> Bool {
  proved require store.remembers(reduce) and store.groups() == (0, false)
  claim if keep > 0 and moves.size > 0 { result }

  before = store.state()
  proof store.is_on_its_timeline(reduce)
  store.open_group()
  for at, move in moves {
    invariant store.remembers(reduce) and store.groups() == (1, at > 0)
    invariant if keep > 0 {
      store.timeline(reduce).get(store.undo_count() - min(at, 1)) == before
    }

    _ = store.dispatch(move, reduce)
    store.trim_steps(keep, reduce)
  }

  store.close_group()
  has_undone = store.undo(reduce) is not none
  proof store.is_on_its_timeline(reduce)
  has_undone and store.state() == before
}

// Someone saves any number of times in any store, by actions that leave its state alone. Their
// equality only has to call that state the same as itself. They get every effect once, and lose no
// undo, no redo and no room in the log.
pub fn saving_costs_nothing(
  edit store: AnyStore,
  saves: [Int],
  equality: Table<Bool>,
  steps: Table<Step<Int, Int>>,
) -> List<Int> {
  spec before = old store

  require bool_by(equality, store.state(), store.state())
  require saves.all(save => reduce_by(steps, store.state(), save).state == store.state())
  claim result == saves.flat_map(save => reduce_by(steps, before.state(), save).effects)
  claim store.undo_count() == before.undo_count() and store.redo_count() == before.redo_count()
  claim store.log() == before.log() and store.undone() == before.undone()
  claim store.state() == before.state() and store.groups() == before.groups()

  var effects = List<Int>()
  for save in saves {
    invariant identical(store.state(), before.state())

    outcome = store.dispatch_checked(
      save,
      (a, b) => bool_by(equality, a, b),
      (take state, action) => reduce_by(steps, state, action),
    )
    effects.extend(outcome.effects)
  }

  effects
}

// Whatever calls have been made, a selector's answer is the one that's computed with no cache, by
// the functions that the store was last given.
pub fn answers_are_fresh(
  start: Int,
  first: AnySelectors,
  calls: [Call],
  steps: Table<Step<Int, Int>>,
  selector: Int,
) -> Bool {
  claim if last_given(first, calls).is_exact() { result }

  var store =
    after_calls(start, first, calls, (take state, action) => reduce_by(steps, state, action))
  store.select(selector) == last_given(first, calls).fresh(store.state(), selector)
}

// Someone subscribes to any store, and later unsubscribes. Whatever calls come between and after,
// and whether or not their selectors are exact, no more notifications have that id.
pub fn nothing_is_heard_after_unsubscribing(
  edit store: AnyStore,
  selector: Int,
  between: [Call],
  later: [Call],
  steps: Table<Step<Int, Int>>,
) -> Bool {
  claim result

  mine = store.subscribe(selector)
  for call in between {
    invariant store.has_issued(mine)

    _ = make_call(edit store, call, (take state, action) => reduce_by(steps, state, action))
  }

  _ = store.unsubscribe(mine)
  for call in later {
    invariant store.has_ended(mine)

    outcome = make_call(edit store, call, (take state, action) => reduce_by(steps, state, action))
      else continue
    if outcome.notifications.any(due => due.subscription == mine) { return false }
  }

  true
}

// A child that's scoped to one of its parent's parts changes that part, and no other.
pub fn a_child_keeps_to_its_part(
  edit parts: List<Int>,
  at: Size,
  action: Int,
  steps: Table<Step<Int, Int>>,
) {
  require at < parts.size
  claim parts == (old parts).with_item_at(at, reduce_by(steps, (old parts)[at], action).state)

  _ = scope(
    edit parts[at],
    action,
    (take part, inner) => reduce_by(steps, part, inner),
    effect => (at, effect),
  )
}

// This has the claims of `then` proved for any second reducer.
pub fn then_any(
  take first: Step<Int, Int>,
  action: Int,
  steps: Table<Step<Int, Int>>,
) -> Step<Int, Int> {
  first.then(action, (take state, seen) => reduce_by(steps, state, seen))
}
