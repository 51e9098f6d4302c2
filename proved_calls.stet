// Makes any series of calls on a store, for the laws that hold whatever calls have been made.

part of proved

pub type AnyStore = Store<Int, Int, Int, Int, Int>

pub type Call =
  | dispatch(Int)
  | dispatch_through(Int, Table<Int>)
  | dispatch_checked(Int, Table<Bool>)
  | dispatch_checked_through(Int, Table<Int>, Table<Bool>)
  | select(Int)
  | replace_selectors(AnySelectors)
  | subscribe(Int)
  | unsubscribe(Subscription)
  | trim_log(Size)
  | trim_steps(Size)
  | trim_cache
  | open_group
  | close_group
  | undo
  | redo

// The selectors that a store was made with, or else those of the last replacement.
fn last_given(first: AnySelectors, calls: [Call]) -> AnySelectors {
  if calls.last_where(call => call is :replace_selectors(_)) is some(:replace_selectors(latest)) {
    return latest
  }

  first
}

// The action that a call should give the reducer, if any.
fn action_of(call: Call, state: Int) -> Int? {
  match call {
    :dispatch(action) | :dispatch_checked(action, _) => action
    :dispatch_through(action, rewrites) | :dispatch_checked_through(action, rewrites, _) => {
      look_up(rewrites, state, action)
    }
    else => none
  }
}

// The action that a call should log, if any.
fn logged_by(
  call: Call,
  state: Int,
  reduce: pure fn(take Int, Int) -> Step<Int, Int> uses nothing,
) -> Int? {
  action = try action_of(call, state)
  if call is :dispatch_checked(_, equality) | :dispatch_checked_through(_, _, equality)
      and bool_by(equality, state, reduce(state, action).state) {
    return none
  }

  action
}

// Makes one call, and returns its outcome if it dispatched an action, replaced the selectors, or
// undid or redid a step.
fn make_call(
  edit store: AnyStore,
  call: Call,
  reduce: pure fn(take Int, Int) -> Step<Int, Int> uses nothing,
) -> Outcome<Int, Int, Int>? {
  spec before = (old store).timeline(reduce)

  // A logged action replaces the end of the timeline, and any other call can only trim its start.
  claim if (old store).remembers(reduce) {
    if logged_by(call, (old store).state(), reduce) is not none {
      store.timeline(reduce) == before.first_items(store.undo_count()) + [store.state()]
    } else {
      store.timeline(reduce) == before.last_items(store.undo_count() + 1 + store.redo_count())
    }
  }

  proof if store.remembers(reduce) { store.is_on_its_timeline(reduce) }
  match call {
    :dispatch(action) => return store.dispatch(action, reduce)
    :dispatch_through(action, rewrites) => {
      return store.dispatch_through(
        action,
        (state, take seen) => look_up(rewrites, state, seen),
        reduce,
      )
    }
    :dispatch_checked(action, equality) => {
      return store.dispatch_checked(action, (a, b) => bool_by(equality, a, b), reduce)
    }
    :dispatch_checked_through(action, rewrites, equality) => {
      return store.dispatch_checked_through(
        action,
        (state, take seen) => look_up(rewrites, state, seen),
        (a, b) => bool_by(equality, a, b),
        reduce,
      )
    }
    :select(selector) => _ = store.select(selector)
    :replace_selectors(selectors) => {
      return Outcome { effects: [], notifications: store.replace_selectors(selectors) }
    }
    :subscribe(selector) => _ = store.subscribe(selector)
    :unsubscribe(subscription) => _ = store.unsubscribe(subscription)
    :trim_log(keep) => store.trim_log(keep, reduce)
    :trim_steps(keep) => store.trim_steps(keep, reduce)
    :trim_cache => store.trim_cache()
    :open_group => store.open_group()
    :close_group => store.close_group()
    :undo => return Outcome { effects: [], notifications: try store.undo(reduce) }
    :redo => return Outcome { effects: [], notifications: try store.redo(reduce) }
  }

  none
}

// Makes any series of calls on a new store. They share a reducer, but each may be passed different
// middleware and a different equality for states.
fn after_calls(
  start: Int,
  first: AnySelectors,
  calls: [Call],
  reduce: pure fn(take Int, Int) -> Step<Int, Int> uses nothing,
) -> AnyStore {
  claim result.replays(reduce)
  claim identical(result.selectors(), last_given(first, calls))
  claim if result.selectors().is_exact() { result.is_sound() }

  var store = AnyStore.new(start, first)
  for at, call in calls {
    // Every kind of call keeps a log that replays.
    invariant store.remembers(reduce)

    // Only a replacement changes the selectors.
    invariant identical(store.selectors(), last_given(first, calls[..at]))

    // And no call leaves a stale answer in the cache, unless the latest selectors hide a change.
    invariant if store.selectors().is_exact() { store.is_sound() }

    _ = make_call(edit store, call, reduce)
  }

  store
}
