// A store that holds all of a program's state in one value, which changes only through actions.
//
// The store is data, and runs nothing by itself. It keeps the functions that answer its selectors,
// and each call is passed any others that it needs. A dispatch returns the work that its caller has
// to do.

pub module

must only panic explicitly

part reducers, selectors

import ./cache { Cache }
import ./history { History, is_on_timeline }
import ./subscribers { Subscribers, Watch, are_for, are_in_order, is_served }

// A Selector names something to read from the state, a Value is its answer, and an Input is what a
// memoised selector computes that from. Each is usually a variant.
pub type Store<State: Owned + Copy, Action: Owned, Selector: Key + Owned + Copy, Value: Owned + Copy, Input: Owned> {
  history: History<State, Action>,
  cache: Cache<State, Selector, Value, Input>,
  subscribers: Subscribers<Selector, Value>,
}
  // No call takes back an id, or revives a subscription.
  claim every pub method {
    every subscription: Subscription {
      (if (old self).has_issued(subscription) { @has_issued(subscription) })
        and if (old self).has_ended(subscription) { @has_ended(subscription) }
    }
  }

  // The functions that answer the selectors are always the ones that it was last given.
  claim every pub method except [replace_selectors] {
    identical(@selectors(), (old self).selectors())
  }

  // Only an undo keeps a copy of the state.
  claim every pub method except [undo] { @snapshot_count() <= (old self).snapshot_count() }

// A store never gives out the same id twice. It means nothing to another store.
pub data Subscription { id: Int }

// `previous` is what this subscriber last heard, or else the value when it subscribed.
pub data Notification<Selector, Value> {
  subscription: Subscription,
  selector: Selector,
  previous: Value,
  value: Value,
}

// What a dispatch leaves for its caller to do. The effects are in the reducer's order, and the
// notifications are in the order that their subscriptions were made.
pub data Outcome<Effect, Selector, Value> {
  effects: List<Effect>,
  notifications: List<Notification<Selector, Value>>,
}

pub fn Store.new(
  take state: State,
  take selectors: Selectors<State, Selector, Value, Input>,
) -> Store<State, Action, Selector, Value, Input> {
  claim identical(result.state(), old state) and identical(result.checkpoint(), old state)
  claim result.log().size == 0 and result.is_sound()
  claim result.subscribers.watches.size == 0 and identical(result.selectors(), old selectors)
  claim result.undo_count() == 0 and result.redo_count() == 0 and result.snapshot_count() == 0

  Store { history: History.new(state), cache: Cache.new(selectors), subscribers: Subscribers.new() }
}

pub fn Store.state(self) -> read State { @history.state }

// Returns the state that the log starts from.
pub fn Store.checkpoint(self) -> read State { @history.checkpoint }

// Returns the actions that have been logged since the checkpoint and aren't undone, oldest first.
pub fn Store.log(self) -> [Action] { @history.log() }

// Reduces the state by an action, logs the action, and works out who is due a notification.
pub fn Store.dispatch<State, Action, Selector, Value, Input, Effect: Owned>(
  edit self,
  take action: Action,
  reduce: pure fn(take State, Action) -> Step<State, Effect> uses nothing,
) -> Outcome<Effect, Selector, Value> {
  spec step = reduce((old self).state(), old action)

  claim identical(@state(), step.state) and identical(result.effects, step.effects)
  claim identical(@log(), (old self).log() + [old action]) and @undone().size == 0
  claim identical(@checkpoint(), (old self).checkpoint())
  claim @history.step_starts() == (old @history).step_starts() + [not old @history.is_mid_step]
  claim @still_replays(old self, reduce)
  claim every id: Int { @has_served(id, old self, result.notifications) }

  effects = @history.apply(action, reduce)
  Outcome { effects, notifications: @notify_of_change() }
}

// Dispatches the action that the middleware returns in place of this one. If it returns none, the
// action is dropped, nothing changes and the result is none.
//
// A replay doesn't run middleware, so unlike a reducer it may read a clock or keep a count. To
// chain two, write `(state, action) => second(state, try first(state, action))`.
pub fn Store.dispatch_through<State, Action, Selector, Value, Input, Effect: Owned>(
  edit self,
  take action: Action,
  middleware: fn(State, take Action) -> Action?,
  reduce: pure fn(take State, Action) -> Step<State, Effect> uses nothing,
) -> Outcome<Effect, Selector, Value>? {
  claim @still_replays(old self, reduce)
  claim if result is none { identical(self, old self) }
  claim identical(@checkpoint(), (old self).checkpoint())
  claim if middleware((old self).state(), old action) is some(chosen) {
    result is some(outcome)
      and identical(@log(), (old self).log() + [chosen])
      and @undone().size == 0
      and identical(@state(), reduce((old self).state(), chosen).state)
      and identical(outcome.effects, reduce((old self).state(), chosen).effects)
  } else {
    result is none
  }

  claim if result is some(outcome) {
    every id: Int { @has_served(id, old self, outcome.notifications) }
  }

  passed = try middleware(@history.state, action)
  @dispatch(passed, reduce)
}

// Dispatches an action, but leaves it out of the log if `is_same(before, after)` is true of the
// states. It then makes no step and discards no redo, and the state stays exactly as it was before.
// Its effects are returned either way. This copies the state once, to have both to compare.
pub fn Store.dispatch_checked<State, Action, Selector, Value, Input, Effect: Owned>(
  edit self,
  take action: Action,
  is_same: pure fn(State, State) -> Bool uses nothing,
  reduce: pure fn(take State, Action) -> Step<State, Effect> uses nothing,
) -> Outcome<Effect, Selector, Value> {
  spec step = reduce((old self).state(), old action)

  claim identical(result.effects, step.effects)
  claim if is_same((old self).state(), step.state) {
    identical(@history, old @history)
  } else {
    identical(@state(), step.state)
      and identical(@log(), (old self).log() + [old action])
      and @undone().size == 0
      and @history.step_starts() == (old @history).step_starts() + [not old @history.is_mid_step]
  }

  claim identical(@checkpoint(), (old self).checkpoint())
  claim @still_replays(old self, reduce)
  claim every id: Int { @has_served(id, old self, result.notifications) }

  effects = @history.apply_checked(action, is_same, reduce)

  // Even if the state was kept, the subscribers' equality decides who's due a notification, just as
  // after an ordinary dispatch that changes nothing. Noting a change that didn't happen is safe,
  // since it only has each selector's input picked and compared again.
  Outcome { effects, notifications: @notify_of_change() }
}

// A checked dispatch of the action that the middleware returns, as in `dispatch_through`. The
// result is none only if the action is dropped.
pub fn Store.dispatch_checked_through<State, Action, Selector, Value, Input, Effect: Owned>(
  edit self,
  take action: Action,
  middleware: fn(State, take Action) -> Action?,
  is_same: pure fn(State, State) -> Bool uses nothing,
  reduce: pure fn(take State, Action) -> Step<State, Effect> uses nothing,
) -> Outcome<Effect, Selector, Value>? {
  claim @still_replays(old self, reduce)
  claim if result is none { identical(self, old self) }
  claim identical(@checkpoint(), (old self).checkpoint())
  claim if middleware((old self).state(), old action) is some(chosen) {
    result is some(outcome)
      and identical(outcome.effects, reduce((old self).state(), chosen).effects)
      and if is_same((old self).state(), reduce((old self).state(), chosen).state) {
        identical(@history, old @history)
      } else {
        identical(@log(), (old self).log() + [chosen])
          and @undone().size == 0
          and identical(@state(), reduce((old self).state(), chosen).state)
      }
  } else {
    result is none
  }

  claim if result is some(outcome) {
    every id: Int { @has_served(id, old self, outcome.notifications) }
  }

  passed = try middleware(@history.state, action)
  @dispatch_checked(passed, is_same, reduce)
}

// Makes one step of all the actions that are logged until this group is closed. Groups nest, and
// only the outermost counts. Outside a group, each logged action is a step.
pub fn Store.open_group(edit self) { @history.open_group() }

// Closes the innermost open group, if there is one.
pub fn Store.close_group(edit self) { @history.close_group() }

// Closes every group, takes back the newest step, and returns the notifications that are due, as a
// dispatch would. If there's no step, it changes nothing and returns none, so groups stay open.
// Pass the reducer that the actions were dispatched with.
//
// It issues no effect, so those that the step caused are the caller's to reverse.
pub fn Store.undo<State, Action, Selector, Value, Input, Effect: Owned>(
  edit self,
  reduce: pure fn(take State, Action) -> Step<State, Effect> uses nothing,
) -> List<Notification<Selector, Value>>? {
  claim (result is none) == ((old self).undo_count() == 0)
  claim if result is not none { @undo_count() == (old self).undo_count() - 1 }
  claim identical(@timeline(reduce), (old self).timeline(reduce))
  claim if result is none { identical(self, old self) } else { @groups() == (0, false) }
  claim identical(@checkpoint(), (old self).checkpoint())
  claim identical(@log() + @undone(), (old self).log() + (old self).undone())
  claim if (old self).remembers(reduce) { @remembers(reduce) and @replays(reduce) }
  claim if result is some(due) {
    every id: Int { @has_served(id, old self, due) }
  }

  if not @history.undo(reduce) { return none }
  @notify_of_change()
}

// Closes every group, puts back the step that was undone last, and returns the notifications that
// are due. If there's no step, it changes nothing and returns none, so groups stay open. It runs no
// middleware and issues no effect.
pub fn Store.redo<State, Action, Selector, Value, Input, Effect: Owned>(
  edit self,
  reduce: pure fn(take State, Action) -> Step<State, Effect> uses nothing,
) -> List<Notification<Selector, Value>>? {
  claim (result is none) == ((old self).redo_count() == 0)
  claim if result is not none { @undo_count() == (old self).undo_count() + 1 }
  claim identical(@timeline(reduce), (old self).timeline(reduce))
  claim if result is none { identical(self, old self) } else { @groups() == (0, false) }
  claim identical(@checkpoint(), (old self).checkpoint())
  claim identical(@log() + @undone(), (old self).log() + (old self).undone())
  claim if (old self).remembers(reduce) { @remembers(reduce) and @replays(reduce) }
  claim if result is some(due) {
    every id: Int { @has_served(id, old self, due) }
  }

  if not @history.redo(reduce) { return none }
  @notify_of_change()
}

// Ends each call that may have changed the state, and returns the notifications that are due. The
// cache is told first, or it would give the answers for the earlier state.
//
// It's inline because a call would add about 30% to a dispatch that has no subscribers.
inline fn Store.notify_of_change(edit self) -> List<Notification<Selector, Value>> {
  @cache.note_change()
  @subscribers.notify(@history.state, edit @cache)
}

// Returns how many steps can be undone. An open group counts once it has an action.
pub fn Store.undo_count(self) -> Int { @history.undo_count }

// Returns how many steps can be redone. The next action that's logged discards them.
pub fn Store.redo_count(self) -> Int { @history.redo_count }

// Answers a selector for the current state, from the cache if its input hasn't changed. The answer
// is a copy, so have a selector that computes a large one return it in a Frozen.
pub fn Store.select(edit self, selector: Selector) -> Value {
  claim identical(self, Store { ..old self, cache: @cache })
  claim if (old self).is_sound() and @selectors().is_exact() {
    @is_sound() and identical(result, @selectors().fresh(@state(), selector))
  }

  @cache.refresh(@history.state, selector)
  @cache.answer(selector)
}

// Answers selectors by these functions from now on, and returns the notifications that are due, as
// a dispatch would. It forgets every cached answer, even if the functions are the same as before.
pub fn Store.replace_selectors(
  edit self,
  take selectors: Selectors<State, Selector, Value, Input>,
) -> List<Notification<Selector, Value>> {
  spec watches = old @subscribers.watches

  claim identical(@selectors(), old selectors) and identical(@history, old @history)
  claim every id: Int { @has_served(id, old self, result) }
  claim every id, before in watches {
    identical(@subscribers.watches[id].selector, before.selector)
  }

  // Only the subscribers' answers are computed again, and the count goes on from where it was.
  claim every selector: Selector {
    @cache.has_answer(selector) == (old @subscribers).is_watched(selector)
  }

  claim 0 <= @computations() - (old self).computations() <= watches.size

  // Unlike the other calls, this one is exact even if the old functions had left a stale answer.
  claim every id: Int { @has_served_exactly(id, old self, result) }

  @cache.replace_selectors(selectors)
  @subscribers.notify(@history.state, edit @cache)
}

// Asks for a notification from each dispatch, undo, redo or replacement that changes a selector's
// answer. None is due for the current answer, which `select` gives.
pub fn Store.subscribe(edit self, take selector: Selector) -> Subscription {
  claim identical(@history, old @history)
  claim (old self).watch(result) is none
  claim @has_issued(result) and every earlier: Subscription {
    if (old self).has_issued(earlier) { earlier.id < result.id }
  }

  claim every other: Subscription {
    other == result or identical(@watch(other), (old self).watch(other))
  }

  claim if (old self).is_sound() and @selectors().is_exact() {
    @is_sound()
      and @watch(result) is some(watch)
      and identical(watch.selector, old selector)
      and identical(watch.heard, @selectors().fresh(@state(), old selector))
  }

  current = @select(selector)
  @subscribers.add(selector, current)
}

// Ends a subscription. Returns false if it had already ended.
pub fn Store.unsubscribe(edit self, subscription: Subscription) -> Bool {
  claim identical(self, Store { ..old self, subscribers: @subscribers })
  claim result == ((old self).watch(subscription) is not none) and @watch(subscription) is none
  claim every other: Subscription {
    other == subscription or identical(@watch(other), (old self).watch(other))
  }

  @subscribers.remove(subscription)
}

// Returns how many answers have been computed and not taken from the cache.
pub fn Store.computations(self) -> Int { @cache.computations }

// Shortens the log to its newest `keep` actions, by replaying the older ones onto the checkpoint.
// Pass the reducer that they were dispatched with. This costs one reduction for each action that it
// removes, so it can be called after every dispatch. A step that loses an action can't be undone,
// so with undo, use `trim_steps`.
pub fn Store.trim_log<State, Action, Selector, Value, Input, Effect: Owned>(
  edit self,
  keep: Size,
  reduce: pure fn(take State, Action) -> Step<State, Effect> uses nothing,
) {
  spec removed = (old self).log()[..max((old self).log().size - keep, 0)]

  claim identical(self, Store { ..old self, history: @history })
  claim identical(@state(), (old self).state())
  claim identical(@log(), (old self).log().last_items(keep))
  claim identical(@undone(), (old self).undone()) and @redo_count() == (old self).redo_count()
  claim @history.step_starts() == (old @history).step_starts().last_items(keep)
  claim identical(@checkpoint(), replayed((old self).checkpoint(), removed, reduce))
  claim @still_replays(old self, reduce)

  @history.trim_log(keep, reduce)
}

// Shortens the log to the newest `keep` steps that can be undone, each of them whole, or to all of
// them if there are fewer. An open group counts once it has an action. The other actions go into
// the checkpoint as in `trim_log`, and at the same cost, including the rest of a step that was cut.
pub fn Store.trim_steps<State, Action, Selector, Value, Input, Effect: Owned>(
  edit self,
  keep: Size,
  reduce: pure fn(take State, Action) -> Step<State, Effect> uses nothing,
) {
  // The log is the newest steps that were asked for, from the first action of the oldest of them.
  claim @undo_count() == min(keep, (old self).undo_count())
  claim @log().is_empty() or @history.step_starts()[0]
  claim identical(@log(), (old self).log().last_items(@log().size))
  claim @history.step_starts() == (old @history).step_starts().last_items(@log().size)

  claim identical(self, Store { ..old self, history: @history })
  claim identical(@state(), (old self).state()) and @groups() == (old self).groups()
  claim identical(@undone(), (old self).undone()) and @redo_count() == (old self).redo_count()
  claim identical(
    @checkpoint(),
    replayed(
      (old self).checkpoint(),
      (old self).log()[..(old self).log().size - @log().size],
      reduce,
    ),
  )

  claim @still_replays(old self, reduce)

  @trim_log(@history.actions_in_newest_steps(keep), reduce)
}

// Frees the cached answers of selectors that have no subscriber. The cache keeps one answer for
// each selector that has been asked, so call this now and then if they take ever new arguments.
pub fn Store.trim_cache(edit self) {
  claim identical(self, Store { ..old self, cache: @cache })
  claim if (old self).is_sound() { @is_sound() }
  claim every selector: Selector {
    @cache.has_answer(selector)
      == ((old @cache).has_answer(selector) and @subscribers.is_watched(selector))
  }

  @cache.keep_only(@subscribers.selectors())
}

// What a call promises of the notifications that it returns, where `before` is the store that it
// was made on. They're in order and for current subscribers, and nobody's subscription has begun or
// ended. If the cache held nothing stale, they're exact too.
//
// This speaks of one id, and each claim supplies the `every`. An `every` in here would have to be
// proved not to panic, which a user's selectors may.
spec fn Store.has_served(
  self,
  id: Int,
  before: Store<State, Action, Selector, Value, Input>,
  notifications: [Notification<Selector, Value>],
) -> Bool {
  are_in_order(notifications)
    and are_for(notifications, before.subscribers.watches)
    and @subscribers.watches.has(id) == before.subscribers.watches.has(id)
    and if before.is_sound() { @has_served_exactly(id, before, notifications) }
}

// Unless the selectors hide a change, no answer is stale, and a subscriber with this id was
// notified just if its part differs.
spec fn Store.has_served_exactly(
  self,
  id: Int,
  before: Store<State, Action, Selector, Value, Input>,
  notifications: [Notification<Selector, Value>],
) -> Bool {
  if not @selectors().is_exact() { return true }
  @is_sound()
    and if before.subscribers.watches.get(id) is some(watch) {
      is_served(id, watch, @subscribers.watches[id], notifications, @state(), @selectors())
    }
}

// Whether replaying the log from the checkpoint gives exactly the current state.
pub spec fn Store.replays<State, Action, Selector, Value, Input, Effect: Owned>(
  self,
  reduce: pure fn(take State, Action) -> Step<State, Effect> uses nothing,
) -> Bool {
  identical(@state(), replayed(@checkpoint(), @log(), reduce))
}

// Whether the log replays, and each copy of the state that's kept for undo is what the log led to
// at that point. That's true of a new store, and every call with the same reducer keeps it true.
pub spec fn Store.remembers<State, Action, Selector, Value, Input, Effect: Owned>(
  self,
  reduce: pure fn(take State, Action) -> Step<State, Effect> uses nothing,
) -> Bool {
  @history.remembers(reduce)
}

// A call keeps each of those two true. Neither half follows from the other. The first asks less of
// the store, so a caller who only needs the log to replay needn't know about the snapshots. The
// second promises more, which undo needs since it starts from one.
spec fn Store.still_replays<State, Action, Selector, Value, Input, Effect: Owned>(
  self,
  before: Store<State, Action, Selector, Value, Input>,
  reduce: pure fn(take State, Action) -> Step<State, Effect> uses nothing,
) -> Bool {
  (if before.replays(reduce) { @replays(reduce) })
    and if before.remembers(reduce) { @remembers(reduce) }
}

// The actions that could be redone, in the order that they were dispatched.
pub spec fn Store.undone(self) -> [Action] { @history.undone() }

// The state before each step that can be undone or redone, and then the state after them all.
pub spec fn Store.timeline<State, Action, Selector, Value, Input, Effect: Owned>(
  self,
  reduce: pure fn(take State, Action) -> Step<State, Effect> uses nothing,
) -> [State] {
  @history.timeline(reduce)
}

// The counts say where the current state is on the timeline.
pub proof fn Store.is_on_its_timeline<State, Action, Selector, Value, Input, Effect: Owned>(
  self,
  reduce: pure fn(take State, Action) -> Step<State, Effect> uses nothing,
) {
  require @replays(reduce)
  claim @undo_count() >= 0 and @redo_count() >= 0
  claim @timeline(reduce).size == @undo_count() + 1 + @redo_count()
  claim identical(@timeline(reduce)[@undo_count()], @state())

  is_on_timeline(@history, reduce)
}

// How many groups are open, and whether the outermost has had an action.
pub spec fn Store.groups(self) -> (Int, Bool) { (@history.open_groups, @history.is_mid_step) }

spec fn Store.snapshot_count(self) -> Int { @history.snapshots.saved.size }

// The functions that the store was last given.
pub spec fn Store.selectors(self) -> Selectors<State, Selector, Value, Input> { @cache.selectors }

// Whether the cache holds nothing stale. That's true of a new store, and every call keeps it true
// as long as its selectors are exact.
pub spec fn Store.is_sound(self) -> Bool { @cache.is_sound(@state()) }

// Whether this store has given out that id, or a higher one.
pub spec fn Store.has_issued(self, subscription: Subscription) -> Bool {
  subscription.id < @subscribers.next_id
}

pub spec fn Store.has_ended(self, subscription: Subscription) -> Bool {
  @has_issued(subscription) and @watch(subscription) is none
}

// What a subscription selects and last heard, or none if it has ended.
spec fn Store.watch(self, subscription: Subscription) -> Watch<Selector, Value>? {
  @subscribers.watches.get(subscription.id)
}
