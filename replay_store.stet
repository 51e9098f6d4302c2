// A store that holds all of a program's state in one value, which changes only through actions.
//
// The store is data, and runs nothing by itself. Each call is passed the functions that it needs,
// and a dispatch returns the work that its caller has to do.

pub module

part reducers

import ./history { History }

pub type Store<State: Owned + Copy, Action: Owned> { history: History<State, Action> }

// What a dispatch leaves for its caller to do.
pub data Outcome<Effect> { effects: List<Effect> }

pub fn Store.new(take state: State) -> Store<State, Action> {
  Store { history: History.new(state) }
}

pub fn Store.state(self) -> read State { @history.state }

// Returns the state that the log starts from.
pub fn Store.checkpoint(self) -> read State { @history.checkpoint }

// Returns the actions that have reached the reducer since the checkpoint, oldest first.
pub fn Store.log(self) -> [Action] { @history.log() }

// Reduces the state by an action, and logs the action.
pub fn Store.dispatch<State, Action, Effect: Owned>(
  edit self,
  take action: Action,
  reduce: pure fn(take State, Action) -> Step<State, Effect> uses nothing,
) -> Outcome<Effect> {
  Outcome { effects: @history.apply(action, reduce) }
}

// Dispatches the action that the middleware returns in place of this one. If it returns none, the
// action is dropped, nothing changes and the result is none.
//
// A replay doesn't run middleware, so unlike a reducer it may read a clock or keep a count. To
// chain two, write `(state, action) => second(state, try first(state, action))`.
pub fn Store.dispatch_through<State, Action, Effect: Owned>(
  edit self,
  take action: Action,
  middleware: fn(State, take Action) -> Action?,
  reduce: pure fn(take State, Action) -> Step<State, Effect> uses nothing,
) -> Outcome<Effect>? {
  passed = try middleware(@history.state, action)
  @dispatch(passed, reduce)
}

// Shortens the log to its newest `keep` actions, by replaying the older ones onto the checkpoint.
// Pass the reducer that they were dispatched with. This costs one reduction for each action that it
// removes, so it can be called after every dispatch.
pub fn Store.trim_log<State, Action, Effect: Owned>(
  edit self,
  keep: Size,
  reduce: pure fn(take State, Action) -> Step<State, Effect> uses nothing,
) {
  @history.trim(keep, reduce)
}
