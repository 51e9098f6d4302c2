// A reducer is a function from a state and an action to a Step. Every call that takes one asks for
// a pure function, so a reducer that reads a clock, or anything else that a replay couldn't repeat,
// doesn't compile. It owns the state that it's given, so it can edit and return that with no copy.

part of replay_store

// The next state, and the effects that the caller should perform, in order.
pub data Step<State, Effect> { state: State, effects: List<Effect> = [] }

// Returns the state that the actions lead to. Their effects were issued when they were dispatched,
// so they're dropped here.
pub fn replay<State: Owned, Action, Effect: Owned>(
  take start: State,
  actions: [Action],
  reduce: pure fn(take State, Action) -> Step<State, Effect> uses nothing,
) -> State {
  var state = start
  for action in actions { state = reduce(state, action).state }
  state
}
