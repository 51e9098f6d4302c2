// A reducer is a function from a state and an action to a Step. Every call that takes one asks for
// a pure function, so a reducer that reads a clock, or anything else that a replay couldn't repeat,
// doesn't compile. It owns the state that it's given, so it can edit and return that with no copy.

part of replay_store

// The next state, and the effects that the caller should perform, in order.
pub data Step<State, Effect> { state: State, effects: List<Effect> = [] }

// Runs another reducer on this step's state, and puts its effects after this step's. That combines
// two reducers of one state: `first(state, action).then(action, second)`.
pub fn Step.then<State: Owned, Effect: Owned, Action>(
  take self,
  action: Action,
  reduce: pure fn(take State, Action) -> Step<State, Effect> uses nothing,
) -> Step<State, Effect> {
  spec second = reduce(old @state, action)

  claim identical(result.state, second.state)
  claim identical(result.effects, old @effects + second.effects)

  var effects = take @effects
  next = reduce(take @state, action)
  effects.append(take next.effects)
  Step { state: take next.state, effects }
}

// Runs a child's reducer on its part of a parent's state, and returns its effects as the parent's.
// The part can be any place, such as a field, a list's item or a map's value. The child is given
// only that part and can't edit anything that it captures, so it can't change the rest.
pub fn scope<Child: Owned + Copy, ChildAction, ChildEffect: Owned, Effect: Owned>(
  edit part: Child,
  action: ChildAction,
  reduce: pure fn(take Child, ChildAction) -> Step<Child, ChildEffect> uses nothing,
  wrap_effect: pure fn(ChildEffect) -> Effect uses nothing,
) -> List<Effect> {
  claim identical(part, reduce(old part, action).state)
  claim identical(result, reduce(old part, action).effects.map(wrap_effect))

  Step { state, effects } = reduce(part, action)
  part = state
  effects.map(wrap_effect)
}

// Returns the state that the actions lead to. Their effects were issued when they were dispatched,
// so they're dropped here.
pub fn replay<State: Owned + Copy, Action, Effect: Owned>(
  take start: State,
  actions: [Action],
  reduce: pure fn(take State, Action) -> Step<State, Effect> uses nothing,
) -> State {
  claim identical(result, replayed(old start, actions, reduce))

  var state = start
  for action in actions { state = reduce(state, action).state }
  state
}

// What claims mean by a replay: each action is reduced once, in order.
pub spec fn replayed<State: Owned + Copy, Action, Effect: Owned>(
  start: State,
  actions: [Action],
  reduce: pure fn(take State, Action) -> Step<State, Effect> uses nothing,
) -> State {
  if actions.size == 0 { return start }
  reduce(replayed(start, actions[..actions.size - 1], reduce), actions[actions.size - 1]).state
}
