// The current state, and the log of actions that reproduces it. They're kept in a module of their
// own so that nothing can change one without the other.

import ./replay_store { Step }

pub type History<State: Owned + Copy, Action: Owned> {
  pub readonly state: State,
  pub readonly checkpoint: State,
  actions: List<Action> = [],
}

pub fn History.new(take state: State) -> History<State, Action> {
  History { state, checkpoint: state }
}

pub fn History.log(self) -> [Action] { @actions }

// Reduces the state by an action and logs it, and returns the reducer's effects.
pub fn History.apply<State, Action, Effect: Owned>(
  edit self,
  take action: Action,
  reduce: pure fn(take State, Action) -> Step<State, Effect> uses nothing,
) -> List<Effect> {
  Step { state, effects } = reduce(@state, action)
  @state = state
  @actions.push(action)
  effects
}
