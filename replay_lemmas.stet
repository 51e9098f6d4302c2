// Facts about replaying a list of actions, for proofs to use. None of this is built.

import ./replay_store { Step, replayed }

// A replay can stop at any action, and go on from the state that it had reached.
pub proof fn replays_in_two_parts<State: Owned + Copy, Action, Effect: Owned>(
  start: State,
  actions: [Action],
  at: Int,
  reduce: pure fn(take State, Action) -> Step<State, Effect> uses nothing,
) {
  require 0 <= at <= actions.size
  claim identical(
    replayed(start, actions, reduce),
    replayed(replayed(start, actions[..at], reduce), actions[at..], reduce),
  )

  if at < actions.size {
    replays_in_two_parts(start, actions[..actions.size - 1], at, reduce)
  }
}

// So the checkpoint can move to `at`, and each later state, such as a snapshot, still follows.
pub proof fn prefixes_replay_in_two_parts<State: Owned + Copy, Action, Effect: Owned>(
  start: State,
  actions: [Action],
  at: Int,
  reduce: pure fn(take State, Action) -> Step<State, Effect> uses nothing,
) {
  require 0 <= at <= actions.size
  claim every end in at..=actions.size {
    identical(
      replayed(start, actions[..end], reduce),
      replayed(replayed(start, actions[..at], reduce), actions[at..end], reduce),
    )
  } by {
    // Each prefix is a list of actions in its own right.
    replays_in_two_parts(start, actions[..end], at, reduce)
  }
}
