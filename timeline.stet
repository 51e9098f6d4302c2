// What claims mean by the states that undo and redo move between. None of this is built.

import ./replay_lemmas { replays_in_two_parts }
import ./replay_store { Step, replayed }

// The state before each step that starts among these actions, oldest first.
pub spec fn states_before_steps<State: Owned + Copy, Action, Effect: Owned>(
  start: State,
  actions: [Action],
  starts_step: [Bool],
  reduce: pure fn(take State, Action) -> Step<State, Effect> uses nothing,
) -> [State] {
  claim if actions.size == starts_step.size { result.size == starts_step.count(starts => starts) }

  if actions.size == 0 or actions.size != starts_step.size { return [] }
  last = actions.size - 1
  earlier = states_before_steps(start, actions[..last], starts_step[..last], reduce)
  if starts_step[last] { earlier + [replayed(start, actions[..last], reduce)] } else { earlier }
}

// The actions can be split anywhere, and each step still starts from the same state.
pub proof fn steps_in_two_parts<State: Owned + Copy, Action, Effect: Owned>(
  start: State,
  actions: [Action],
  starts_step: [Bool],
  at: Int,
  reduce: pure fn(take State, Action) -> Step<State, Effect> uses nothing,
) {
  require 0 <= at <= actions.size, actions.size == starts_step.size

  spec middle = replayed(start, actions[..at], reduce)
  spec later = states_before_steps(middle, actions[at..], starts_step[at..], reduce)

  claim identical(
    states_before_steps(start, actions, starts_step, reduce),
    states_before_steps(start, actions[..at], starts_step[..at], reduce) + later,
  )

  claim if at < actions.size and starts_step[at] { later.size > 0 and identical(later[0], middle) }

  if at < actions.size {
    last = actions.size - 1
    steps_in_two_parts(start, actions[..last], starts_step[..last], at, reduce)
    replays_in_two_parts(start, actions[..last], at, reduce)
  }
}
