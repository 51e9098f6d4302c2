// The current state, and the log of actions that reproduces it. They're kept in a module of their
// own so that nothing can change one without the other.

import ./replay_store { Step, replay, replayed }

pub type History<State: Owned + Copy, Action: Owned> {
  pub readonly state: State,
  pub readonly checkpoint: State,
  actions: List<Action> = [],
  // The checkpoint already includes this many actions at the front of the list. They're removed in
  // batches, so that trimming after every dispatch doesn't shift the whole log each time.
  trimmed: Size = 0,
  // The log ends here. The actions from here on have been undone, and can be redone.
  end: Size = 0,
} where trimmed <= end <= actions.size

pub fn History.new(take state: State) -> History<State, Action> {
  History { state, checkpoint: state }
}

pub fn History.log(self) -> [Action] { @actions[@trimmed..@end] }

pub fn History.undo_count(self) -> Int { @end - @trimmed }
pub fn History.redo_count(self) -> Int { @actions.size - @end }

// Reduces the state by an action and logs it, and returns the reducer's effects.
pub fn History.apply<State, Action, Effect: Owned>(
  edit self,
  take action: Action,
  reduce: pure fn(take State, Action) -> Step<State, Effect> uses nothing,
) -> List<Effect> {
  Step { state, effects } = reduce(@state, action)
  @state = state
  @actions.truncate(@end)
  @actions.push(action)
  @end += 1
  effects
}

// Takes back the newest step. Returns false if there's none.
pub fn History.undo<State, Action, Effect: Owned>(
  edit self,
  reduce: pure fn(take State, Action) -> Step<State, Effect> uses nothing,
) -> Bool {
  if @undo_count() == 0 { return false }
  @end -= 1
  @state = replay(@checkpoint, @log(), reduce)
  true
}

// Puts back the step that was undone last. Returns false if there's none.
pub fn History.redo<State, Action, Effect: Owned>(
  edit self,
  reduce: pure fn(take State, Action) -> Step<State, Effect> uses nothing,
) -> Bool {
  if @redo_count() == 0 { return false }
  @state = reduce(@state, @actions[@end]).state
  @end += 1
  true
}

// Moves the checkpoint forward until the log has at most `keep` actions.
pub fn History.trim<State, Action, Effect: Owned>(
  edit self,
  keep: Size,
  reduce: pure fn(take State, Action) -> Step<State, Effect> uses nothing,
) {
  first_kept = @end - keep
  if first_kept <= @trimmed { return }
  proof replays_in_two_parts(@checkpoint, @log(), first_kept - @trimmed, reduce)
  @checkpoint = replay(@checkpoint, @actions[@trimmed..first_kept], reduce)
  @trimmed = first_kept

  // The actions that can be redone have to be shifted too, so they count towards a batch's size.
  if first_kept >= @actions.size - first_kept {
    @trimmed = 0
    @end = keep
    @actions.remove_range(0, first_kept)
  }
}

proof fn replays_in_two_parts<State: Owned + Copy, Action, Effect: Owned>(
  start: State,
  actions: [Action],
  at: Int,
  reduce: pure fn(take State, Action) -> Step<State, Effect> uses nothing,
) {
  require 0 <= at <= actions.size
  claim identical(
    replayed(start, actions, reduce),
    replayed(replayed(start, actions[..at], reduce), actions[at..], reduce),
  )

  if at < actions.size {
    replays_in_two_parts(start, actions[..actions.size - 1], at, reduce)
  }
}
