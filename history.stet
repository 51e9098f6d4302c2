// The current state, the log of actions that reproduces it, and the steps that those make up.
// They're kept in a module of their own so that nothing can change one without the others.

import ./replay_lemmas { prefixes_replay_in_two_parts, replays_in_two_parts }
import ./replay_store { Step, replay, replayed }
import ./snapshots { Snapshots }
import ./timeline { states_before_steps, steps_in_two_parts }

pub type History<State: Owned + Copy, Action: Owned> {
  pub readonly state: State,
  pub readonly checkpoint: State,
  actions: List<Action> = [],
  // The checkpoint already includes this many actions at the front of the list. They're removed in
  // batches, so that trimming after every dispatch doesn't shift the whole log each time.
  trimmed: Size = 0,
  // The log ends here. The actions from here on have been undone, and can be redone.
  end: Size = 0,
  // Whether each action is the first of its step. A step that loses any action to the checkpoint
  // loses that one, so it's no longer found.
  starts_step: List<Bool> = [],
  pub readonly undo_count: Int = 0,
  pub readonly redo_count: Int = 0,
  pub readonly open_groups: Int = 0,
  // Whether the outermost open group has had an action, so that the next one joins its step.
  pub readonly is_mid_step: Bool = false,
  pub readonly snapshots: Snapshots<State>,
} where trimmed <= end <= actions.size and starts_step.size == actions.size
  claim @undo_count == @starts_step[@trimmed..@end].count(starts => starts)
  claim @redo_count == @starts_step[@end..].count(starts => starts)

  // The log never ends in the middle of a step.
  claim @end == @actions.size or (@starts_step[@end] and not @is_mid_step)
  claim @open_groups >= 0 and if @is_mid_step { @open_groups > 0 }
  claim every snapshot in @snapshots.saved { @trimmed <= snapshot.at <= @end }

pub fn History.new(take state: State) -> History<State, Action> {
  History { state, checkpoint: state, snapshots: Snapshots.new() }
}

pub fn History.log(self) -> [Action] { @actions[@trimmed..@end] }

// Reduces the state by an action and logs it, and returns the reducer's effects.
pub fn History.apply<State, Action, Effect: Owned>(
  edit self,
  take action: Action,
  reduce: pure fn(take State, Action) -> Step<State, Effect> uses nothing,
) -> List<Effect> {
  claim if (old self).remembers(reduce) { @remembers(reduce) }
  claim if (old self).remembers(reduce) {
    identical(@timeline(reduce), (old self).timeline(reduce).first_items(@undo_count) + [@state])
  }

  proof is_on_timeline(self, reduce)
  Step { state, effects } = reduce(@state, action)
  @state = state
  @record(action)
  effects
}

// The same, unless the next state is the same as this one by `is_same`. Then nothing changes, not
// even what `is_same` overlooks, since the log couldn't replay that.
pub fn History.apply_checked<State, Action, Effect: Owned>(
  edit self,
  take action: Action,
  is_same: pure fn(State, State) -> Bool uses nothing,
  reduce: pure fn(take State, Action) -> Step<State, Effect> uses nothing,
) -> List<Effect> {
  claim if (old self).remembers(reduce) { @remembers(reduce) }
  claim if (old self).remembers(reduce)
      and not is_same(old @state, reduce(old @state, old action).state) {
    identical(@timeline(reduce), (old self).timeline(reduce).first_items(@undo_count) + [@state])
  }

  proof is_on_timeline(self, reduce)
  Step { state, effects } = reduce(copy @state, action)
  if is_same(@state, state) { return effects }
  @state = state
  @record(action)
  effects
}

// Logs an action that has just been reduced, in place of all that could be redone.
fn History.record(edit self, take action: Action) {
  if @end < @actions.size {
    @actions.truncate(@end)
    @starts_step.truncate(@end)
    @redo_count = 0
  }

  @actions.push(action)
  @starts_step.push(not @is_mid_step)
  @end += 1
  if not @is_mid_step { @undo_count += 1 }
  @is_mid_step = @open_groups > 0
}

pub fn History.open_group(edit self) { @open_groups += 1 }

pub fn History.close_group(edit self) {
  if @open_groups > 1 { @open_groups -= 1 } else { @close_every_group() }
}

fn History.close_every_group(edit self) {
  @open_groups = 0
  @is_mid_step = false
}

// Takes back the newest step. Returns false if there's none.
pub fn History.undo<State, Action, Effect: Owned>(
  edit self,
  reduce: pure fn(take State, Action) -> Step<State, Effect> uses nothing,
) -> Bool {
  claim if (old self).remembers(reduce) { @remembers(reduce) }

  if @undo_count == 0 { return false }
  @close_every_group()
  in_log = @starts_step[@trimmed..@end].find_last_where(starts => starts)
    else panic("a step that's counted is in the log")
  start = @trimmed + in_log

  // Snapshots that are closer together than this step's length would copy the state many times in
  // undoing one long drag.
  @state = @snapshots.rewind(
    @checkpoint,
    actions: @actions[..start],
    checkpoint_at: @trimmed,
    min_gap: @end - start,
    reduce: reduce,
  )
  @end = start
  @undo_count -= 1
  @redo_count += 1
  true
}

// Puts back the step that was undone last. Returns false if there's none.
pub fn History.redo<State, Action, Effect: Owned>(
  edit self,
  reduce: pure fn(take State, Action) -> Step<State, Effect> uses nothing,
) -> Bool {
  claim if (old self).remembers(reduce) { @remembers(reduce) }

  if @redo_count == 0 { return false }
  @close_every_group()

  // The step ends where the next one starts, or else with the list.
  var next = @actions.size
  for at in @end + 1..@actions.size {
    if @starts_step[at] {
      next = at
      break
    }
  }

  proof replays_in_two_parts(@checkpoint, @actions[@trimmed..next], @end - @trimmed, reduce)
  @state = replay(@state, @actions[@end..next], reduce)
  @end = next
  @undo_count += 1
  @redo_count -= 1
  true
}

// Shortens the log to its newest `keep` actions, wherever their steps begin.
pub fn History.trim_log<State, Action, Effect: Owned>(
  edit self,
  keep: Size,
  reduce: pure fn(take State, Action) -> Step<State, Effect> uses nothing,
) {
  claim if (old self).remembers(reduce) { @remembers(reduce) }
  claim identical(
    @timeline(reduce),
    (old self).timeline(reduce).last_items(@undo_count + 1 + @redo_count),
  )

  first_kept = @end - keep
  if first_kept <= @trimmed { return }
  @move_checkpoint(first_kept, reduce)

  // The actions that can be redone have to be shifted too, so they count towards a batch's size.
  if @trimmed >= @actions.size - @trimmed { @compact() }
}

// Moves the checkpoint forward, to just before the action at `first_kept`. The steps and the
// snapshots that it passes are lost, but the actions stay in the list.
fn History.move_checkpoint<State, Action, Effect: Owned>(
  edit self,
  first_kept: Size,
  reduce: pure fn(take State, Action) -> Step<State, Effect> uses nothing,
) {
  require @trimmed <= first_kept <= @end
  claim if (old self).remembers(reduce) { @remembers(reduce) }
  claim identical(
    @timeline(reduce),
    (old self).timeline(reduce).last_items(@undo_count + 1 + @redo_count),
  )

  spec passed = first_kept - @trimmed
  proof prefixes_replay_in_two_parts(@checkpoint, @actions[@trimmed..], passed, reduce)
  proof steps_in_two_parts(
    @checkpoint,
    @actions[@trimmed..],
    @starts_step[@trimmed..],
    passed,
    reduce,
  )

  @checkpoint = replay(@checkpoint, @actions[@trimmed..first_kept], reduce)
  subtract_steps(edit @undo_count, @starts_step[@trimmed..first_kept])
  @snapshots.drop_through(first_kept)
  @trimmed = first_kept
}

// This counts down by ones, since a larger subtraction would have to be proved not to overflow, and
// a library's guards can't rely on its types' claims.
fn subtract_steps(edit count: Int, starts_step: [Bool]) {
  claim count == old count - starts_step.count(starts => starts)

  for starts in starts_step {
    if starts { count -= 1 }
  }
}

// Removes from both lists the actions that the checkpoint already includes.
fn History.compact(edit self) {
  removed = @trimmed
  @trimmed = 0
  @end -= removed
  @actions.remove_range(0, removed)
  @starts_step.remove_range(0, removed)

  // Their positions have moved. Making them again replays no more actions than were just removed.
  @snapshots = Snapshots.new()
}

// Returns how many actions there are in the newest `count` steps that can be undone, or in all of
// them if there are fewer. It searches from the oldest, so it passes only what a trim would remove.
pub fn History.actions_in_newest_steps(self, count: Size) -> Size {
  claim result <= @log().size and (result == 0 or @starts_step[@end - result])
  claim @starts_step[@end - result..@end].count(starts => starts) == min(count, @undo_count)

  var first = @trimmed, steps = @undo_count
  while first < @end {
    invariant @trimmed <= first <= @end and min(count, @undo_count) <= steps <= @undo_count
    invariant steps == @starts_step[first..@end].count(starts => starts)

    if @starts_step[first] {
      if steps <= count { break }
      steps -= 1
    }

    first += 1
  }

  @end - first
}

// Returns the actions that could be redone, in the order that they were dispatched.
pub spec fn History.undone(self) -> [Action] { @actions[@end..] }

// Whether the state and every snapshot are what the log leads to.
pub spec fn History.remembers<State, Action, Effect: Owned>(
  self,
  reduce: pure fn(take State, Action) -> Step<State, Effect> uses nothing,
) -> Bool {
  identical(@state, replayed(@checkpoint, @log(), reduce))
    and @snapshots.are_true(@checkpoint, @actions[..@end], @trimmed, reduce)
}

// The state before each step that can be undone or redone, and then the state after them all.
pub spec fn History.timeline<State, Action, Effect: Owned>(
  self,
  reduce: pure fn(take State, Action) -> Step<State, Effect> uses nothing,
) -> [State] {
  states_before_steps(@checkpoint, @actions[@trimmed..], @starts_step[@trimmed..], reduce)
    + [replayed(@checkpoint, @actions[@trimmed..], reduce)]
}

// Whether each action in the log is the first of its step.
pub spec fn History.step_starts(self) -> [Bool] { @starts_step[@trimmed..@end] }

// The log ends between two steps, so it leads to a state on the timeline.
pub proof fn is_on_timeline<State: Owned + Copy, Action: Owned, Effect: Owned>(
  history: History<State, Action>,
  reduce: pure fn(take State, Action) -> Step<State, Effect> uses nothing,
) {
  spec timeline = history.timeline(reduce)

  claim history.undo_count >= 0 and history.redo_count >= 0
  claim timeline.size == history.undo_count + 1 + history.redo_count
  claim identical(timeline[history.undo_count], replayed(history.checkpoint, history.log(), reduce))
  claim identical(
    timeline[..history.undo_count],
    states_before_steps(history.checkpoint, history.log(), history.step_starts(), reduce),
  )

  steps_in_two_parts(
    history.checkpoint,
    history.actions[history.trimmed..],
    history.starts_step[history.trimmed..],
    history.log().size,
    reduce,
  )
}
