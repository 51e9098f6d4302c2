// Copies of earlier states, which spare an undo from replaying the whole log.
//
// They're close together just behind the state that the last undo went back to, and the gaps double
// from there. A position is kept while it's less than twice its lowest set bit behind, so there's
// at most one for each bit: 20 for a million actions. Undoing all of those reduces each about 10
// times.

import ./replay_store { Step, replayed }

// They're in order, and none is past the end of the log, so a dispatch never has to discard one.
pub type Snapshots<State: Owned + Copy> { pub readonly saved: List<Snapshot<State>> = [] }

// The state after the first `at` actions in the history's list.
pub data Snapshot<State> { at: Size, state: State }

pub fn Snapshots.new() -> Snapshots<State> { Snapshots {} }

// Returns the state after `actions`, of which the checkpoint includes the first `checkpoint_at`. It
// starts from the latest snapshot that it can, and saves more on the way, at least `min_gap` apart.
pub fn Snapshots.rewind<State, Action, Effect: Owned>(
  edit self,
  checkpoint: State,
  actions: [Action],
  checkpoint_at: Size,
  min_gap: Size,
  reduce: pure fn(take State, Action) -> Step<State, Effect> uses nothing,
) -> State {
  spec can_trust = checkpoint_at <= actions.size
    and (old self).are_true(checkpoint, actions, checkpoint_at, reduce)

  claim every snapshot in @saved { snapshot.at <= actions.size }
  claim if can_trust {
    identical(result, replayed(checkpoint, actions[checkpoint_at..], reduce))
      and @are_true(checkpoint, actions, checkpoint_at, reduce)
  }

  target = actions.size
  @saved.retain(snapshot => is_worth_keeping(snapshot.at, target))
  var (at, state) = if @saved.last() is some(latest) {
    (latest.at, latest.state)
  } else {
    (checkpoint_at, checkpoint)
  }

  while at < target {
    invariant every snapshot in @saved { snapshot.at <= target }
    invariant if can_trust {
      checkpoint_at <= at <= target
        and identical(state, replayed(checkpoint, actions[checkpoint_at..at], reduce))
        and @are_true(checkpoint, actions, checkpoint_at, reduce)
    }

    state = reduce(state, actions[at]).state
    at += 1
    if is_worth_keeping(at, target) and lowest_bit(at) >= min_gap {
      @saved.push(Snapshot { at, state })
    }
  }

  state
}

// Frees the snapshots that the checkpoint has reached.
pub fn Snapshots.drop_through(edit self, at: Size) { @saved.retain(snapshot => snapshot.at > at) }

// Whether each snapshot within these actions is the state that they lead to by then.
pub spec fn Snapshots.are_true<State, Action, Effect: Owned>(
  self,
  checkpoint: State,
  actions: [Action],
  checkpoint_at: Int,
  reduce: pure fn(take State, Action) -> Step<State, Effect> uses nothing,
) -> Bool {
  every snapshot in @saved {
    0 <= checkpoint_at <= snapshot.at
      and if snapshot.at <= actions.size {
        identical(snapshot.state, replayed(checkpoint, actions[checkpoint_at..snapshot.at], reduce))
      }
  }
}

// The factor of two keeps those on both sides of a round position, so that undoing and redoing
// back and forth across it doesn't replay the long gap before it each time.
fn is_worth_keeping(at: Size, target: Size) -> Bool {
  at <= target and (target - at) / 2 < lowest_bit(at)
}

fn lowest_bit(at: Size) -> Int { at & -at }
