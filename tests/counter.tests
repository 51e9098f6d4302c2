// A store of one number, which each action adds to. An action issues itself as an effect. The tests
// of undo, groups, trims and checked dispatch share it.

import replay_store { Notification, Selectors, Step, Store, Subscription, are_equal, plain }

pub type Part = number | parity
pub type Counter = Store<Int, Int, Part, Int, Int>

pub fn add(take number: Int, more: Int) -> Step<Int, Int> {
  Step { state: number + more, effects: [more] }
}

pub fn part_of(number: Int, part: Part) -> Int {
  match part {
    :number => number
    :parity => number.floor_mod(2)
  }
}

pub fn parts() -> Selectors<Int, Part, Int, Int> { plain(part_of, are_equal) }

// Dispatches each action, and checks that it gives its own effect and no other.
pub fn send(edit store: Counter, actions: [Int]) {
  for action in actions { expect store.dispatch(action, add).effects == [action] }
}

pub fn counts(store: Counter) -> (Int, Int) { (store.undo_count(), store.redo_count()) }

pub fn change(subscription: Subscription, previous: Int, value: Int) -> Notification<Part, Int> {
  Notification { subscription, selector: :number, previous, value }
}
