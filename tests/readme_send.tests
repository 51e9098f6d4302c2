// Users copy README's `send` into programs of their own. This does the same, and tests it on cases
// that README's example doesn't reach.

import replay_store { Notification, Step, Store, Subscription, are_equal, plain }

// Here README's store holds a number. An action adds to it, and its effects dispatch more actions.
type Thermostat = Store<Int, Action, (), Int, Int>
data Action { more: i8, effects: List<Action> = [] }

fn reduce(take number: Int, action: Action) -> Step<Int, Action> {
  Step { state: number + action.more, effects: action.effects }
}

fn perform(effect: Action) -> Action? { effect }

port Screen {
  show(due: Notification<(), Int>) -> Action?
}

fn hear(due: Notification<(), Int>) -> Action? { Screen.show(due) }

// Keeps what the subscribers hear. The first few times, they answer as they've been told to.
type FakeScreen { answers: List<Action?> = [], shown: List<Notification<(), Int>> = [] }

FakeScreen is Screen {
  fn show(edit self, due: Notification<(), Int>) -> Action? {
    @shown.push(due)
    try @answers.get(@shown.size - 1)
  }
}

// This is README's, and test/readme_copies.sh checks that the two are the same.
fn send(edit store: Thermostat, take first: Action) {
  var waiting = Deque.of([first])
  while waiting.pop_front() is some(action) {
    outcome = store.dispatch(action, reduce)
    for due in outcome.notifications {
      if hear(due) is some(next) { waiting.push_back(next) }
    }

    for effect in outcome.effects {
      if perform(effect) is some(next) { waiting.push_back(next) }
    }

    store.trim_steps(100, reduce)
  }
}

fn changes(shown: [Notification<(), Int>], subscription: Subscription) -> List<(Int, Int)> {
  shown.filter(due => due.subscription == subscription).map(due => (due.previous, due.value))
}

fn whole(number: Int, _selector: ()) -> Int { number }
fn new_store() -> Thermostat { Thermostat.new(0, plain(whole, are_equal)) }

test "a long drag can be undone, and so can the step before it" with Screen = FakeScreen {} {
  var store = new_store()
  for _ in 0..50 { send(edit store, Action { more: 1 }) }
  store.open_group()
  for _ in 0..1001 { send(edit store, Action { more: 1 }) }
  store.close_group()
  expect store.undo(reduce) == [] and store.state() == 50
  expect store.undo(reduce) == [] and store.state() == 49
}

type Length = Int where 1 <= it <= 5000

test "the latest steps can all be undone, however long they are" (drags: [Length; 8])
    with Screen = FakeScreen {} {
  var store = new_store()
  for moves in drags {
    store.open_group()
    for _ in 0..moves { send(edit store, Action { more: 1 }) }
    store.close_group()
  }

  for at in reverse 0..drags.size {
    expect store.undo(reduce) == [] and store.state() == drags[..at].sum()
  }
}

test "changes are heard in order when an effect dispatches" with Screen = FakeScreen {} {
  var store = new_store()
  mine = store.subscribe(())
  send(edit store, Action { more: 1, effects: [Action { more: 10 }] })
  expect changes(Screen.shown, mine) == [(0, 1), (1, 11)]
}

test "and when a subscriber does" with Screen = FakeScreen { answers: [Action { more: 10 }] } {
  var store = new_store()
  a = store.subscribe(())
  b = store.subscribe(())
  send(edit store, Action { more: 1 })
  for subscription in [a, b] {
    expect changes(Screen.shown, subscription) == [(0, 1), (1, 11)]
  }
}

fn Action.total(self) -> Int { Int(@more) + @effects.sum(effect => effect.total()) }

test "whoever dispatches, no action is lost and every subscriber follows the state to its end" (
  actions: List<Action>,
  answers: List<Action?>,
) with Screen = FakeScreen { answers } {
  var store = new_store()
  subscriptions = List.filled_by(3, _ => store.subscribe(()))
  for at, action in actions {
    send(edit store, action)
    answered = answers.first_items(Screen.shown.size).sum(answer => answer?.total() else 0)
    expect store.state() == actions[..at + 1].sum(sent => sent.total()) + answered

    for subscription in subscriptions {
      var showing = 0
      for (previous, value) in changes(Screen.shown, subscription) {
        expect previous == showing
        showing = value
      }

      expect showing == store.state()
    }
  }
}
