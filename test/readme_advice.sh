#!/bin/bash
# Users copy README's functions into programs of their own. This does the same, and tests them
# there, on cases that README's example doesn't reach.
set -euo pipefail
mkdir -p tmp
folder=$(mktemp -d tmp/readme_advice.XXXXXX)
trap 'rm -r "$folder"' EXIT

# Prints one of README's functions.
from_readme() {
  sed -n "/^fn $1[(<]/,/^}/p" README.md | grep '' || { echo "README has no fn $1" >&2; exit 1; }
}

cat > "$folder/sending.stet" << 'END'
import replay_store { Notification, Step, Store, Subscription, are_equal, plain }

// Here README's store holds a number. An action adds to it, and its effects dispatch more actions.
type Thermostat = Store<Int, Action, (), Int, Int>
data Action { more: i8, effects: List<Action> = [] }

fn reduce(take number: Int, action: Action) -> Step<Int, Action> {
  Step { state: number + action.more, effects: action.effects }
}

fn perform(effect: Action) -> Action? { effect }

port Screen {
  show(due: Notification<(), Int>) -> Action?
}

fn hear(due: Notification<(), Int>) -> Action? { Screen.show(due) }

// Keeps what the subscribers hear. The first few times, they answer as they've been told to.
type FakeScreen { answers: List<Action?> = [], shown: List<Notification<(), Int>> = [] }

FakeScreen is Screen {
  fn show(edit self, due: Notification<(), Int>) -> Action? {
    @shown.push(due)
    try @answers.get(@shown.size - 1)
  }
}

fn changes(shown: [Notification<(), Int>], subscription: Subscription) -> List<(Int, Int)> {
  shown.filter(due => due.subscription == subscription).map(due => (due.previous, due.value))
}

fn whole(number: Int, _selector: ()) -> Int { number }
fn new_store() -> Thermostat { Thermostat.new(0, plain(whole, are_equal)) }

test "a long drag can be undone, and so can the step before it" with Screen = FakeScreen {} {
  var store = new_store()
  for _ in 0..50 { send(edit store, Action { more: 1 }) }
  store.open_group()
  for _ in 0..1001 { send(edit store, Action { more: 1 }) }
  store.close_group()
  expect store.undo(reduce) == [] and store.state() == 50
  expect store.undo(reduce) == [] and store.state() == 49
}

type Length = Int where 1 <= it <= 5000

test "the latest steps can all be undone, however long they are" (
  drags: [Length; 8],
) with Screen = FakeScreen {} {
  var store = new_store()
  for moves in drags {
    store.open_group()
    for _ in 0..moves { send(edit store, Action { more: 1 }) }
    store.close_group()
  }

  for at in reverse 0..drags.size {
    expect store.undo(reduce) == [] and store.state() == drags[..at].sum()
  }
}

test "changes are heard in order when an effect dispatches" with Screen = FakeScreen {} {
  var store = new_store()
  mine = store.subscribe(())
  send(edit store, Action { more: 1, effects: [Action { more: 10 }] })
  expect changes(Screen.shown, mine) == [(0, 1), (1, 11)]
}

test "and when a subscriber does" with Screen = FakeScreen { answers: [Action { more: 10 }] } {
  var store = new_store()
  a = store.subscribe(())
  b = store.subscribe(())
  send(edit store, Action { more: 1 })
  for subscription in [a, b] { expect changes(Screen.shown, subscription) == [(0, 1), (1, 11)] }
}

fn Action.total(self) -> Int { Int(@more) + @effects.sum(effect => effect.total()) }

test "whoever dispatches, no action is lost and every subscriber follows the state to its end" (
  actions: List<Action>,
  answers: List<Action?>,
) with Screen = FakeScreen { answers } {
  var store = new_store()
  subscriptions = List.filled_by(3, _ => store.subscribe(()))
  for at, action in actions {
    send(edit store, action)
    answered = answers.first_items(Screen.shown.size).sum(answer => answer?.total() else 0)
    expect store.state() == actions[..at + 1].sum(sent => sent.total()) + answered

    for subscription in subscriptions {
      var showing = 0
      for (previous, value) in changes(Screen.shown, subscription) {
        expect previous == showing
        showing = value
      }

      expect showing == store.state()
    }
  }
}
END

from_readme send >> "$folder/sending.stet"
stet test "$folder/sending.stet"

cat > "$folder/layers.stet" << 'END'
import replay_store { Step, Store, are_equal, plain }

type Layers = Map<Text, Int>
type Drawing = Store<Layers, Text, (), Int, Int>

fn to_front(take layers: Layers, name: Text) -> Step<Layers, Text> {
  layer = layers[name]
  layers.retain((other, _) => other != name)
  layers[name] = layer
  Step { state: layers, effects: [name] }
}

fn size_of(layers: Layers, _selector: ()) -> Int { layers.size }
fn counts(store: Drawing) -> (Int, Int) { (store.undo_count(), store.redo_count()) }

test "are_equal loses a change of order, and README's equality keeps it" {
  var store = Drawing.new(Map.of_pairs([("sky", 1), ("sun", 2)]), plain(size_of, are_equal))
  expect store.dispatch_checked("sky", are_equal, to_front).effects == ["sky"]
  expect store.state().keys() == ["sky", "sun"] and counts(store) == (0, 0)

  for _ in 0..2 {
    expect store.dispatch_checked("sky", is_same_in_order, to_front).effects == ["sky"]
    expect store.state().keys() == ["sun", "sky"] and counts(store) == (1, 0)
  }
}

type Few = Int where 0 <= it < 3

fn replace_all(take _layers: Layers, entries: List<(Text, Int)>) -> Step<Layers, ()> {
  Step { state: Map.of_pairs(entries) }
}

test "a checked action loses no change to a map, and is a step only if it makes one" (
  edits: List<List<(Few, Few)>>,
) {
  var store = Store<Layers, List<(Text, Int)>, (), Int, Int>.new(Map(), plain(size_of, are_equal))
  for drawn in edits {
    entries = drawn.map(((name, layer)) => ("{name}", Int(layer)))
    wanted = Map.of_pairs(entries).into_list()
    steps = store.undo_count() + if wanted == store.state().into_list() { 0 } else { 1 }
    _ = store.dispatch_checked(entries, is_same_in_order, replace_all)
    expect store.state().into_list() == wanted and store.undo_count() == steps
  }
}
END

from_readme is_same_in_order >> "$folder/layers.stet"
stet test "$folder/layers.stet"
