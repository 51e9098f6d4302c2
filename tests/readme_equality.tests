// Tests the equality that README suggests for a Map whose order matters.

import replay_store { Step, Store, are_equal, plain }

// This is README's, and test/readme_copies.sh checks that the two are the same.
fn is_same_in_order<K: Key + Copy, V: Equal>(before: Map<K, V>, after: Map<K, V>) -> Bool {
  before == after and before.keys() == after.keys()
}

type Layers = Map<Text, Int>
type Drawing = Store<Layers, Text, (), Int, Int>

fn to_front(take layers: Layers, name: Text) -> Step<Layers, Text> {
  layer = layers[name]
  layers.retain((other, _) => other != name)
  layers[name] = layer
  Step { state: layers, effects: [name] }
}

fn size_of(layers: Layers, _selector: ()) -> Int { layers.size }
fn counts(store: Drawing) -> (Int, Int) { (store.undo_count(), store.redo_count()) }

test "are_equal loses a change of order, and README's equality keeps it" {
  var store = Drawing.new(Map.of_pairs([("sky", 1), ("sun", 2)]), plain(size_of, are_equal))
  expect store.dispatch_checked("sky", are_equal, to_front).effects == ["sky"]
  expect store.state().keys() == ["sky", "sun"] and counts(store) == (0, 0)

  for _ in 0..2 {
    expect store.dispatch_checked("sky", is_same_in_order, to_front).effects == ["sky"]
    expect store.state().keys() == ["sun", "sky"] and counts(store) == (1, 0)
  }
}

type Few = Int where 0 <= it < 3

fn replace_all(take _layers: Layers, entries: List<(Text, Int)>) -> Step<Layers, ()> {
  Step { state: Map.of_pairs(entries) }
}

test "a checked action loses no change to a map, and is a step only if it makes one" (
  edits: List<List<(Few, Few)>>,
) {
  var store = Store<Layers, List<(Text, Int)>, (), Int, Int>.new(Map(), plain(size_of, are_equal))
  for drawn in edits {
    entries = drawn.map(((name, layer)) => ("{name}", Int(layer)))
    wanted = Map.of_pairs(entries).into_list()
    steps = store.undo_count() + if wanted == store.state().into_list() { 0 } else { 1 }
    _ = store.dispatch_checked(entries, is_same_in_order, replace_all)
    expect store.state().into_list() == wanted and store.undo_count() == steps
  }
}
