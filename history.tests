import random

fn count(take total: Int, _action: Int) -> Step<Int, ()> { Step { state: total + 1 } }

test "a trimmed log holds fewer than twice the actions that it keeps" {
  var history = History<Int, Int>.new(0)
  for action in 0..1000 {
    _ = history.apply(action, count)
    history.trim_log(10, count)
    expect history.actions.size < 20
  }

  expect history.state == 1000 and history.checkpoint == 990
}

test "there's no snapshot until the first undo, and none that the checkpoint has reached" {
  var history = History<Int, Int>.new(0)
  for action in 0..1000 { _ = history.apply(action, count) }
  history.trim_log(900, count)
  expect not history.redo(count) and history.snapshots.saved.is_empty()

  expect history.undo(count) and not history.snapshots.saved.is_empty()
  history.trim_log(600, count)
  expect history.snapshots.saved.all(snapshot => snapshot.state > history.checkpoint)
  history.trim_log(0, count)
  expect history.snapshots.saved.is_empty()
}

test "there's at most one snapshot for each bit of the list's size" (seed: u64) {
  var history = History<Int, Int>.new(0), rng = random.new(seed)
  for _ in 0..100 {
    for action in 0..rng.below(200) { _ = history.apply(action, count) }
    for _ in 0..rng.below(100) {
      _ = history.undo(count)
      expect history.snapshots.saved.size <= history.actions.size.bit_width()
      expect history.state == history.checkpoint + history.log().size
    }

    for _ in 0..rng.below(50) { _ = history.redo(count) }
    if rng.below(20) == 0 { history.trim_log(rng.below(2000), count) }
  }
}

test "undoing a long step saves no snapshots that are closer together than that" {
  var history = History<Int, Int>.new(0)
  for _ in 0..8 {
    history.open_group()
    for action in 0..500 { _ = history.apply(action, count) }
    history.close_group()
  }

  expect history.undo(count) and history.state == 3500
  expect history.snapshots.saved.map(snapshot => snapshot.at) == [2048, 2560, 3072]
}
