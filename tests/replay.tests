import replay_store { replay }
import ./till { Action, Till, TillStore, reduce, selectors }

test "a dispatch changes the state, logs the action and returns its effects in order" {
  var store = TillStore.new(Till { label: "front" }, selectors())
  expect store.dispatch(:ring_up(5), reduce).effects == [:beep, :print(5)]
  expect store.dispatch(:relabel("back"), reduce).effects == []
  expect store.state() == Till { prices: [5], label: "back" }
  expect store.log() == [:ring_up(5), :relabel("back")]
  expect store.checkpoint() == Till { label: "front" }
}

test "an action that changes nothing is still logged" {
  var store = TillStore.new(Till {}, selectors())
  _ = store.dispatch(:void_last, reduce)
  expect store.state() == Till {} and store.log() == [:void_last]
}

test "each prefix of the log replays to the state of that time" (
  start: Till,
  actions: List<Action>,
) {
  var store = TillStore.new(start, selectors()), states: List<Till> = [start]
  for action in actions {
    _ = store.dispatch(action, reduce)
    states.push(store.state())
  }

  for count, state in states {
    expect replay(store.checkpoint(), store.log()[..count], reduce) == state
  }
}

test "trimming moves the oldest actions into the checkpoint" {
  var store = TillStore.new(Till {}, selectors())
  for price in [1, 2, 3, 4, 5] { _ = store.dispatch(:ring_up(u8(price)), reduce) }

  store.trim_log(each(5, 6, 1 << 56), reduce)
  expect store.checkpoint().prices == [] and store.log().size == 5

  store.trim_log(4, reduce)
  expect store.checkpoint().prices == [1] and store.log().size == 4

  store.trim_log(2, reduce)
  expect store.checkpoint().prices == [1, 2, 3] and store.log() == [:ring_up(4), :ring_up(5)]

  store.trim_log(0, reduce)
  expect store.checkpoint().prices == [1, 2, 3, 4, 5] and store.log() == []
  expect store.state().prices == [1, 2, 3, 4, 5]
}

test "a log that's trimmed after every dispatch still replays" (actions: List<Action>) {
  keep = each(0..4)
  var store = TillStore.new(Till {}, selectors())
  for done, action in actions {
    _ = store.dispatch(action, reduce)
    store.trim_log(keep, reduce)
    expect store.log() == actions[..=done].last_items(keep)
    expect replay(store.checkpoint(), store.log(), reduce) == store.state()
  }
}
