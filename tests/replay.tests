import replay_store { replay }
import ./till { Action, Till, TillStore, reduce, selectors }

test "a dispatch changes the state, logs the action and returns its effects in order" {
  var store = TillStore.new(Till { label: "front" }, selectors())
  expect store.dispatch(:ring_up(5), reduce).effects == [:beep, :print(5)]
  expect store.dispatch(:relabel("back"), reduce).effects == []
  expect store.state() == Till { prices: [5], label: "back" }
  expect store.log() == [:ring_up(5), :relabel("back")]
  expect store.checkpoint() == Till { label: "front" }
}

test "an action that changes nothing is still logged" {
  var store = TillStore.new(Till {}, selectors())
  _ = store.dispatch(:void_last, reduce)
  expect store.state() == Till {} and store.log() == [:void_last]
}

test "each prefix of the log replays to the state of that time" (
  start: Till,
  actions: List<Action>,
) {
  var store = TillStore.new(start, selectors()), states: List<Till> = [start]
  for action in actions {
    _ = store.dispatch(action, reduce)
    states.push(store.state())
  }

  for count, state in states {
    expect replay(store.checkpoint(), store.log()[..count], reduce) == state
  }
}
