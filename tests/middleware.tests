import replay_store { replay }
import ./till { Action, Till, TillStore, discount, no_repeats, reduce, selectors }

test "a rewritten action is the one that's reduced and logged" {
  var store = TillStore.new(Till {}, selectors())
  expect store.dispatch_through(:ring_up(200), discount, reduce)?.effects == [:beep, :print(100)]
  expect store.state().prices == [100] and store.log() == [:ring_up(100)]
}

test "a dropped action leaves no trace" {
  var store = TillStore.new(Till { prices: [5] }, selectors())
  expect store.dispatch_through(:ring_up(5), no_repeats, reduce) is none
  expect store.state().prices == [5] and store.log() == []
}

fn discount_then_check(till: Till, take action: Action) -> Action? {
  no_repeats(till, try discount(till, action))
}

test "later middleware sees what earlier middleware passed on" {
  var store = TillStore.new(Till { prices: [100] }, selectors())
  expect store.dispatch_through(:ring_up(200), discount_then_check, reduce) is none
  expect store.dispatch_through(:ring_up(202), discount_then_check, reduce) is not none
  expect store.log() == [:ring_up(101)]
}

test "the log replays even if middleware never answers the same way twice" (actions: List<Action>) {
  var store = TillStore.new(Till {}, selectors()), calls = 0
  for action in actions {
    _ = store.dispatch_through(action, (_, take seen) => {
      calls += 1
      if calls % 3 == 0 { return none }
      if seen is :relabel(_) { Action.relabel("{Random.below(1000)}") } else { seen }
    }, reduce)
  }

  expect calls == actions.size and store.log().size == calls - calls / 3
  expect replay(store.checkpoint(), store.log(), reduce) == store.state()
}
