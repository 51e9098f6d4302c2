fn count(take total: Int, _action: Int) -> Step<Int, ()> { Step { state: total + 1 } }

test "a trimmed log holds fewer than twice the actions that it keeps" {
  var history = History<Int, Int>.new(0)
  for action in 0..1000 {
    _ = history.apply(action, count)
    history.trim(10, count)
    expect history.actions.size < 20
  }

  expect history.state == 1000 and history.checkpoint == 990
}
