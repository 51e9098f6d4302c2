// A small program that the other tests share. The order of its actions matters, so a log that
// loses, repeats or swaps one replays to a different state.

import replay_store { Step, Store }

pub data Till { prices: List<u8> = [], label: Text = "" }
pub type Action = ring_up(u8) | void_last | relabel(Text)
pub type Effect = beep | print(Int)
pub type TillStore = Store<Till, Action>

pub fn reduce(take till: Till, action: Action) -> Step<Till, Effect> {
  var effects = List<Effect>()
  match action {
    :ring_up(price) => {
      till.prices.push(price)
      effects = [:beep, :print(price)]
    }
    :void_last => if till.prices.pop() is some(price) { effects = [:print(-Int(price))] }
    :relabel(label) => till.label = label
  }

  Step { state: till, effects }
}

// Middleware that halves a price over 100.
pub fn discount(_till: Till, take action: Action) -> Action? {
  if action is :ring_up(price) and price > 100 { Action.ring_up(price / 2) } else { action }
}

// Middleware that drops a price which has been rung up already.
pub fn no_repeats(till: Till, take action: Action) -> Action? {
  if action is :ring_up(price) and till.prices.has(price) { none } else { action }
}
