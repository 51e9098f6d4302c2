// A small program that the other tests share. The order of its actions matters, so a log that
// loses, repeats or swaps one replays to a different state.

import replay_store { Selectors, Step, Store, are_equal, memoised }

pub data Till { prices: List<u8> = [], label: Text = "" }
pub type Action = ring_up(u8) | void_last | relabel(Text)
pub type Effect = beep | print(Int)
pub type Query = total | price(Position) | label
pub type Position = Int where 0 <= it < 3
pub type Input = prices(List<u8>) | ready(Value)
pub type Value = cents(Int) | text(Text) | missing
pub type TillStore = Store<Till, Action, Query, Value, Input>
pub type TillSelectors = Selectors<Till, Query, Value, Input>

pub fn reduce(take till: Till, action: Action) -> Step<Till, Effect> {
  var effects = List<Effect>()
  match action {
    :ring_up(price) => {
      till.prices.push(price)
      effects = [:beep, :print(price)]
    }
    :void_last => if till.prices.pop() is some(price) { effects = [:print(-Int(price))] }
    :relabel(label) => till.label = label
  }

  Step { state: till, effects }
}

// Middleware that halves a price over 100.
pub fn discount(_till: Till, take action: Action) -> Action? {
  if action is :ring_up(price) and price > 100 { Action.ring_up(price / 2) } else { action }
}

// Middleware that drops a price which has been rung up already.
pub fn no_repeats(till: Till, take action: Action) -> Action? {
  if action is :ring_up(price) and till.prices.has(price) { none } else { action }
}

pub fn input_of(till: Till, query: Query) -> Input {
  match query {
    :total => :prices(till.prices)
    :price(at) => :ready(if till.prices.get(at) is some(price) { :cents(price) } else { :missing })
    :label => :ready(:text(till.label))
  }
}

pub fn compute(input: Input, fee: Int) -> Value {
  match input {
    :prices(prices) => :cents(prices.sum(price => Int(price)) + fee)
    :ready(value) => value
  }
}

// A different fee makes different selectors under the same names.
pub fn selectors(fee: Int = 0) -> TillSelectors { memoised(input_of, compute(_, fee), are_equal) }
