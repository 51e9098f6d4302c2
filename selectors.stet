// A selector is named by a value of the user's own type, such as `:total` or `:shape(id)`, and that
// value is its key in the cache. It's answered in two steps: a cheap one picks an input out of the
// state, and a costly one computes from that input alone. Since the second step never sees the
// state, it can't depend on anything that the cache doesn't compare.

part of replay_store

// The functions that answer all of a program's selectors. They're stored functions and not closures
// so that they're pure, and so that a store can keep them.
pub type Selectors<State, Selector, Value: Owned, Input> {
  internal input_of: fn(State, Selector) -> Input,
  internal compute: fn(Input) -> Value,
  internal is_same_input: fn(Input, Input) -> Bool,
  // The user's equality. A subscriber is notified when this is false of what it last heard and the
  // current value, in that order. `are_equal` compares with `==`.
  internal is_same: fn(Value, Value) -> Bool,
}

// Selectors that compute again only when their input has changed.
//
// An input has to be a Key, since for other types `==` can hide a change: it ignores the order of a
// Map, and the sign of a float's zero. For those, see `memoised_by`.
pub fn memoised<State, Selector, Value: Owned, Input: Key>(
  take input_of: fn(State, Selector) -> Input,
  take compute: fn(Input) -> Value,
  take is_same: fn(Value, Value) -> Bool,
) -> Selectors<State, Selector, Value, Input> {
  Selectors { input_of, compute, is_same_input: are_equal, is_same }
}

// The same for an input of any type. Answers are fresh only if `compute` gives the same value for
// any two inputs that `is_same_input` accepts, and that's for the caller to make sure of.
//
// `is_same_input` is given the input that the cached answer was computed from, and then the current
// one. An input that it accepts isn't kept, so changes too small to count can add up.
pub fn memoised_by<State, Selector, Value: Owned, Input>(
  take input_of: fn(State, Selector) -> Input,
  take is_same_input: fn(Input, Input) -> Bool,
  take compute: fn(Input) -> Value,
  take is_same: fn(Value, Value) -> Bool,
) -> Selectors<State, Selector, Value, Input> {
  Selectors { input_of, compute, is_same_input, is_same }
}

// Selectors that are cheap enough to run again after every action.
pub fn plain<State, Selector, Value: Owned + Copy>(
  take select: fn(State, Selector) -> Value,
  take is_same: fn(Value, Value) -> Bool,
) -> Selectors<State, Selector, Value, Value> {
  Selectors { input_of: select, compute: unchanged, is_same_input: never_same, is_same }
}

// Answers a selector with no cache.
pub fn Selectors.fresh(self, state: State, selector: Selector) -> Value {
  @compute(@input_of(state, selector))
}

// This overlooks the order of a Map or a Set, the sign of a float's zero, and whatever a type's own
// `equals` ignores. A checked dispatch loses such a change, and a subscriber doesn't hear of it.
pub fn are_equal<T: Equal>(a: T, b: T) -> Bool { a == b }

fn never_same<T>(_a: T, _b: T) -> Bool { false }
fn unchanged<T: Copy>(value: T) -> T { value }

// Whether the test of inputs hides nothing. Inputs that count as the same have to give the same
// answer, as they do with `plain` and `memoised`.
pub spec fn Selectors.is_exact(self) -> Bool {
  every a: Input {
    every b: Input {
      if @is_same_input(a, b) { identical(@compute(a), @compute(b)) }
    }
  }
}
