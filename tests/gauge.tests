// A store of one float, which each action replaces. The tests of selectors and notifications share
// it, since floats can be close, or equal by == and still different.

import replay_store { Step, Store }

pub type Gauge = Store<F64, F64, (), F64, F64>

pub fn set(take _reading: F64, reading: F64) -> Step<F64, ()> { Step { state: reading } }
pub fn whole(reading: F64, _selector: ()) -> F64 { reading }
pub fn as_is(reading: F64) -> F64 { reading }

// Each of these can compare inputs or values. `earlier` is the one that was cached or heard.
pub fn same_bits(earlier: F64, current: F64) -> Bool { earlier.bits() == current.bits() }
pub fn has_not_risen(earlier: F64, current: F64) -> Bool { current <= earlier }
pub fn is_close(earlier: F64, current: F64) -> Bool { is_within(earlier, current, 0.5) }

pub fn is_within(earlier: F64, current: F64, tolerance: F64) -> Bool {
  (earlier - current).abs() < tolerance
}
