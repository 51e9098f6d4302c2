// The time limit that the scripts about speed share. It has no main, so it isn't a script itself.

// Makes a call `count` times, passing it the number made so far, and gives up at the deadline.
pub fn repeat(what: Str, count: Int, deadline: MonotonicTime, call: fn(Int)) {
  for done in 0..count {
    call(done)
    if Clock.monotonic() >= deadline { panic("{what} is too slow: {done} calls so far") }
  }
}
