// The stopwatch that the benchmarks share.

// Makes a call `count` times, passing it the number made so far, and prints the mean time.
pub fn time(name: Str, count: Int, run: fn(Int)) {
  started = Clock.monotonic()
  for at in 0..count { run(at) }
  Console.print(
    "{name}: {((Clock.monotonic() - started).micros() * 1000 / count).with_commas()} ns each"
  )
}
