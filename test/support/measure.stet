// What the scripts that run large inputs measure them with.
import runtime
import tasks

// Does some work, and prints how long it took.
pub fn timed<E>(label: Str, work: fn() fails E) fails E {
  start = Clock.monotonic()
  work()
  Console.print("{label}: {(Clock.monotonic() - start).ms()} ms")
}

pub fn resident_bytes() -> Int {
  _ = tasks.sleep(50ms)  // The runtime only samples this now and then.
  runtime.read(:resident) else panic("a built program knows its memory")
}
