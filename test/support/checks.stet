// How a script times a case, limits it and reports it.

import tasks

pub data CheckFailed { name: Text }

// The case went over a limit, or panicked.
pub data Stopped { name: Text, report: tasks.StopReport }

// `time` is the processor's, so a busy machine doesn't use it up.
pub data Limits { time: Duration = 10s, megabytes: Int = 300 }

// For a case that takes a small fraction of a second, unless it has lost its shortcut.
pub const tight = Limits { time: 2s }

pub fn check(name: Str, is_right: Bool) {
  if not is_right { fail CheckFailed { name } }
}

// Does the work within the limits. It prints how long that took, and returns it with the result.
pub fn timed<R: Copy + Owned, E: Copy>(
  name: Str,
  limits: Limits,
  work: concurrent fn() -> R fails E,
) -> (R, Duration) {
  allowed = tasks.Limits { cpu: :total(limits.time), memory: limits.megabytes * 1_000_000 }
  start = Clock.monotonic()
  answer = tasks.isolated(limits: allowed, () => work()) catch tasks.StopReport(report) {
    fail Stopped { name, report }
  }

  time = Clock.monotonic() - start
  Console.print("{name}: {time}")
  (answer, time)
}
