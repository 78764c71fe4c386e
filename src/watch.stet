// Stops work that takes too much time or memory, and does so quietly.
import cores
import runtime
import tasks

const memory_limit = 1 << 30

// Returns once the current unit of work has used too much time or memory, or this is canceled.
fn wait_for_limit(time_limit: Duration) {
  (started, room) = (runtime.read(:cpu_micros), runtime.read(:memory_left))
  while tasks.sleep(10ms) is :woke {
    if (started, runtime.read(:cpu_micros)) is (some(before), some(now))
        and now - before > time_limit.micros() {
      return
    }

    if (room, runtime.read(:memory_left)) is (some(before), some(now))
        and before - now > memory_limit {
      return
    }
  }
}

// Returns what `work` gives, or none if it reaches a limit first.
pub fn within_limits<R: Copy + Owned>(time_limit: Duration, work: pure fn() -> R) -> R? {
  // The runtime logs a stack trace when it stops the work itself, so its limits are only a
  // backstop, for where it can't say what has been used. They leave room for a list to double
  // between looks.
  limits = tasks.Limits { cpu: :total(time_limit + time_limit / 10), memory: 4 * memory_limit }
  tasks.isolated(limits: limits, () => {
    tasks.cancel_when(() => cores.compute(work), () => wait_for_limit(time_limit))
  }) catch tasks.StopReport(report) {
    if report.reason is not :cpu | :memory { panic("the analysis stopped: {report}") }
    none
  }
}
