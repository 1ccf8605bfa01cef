// Divides the memory between clients and reloads. Neither may keep what's the other's, even when
// it's free, so whether a file reloads doesn't depend on what clients are doing.
import net
import runtime
import serving
import tasks

pub const clients_divisor = 10  // They have a tenth of the limit between them.

// Runs a reload's work in a task of its own, and fails if it needed any of the clients' share.
pub inline fn within_reloads_share<R: Copy + Owned, E: Copy>(
  work: concurrent fn() -> R fails E,
) -> R {
  limit = runtime.read(:memory_limit) else return tasks.isolated(work)

  // The runtime stops large work once `Split.large` is in use.
  share = serving.Split.large.of(limit) - limit / clients_divisor

  // Editions are frozen, so they're counted afterward. A limit that counted them as they were made
  // would move the work off its helper thread, to wait its turn among clients' searches.
  tasks.isolated(tasks.Limits { memory: share }, count_frozen: false, () => {
    var least_left = share
    done = tasks.cancel_when_with(edit least_left, work, (edit least) => {
      while tasks.sleep(10ms) is :woke { least = min(least, measure(:memory_left)) }
    })

    if measure(:memory_long_lived) > least_left { fail NoRoom {} }
    done
  })
}

fn measure(metric: net.Metric) -> Int {
  runtime.read(metric) else panic("a runtime that limits memory also counts it")
}

data NoRoom {}

NoRoom is Shown {
  fn text(self) -> LogLine { "the file needs memory that's kept for clients" }
}
