// Shares out the helper threads. Their own queue is fair to each address, so a reload that joined
// it would wait for every address's searches.
import cores
import tasks

shared port Turns = State { is_reloading, set_reloading }

default Turns = State {}

type State { reloading: Bool = false }

fn State.is_reloading(self) -> Bool { @reloading }

fn State.set_reloading(edit self, reloading: Bool) { @reloading = reloading }

const turn_changed = tasks.Notify.new()

// Clients' work waits for as long as this is held.
unique type ReloadsTurn {} cleanup announce(false)

fn announce(is_reloading: Bool) {
  Turns.set_reloading(is_reloading)
  turn_changed.wake_all()
}

// Returns none if the task is canceled.
pub inline fn run_for_reload<R: Copy + Owned, E: Copy>(
  work: pure fn() -> R fails E allowing tasks.Pauses,
) -> R? {
  _turn = ReloadsTurn {}
  announce(true)
  cores.compute(work)
}

// A reload drops the work, along with the memory that it holds, and it starts again afterward.
// Returns none if the task is canceled.
pub inline fn run_for_client<R: Copy + Owned, E: Copy>(
  work: pure fn() -> R fails E allowing tasks.Pauses,
) -> R? {
  while tasks.may_wait() and turn_changed.wait_until(() => not Turns.is_reloading()) {
    if tasks.cancel_on_wake(turn_changed, () => cores.compute(work)) is some(done) { return done }
  }

  none
}
