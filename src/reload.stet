// Takes up the directory's file again on each SIGHUP.
import cores
import io
import net { Reload }
import ./admission
import ./delivery
import ./directory_file
import ./edition { Edition }
import ./helper_threads
import ./live { Live }
import ./memory_shares

const time_to_finish = 10s

// Returns how many SIGHUPs there have been. Until it's first called, one ends the process.
pub fn count_signals() -> Int {
  if Reload.wait(-1) is :again(count) { count } else { 0 }
}

// Runs until the server shuts down. Signals that arrive during one reload cause one more.
pub fn on_each_signal(file: Path, signals_handled: Int) {
  var handled = signals_handled, number = 0
  while Reload.wait(handled) is :again(count) {
    handled = count
    number += 1
    reload(file, number)
    end_old_requests()
  }
}

// The number makes each line different, so QuietLog never holds one back.
fn reload(file: Path, number: Int) {
  // A file is taken up just if it loads, and before the one line that says so.
  claim before Live.replace(edition, _) {
    last read_next returned loaded and identical(edition, loaded)
  }

  claim before read_next(from) { from == file }
  claim Log.line.calls.size == 1
  claim before Log.line(line) {
    if last read_next returned loaded {
      Live.replace called and line == "reload {number}: {directory_file.summary(loaded.alumni)}"
    } else {
      Live.replace never called
    }
  }

  next = read_next(file) catch reason { return Log.line("reload {number}: refused: {reason}") }
  Live.replace(next, admission.max_connections(next.alumni.entries.size))
  Log.line("reload {number}: {directory_file.summary(next.alumni)}")
}

// Returns once nothing holds the old edition, so there are never more than two in memory.
fn end_old_requests() {
  if not delivery.poll_while(time_to_finish, () => not late_connections().is_empty()) { return }
  for late in late_connections() {
    Net.cancel_holder(late.socket)
    net.reset(late.socket)  // After an ordinary close, the system would go on delivering.
  }

  _ = delivery.poll_while(forever, () => not late_connections().is_empty())
}

fn late_connections() -> List<live.Served> {
  Live.behind().filter(served => served.is_being_answered or delivery.is_pending(served.socket))
}

// Callers are answered meanwhile, and a file that's too large for the memory doesn't end the
// server.
fn read_next(file: Path) -> Frozen<Edition> {
  // The new edition follows the current one, and is what the file's contents load as.
  claim before load_after(previous, text) {
    last Live.current returned current
      and identical(previous, current)
      and any io.read(from, _) returned contents { from == file and contents == text }
  }

  claim if succeeds {
    any load_after(_, _) returned loaded { identical(result, loaded) }
  }

  current = Live.current()
  memory_shares.within_reloads_share(
    () => load_after(current, cores.without_blocking(() => io.read(file)))
  )
}

fn load_after(previous: Frozen<Edition>, text: [u8]) -> Frozen<Edition> {
  claim if succeeds {
    directory_file.parse(text) returns loaded
      and identical(result.value, previous.followed_by(loaded))
  }

  helper_threads.run_for_reload(() => Frozen.of(previous.followed_by(directory_file.parse(text))))
    else fail ShuttingDown {}
}

data ShuttingDown {}

ShuttingDown is Shown {
  fn text(self) -> LogLine { "the server is shutting down" }
}
