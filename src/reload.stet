// Takes up the directory's file again on each SIGHUP.
import cores
import io
import net { Reload }
import tasks
import ./directory_file
import ./edition { Edition }
import ./live { Live }

// Returns how many SIGHUPs there have been. Until it's first called, one ends the process.
pub fn count_signals() -> Int {
  if Reload.wait(-1) is :again(count) { count } else { 0 }
}

// Runs until the server shuts down. Signals that arrive during one reload cause one more.
pub fn on_each_signal(file: Path, signals_handled: Int) {
  var handled = signals_handled, number = 0
  while Reload.wait(handled) is :again(count) {
    handled = count
    number += 1
    reload(file, number)
  }
}

// The number makes each line different, so QuietLog never holds one back.
fn reload(file: Path, number: Int) {
  next = read_next(file) catch reason { return Log.line("reload {number}: refused: {reason}") }
  Live.replace(next)
  Log.line("reload {number}: {directory_file.summary(next.alumni)}")
}

// Callers are answered meanwhile, and a file that's too large for the memory doesn't end the
// server.
fn read_next(file: Path) -> Frozen<Edition> {
  current = Live.current()
  tasks.isolated(() => {
    text = io.read(file)
    cores.compute(() => Frozen.of(current.followed_by(directory_file.parse(text))))
      else fail ShuttingDown {}
  })
}

data ShuttingDown {}

ShuttingDown is Shown {
  fn text(self) -> LogLine { "the server is shutting down" }
}
