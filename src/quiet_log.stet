// Writes any one line of the log at most once a minute. The server library may repeat a warning for
// every request, which would let a caller fill the disk and bury the other lines.
must only panic explicitly

import system { LogRecord }

const quiet_time = 1m

pub locked type QuietLog { recent: RecentLines }

pub fn QuietLog.new() -> QuietLog { QuietLog { recent: RecentLines {} } }

pub QuietLog is Log {
  forward is_enabled

  fn line(edit self, line: LogLine) {
    if @recent.admit(line, Clock.monotonic()) { Log.line(line) }
  }

  fn record(edit self, record: LogRecord) {
    if @recent.admit(record.text(), Clock.monotonic()) { Log.record(record) }
  }
}

type RecentLines {
  written_at: Map<Text, MonotonicTime> = Map(),
  swept_at: MonotonicTime = MonotonicTime.distant_past(),
}

// Returns whether to write the line.
fn RecentLines.admit(edit self, line: Str, now: MonotonicTime) -> Bool {
  // A line is held back just when that same line was written less than a minute ago.
  claim result == not ((old @written_at).get(line) is some(then) and now - then < 60s)

  // What's written is remembered for a minute, and nothing else is.
  claim if result { @written_at.get(line) == now }
  claim every text, then in old @written_at {
    if now - then < 60s { @written_at.get(text) == then }
  }

  claim every text, then in @written_at {
    (result and text == line) or (old @written_at).get(text) == then
  }

  if @written_at.get(line) is some(then) and now - then < quiet_time { return false }

  // Old lines are forgotten, so that ones which all differ don't pile up.
  if now - @swept_at >= quiet_time {
    @written_at.retain((_, then) => now - then < quiet_time)
    @swept_at = now
  }

  @written_at[line] = now
  true
}
