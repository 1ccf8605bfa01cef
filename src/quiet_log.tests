import logging
import tasks

shared type Written { lines: List<Text> = [] }

Written is Log {
  fn line(edit self, line: LogLine) { @lines.push(line) }

  fn record(edit self, record: LogRecord) { @lines.push(record.text()) }

  fn is_enabled(self, _level: system.LogLevel) -> Bool { true }
}

with Log = Written {}

test "a line is written again after a minute, however often it was held back" {
  with Log = QuietLog() {
    Log.line("again")
    for pause in [0s, 30s, 29_999ms] {
      _ = tasks.sleep(pause)
      Log.line("again")
    }

    Log.line("59.999 s have passed")
    _ = tasks.sleep(1ms)
    Log.line("again")
    Log.line("again")
  }

  expect Log.lines == ["again", "59.999 s have passed", "again"]
}

test "thousands of different lines neither hold each other back nor let a copy through" {
  with Log = QuietLog() {
    for _ in 0..2 {
      for number in 0..5000 { logging.warn("a warning", [("number", "{number}")]) }
    }
  }

  expect Log.lines == List.filled_by(5000, number => "warn: a warning number={number}")
}

type Word = red | green | blue
type Tens = Int where 0 <= it <= 7
data Step { pause: Tens, word: Word, is_record: Bool }

test "a line is written exactly when it hasn't been for a minute" (steps: [Step]) {
  var seconds = 0, expected = List<(Int, Text)>()
  with Log = QuietLog() {
    for step in steps {
      _ = tasks.sleep(10s * step.pause)
      seconds += 10 * step.pause
      line: LogLine = "it's {step.word.name}"
      if step.is_record { logging.line(:warn, line) } else { Log.line(line) }
      if not expected.any(((at, text)) => text == line and seconds - at < 60) {
        expected.push((seconds, line))
      }
    }
  }

  expect Log.lines == expected.map(((_, text)) => copy text)
}

test "old lines are forgotten" {
  var recent = RecentLines {}
  start = Clock.monotonic()
  for second in 0..600 {
    expect recent.admit("line {second}", start + 1s * second)
    expect recent.written_at.size <= 120
  }
}

test "long lines that differ only at the end are different lines" {
  padding = "a".repeat(990)
  with Log = QuietLog() {
    for end in 0..2 {
      Log.line("{padding} {padding} {end}")
      logging.line(:warn, "{padding}, {padding} {end}")
    }
  }

  expect Log.lines.size == 4
}
