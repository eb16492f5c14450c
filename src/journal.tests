// The claims stop at the calls of these functions, so this checks what they write.
import system { LogLevel, LogRecord }

shared type SavedLog { lines: List<Text> = [] }

SavedLog is Log {
  fn is_enabled(self, _level: LogLevel) -> Bool { true }
  fn line(self, _line: LogLine) {}
  fn record(edit self, record: LogRecord) { @lines.push("{record.json(Clock.now()).unquoted()}") }
}

with Log = SavedLog {}

test "a trip gets one line, with its cause and the sensor at fault" (cause: Cause) {
  ending = match cause {
    :beam_broken(sensor) | :followed(sensor) | :missed_event(sensor) | :silent(sensor) =>
      `,"sensor":"` + sensor.label() + `"}`
    :out_of_order(lamp) | :cleared_early(lamp) | :window_expired(lamp) =>
      `,"sensor":"` + lamp.label + `"}`
    :startup | :shutdown | :muting_timeout | :stalled | :unreadable => "}"
  }

  record_trip(cause)
  expect Log.lines.size == 1
  expect Log.lines[0].ends_with(`"msg":"tripped","cause":"` + cause.name + `"` + ending)
}
