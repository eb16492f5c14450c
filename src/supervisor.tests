// These tests run the supervisor task with several callers at once, in many orders, and watch it
// from outside, through its log.
import sim
import system { LogLevel, LogRecord }
import ./sensors { Level, Reading, Sensor, SequenceNumber }

const settings = Settings { beams: 1, a2_window: 1s, b1_window: 1s, b2_window: 1s, max_muting: 3s }

// The line as the log tells it. Muting and tripping are tracked apart, so they could overlap.
shared type WatchedLine {
  muted_since: MonotonicTime? = none,
  is_tripped: Bool = false,
  cycles: Int = 0,
  trips: Int = 0,
}

WatchedLine is Log {
  fn is_enabled(self, _level: LogLevel) -> Bool { true }
  fn line(self, _line: LogLine) {}

  fn record(edit self, record: LogRecord) {
    match record.message {
      "muting started" => {
        @muted_since = Clock.monotonic()
        @cycles += 1
      }
      "muting ended" => @muted_since = none
      "tripped" => {
        @is_tripped = true
        @trips += 1
      }
      "reset" => @is_tripped = false
      else => {}
    }
  }
}

with Log = WatchedLine {}, Requests = mailbox.new()

fn is_never_muted_while_tripped() -> Bool { not (Log.is_tripped and Log.muted_since is not none) }

fn is_never_muted_too_long() -> Bool {
  since = Log.muted_since else return true
  Clock.monotonic() - since <= settings.max_muting
}

fn report(label: Str, number: SequenceNumber, level: Level) -> Answer {
  sensor = Sensor.from_label(label) else panic("no such sensor")
  mailbox.call(Requests, :report(sensor, Reading { number, level }))
}

// Starts the line, and runs `callers` with both rules checked at every step.
fn supervise(callers: fn()) {
  // The simulator may resume a task late, which no timer could make up for.
  sim.set_max_delay(0s)
  always(
    () => is_never_muted_while_tripped() and is_never_muted_too_long(),
    () => {
      tasks.cancel_when(
        () => {
          for label in ["A1", "A2", "B1", "B2", "beam1"] { _ = report(label, 1, :clear) }

          expect mailbox.call(Requests, :reset(1)).phase == :guarding
          callers()
        },
        () => run(settings),
      )
    },
  )
}

fn enter() {
  for label in ["A1", "A2", "B1", "B2"] { _ = report(label, 2, :broken) }
}

fn leave() {
  for label in ["A1", "A2", "B1", "B2"] { _ = report(label, 3, :clear) }
}

// From no time to just past the maximum, with ties at the windows and at the maximum.
fn pause() { _ = tasks.sleep(sim.one_of([0s, 1s, 3s, 4s])) }

test "a pallet, a person and the panel act at once, and the line is never muted while tripped" {
  simulate(() => supervise(() => {
    _ = tasks.all(
      () => {
        enter()
        pause()
        leave()
      },
      () => {
        pause()
        answer = report("beam1", 2, :broken)
        expect answer.phase is :muted(_) | :tripped(_)
        pause()
        _ = report("beam1", 3, :clear)
      },
      () => {
        for number in 2..5 {
          pause()
          _ = mailbox.call(Requests, :reset(number))
        }
      },
    )
  }))

  // The shutdown has closed whatever was open.
  expect Log.is_tripped and Log.muted_since is none
}

test "lamps that report at once mute only if they arrive in order" {
  simulate(() => supervise(() => {
    phases = tasks.map(["A1", "A2", "B1", "B2"], label => report(label, 2, :broken).phase)
    is_in_order = phases[..] is [:entering(:a2, _), :entering(:b1, _), :entering(:b2, _), :muted(_)]
    expect Log.cycles == if is_in_order { 1 } else { 0 }
    expect Log.is_tripped == not is_in_order
  }))
}

test "of several copies of a report that arrive at once, just one counts" {
  simulate(() => supervise(() => {
    outcomes = tasks.map_index(3, _ => report("A1", 2, :broken).outcome)
    expect outcomes.count(outcome => outcome is :accepted) == 1
    expect not Log.is_tripped
  }))
}

test "steady polling doesn't hold off the end of muting" {
  simulate(() => supervise(() => {
    enter()
    for number in 0..10 {
      _ = tasks.sleep(400ms)
      _ = mailbox.call(Requests, :status(number))
    }

    expect Log.cycles == 1 and Log.trips == 2
  }))
}
