// Staff need a warning of a datagram that goes unheard, and of a reset that's refused. But a flood
// of those could crowd the trips out of the log.
import logging
import ./curtain { Blocker, Outcome }
import ./protocol { Request }

// Each kind has its own pace, so that none can hide another. So does each listener.
pub type Warnings {
  ignored: Pacer = Pacer { interval: 1s },
  refused: Pacer = Pacer { interval: 1s },
  too_long: Pacer = Pacer { interval: 1h },
}

pub fn Warnings.new() -> Warnings { Warnings {} }

pub fn Warnings.datagram_ignored(edit self, datagram: [u8], reason: LogLine) {
  text = datagram.utf8_lossy()
  @ignored.warn("datagram ignored", [("reason", reason), ("text", "{text.trim()}")])
}

pub fn Warnings.datagram_too_long(edit self) { @too_long.warn("datagram too long", []) }

// Warns of a request's outcome, if it's one that staff should see.
pub fn Warnings.check_outcome(edit self, datagram: [u8], request: Request, outcome: Outcome) {
  // Repeats are routine, but an older number may mean that the sender has restarted.
  if outcome is :ignored(highest) and request.number() < highest {
    @datagram_ignored(datagram, "older_number")
  }

  if outcome is :refused(blocker) { @reset_refused(blocker) }
}

fn Warnings.reset_refused(edit self, blocker: Blocker) {
  match blocker {
    :sensor(sensor) => @refused.warn("reset refused", [("sensor", "{sensor.label()}")])
    :silent(sensor) =>
      @refused.warn("reset refused", [("sensor", "{sensor.label()}"), ("reason", "silent")])
    :recovering => @refused.warn("reset refused", [("reason", "stalled")])
  }
}

// Logs at most one warning in each interval, and drops the rest.
type Pacer { interval: Duration, quiet_until: MonotonicTime = MonotonicTime.distant_past() }

fn Pacer.warn(edit self, message: LogLine, fields: [(LogLine, LogLine)]) {
  now = Clock.monotonic()
  if now < @quiet_until { return }

  @quiet_until = now + @interval
  logging.warn(message, fields)
}
