// What commissioning staff read afterwards: every muting cycle, every trip and every reset.
import logging
import ./curtain { Cause, Curtain, Phase }
import ./sensors { Sensor }

pub fn record_start(state: Curtain) {
  settings = state.settings
  logging.log(
    :info,
    "started",
    [
      ("a2_window", "{settings.a2_window}"),
      ("b1_window", "{settings.b1_window}"),
      ("b2_window", "{settings.b2_window}"),
      ("max_muting", "{settings.max_muting}"),
    ],
    [("beams", settings.beams)],
  )
  if state.phase is :tripped(cause) { record_trip(cause) }
}

// Logs how the state's phase differs from the one before, if it does.
pub fn record_change(before: Phase, state: Curtain) {
  after = state.phase
  if after == before { return }

  if before is :muted(since) {
    result: LogLine = if after is :tripped(_) { "tripped" } else { "passed" }
    duration = state.now - since
    logging.log(:info, "muting ended", [("result", result)], [("duration_ms", duration.ms())])
  }

  if before is :tripped(_) { logging.info("reset") }

  match after {
    :muted(_) => logging.info("muting started")
    :tripped(cause) => record_trip(cause)
    :guarding | :entering(_, _) => {}
  }
}

pub fn record_refused_reset(blocker: Sensor) {
  logging.warn("reset refused", [("sensor", "{blocker.label()}")])
}

fn record_trip(cause: Cause) {
  var fields: List<(LogLine, LogLine)> = [("cause", "{cause.name}")]
  if sensor_at_fault(cause) is some(sensor) { fields.push(("sensor", "{sensor.label()}")) }
  logging.warn("tripped", fields)
}

fn sensor_at_fault(cause: Cause) -> Sensor? {
  match cause {
    :beam_broken(sensor) | :missed_event(sensor) => sensor
    :out_of_order(lamp) | :cleared_early(lamp) | :window_expired(lamp) => :lamp(lamp)
    :startup | :shutdown | :muting_timeout => none
  }
}
