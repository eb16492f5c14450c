// What commissioning staff read afterwards: every muting cycle, trip, reset and forgotten beam, and
// whether anyone entered during a trip.
import logging
import ./curtain { Cause, Curtain, CycleResult, Phase }
import ./sensors { Sensor }

pub fn record_start(state: Curtain) {
  claim if state.phase is :tripped(cause) { record_trip(cause) called }

  settings = state.settings
  var limits: List<(LogLine, LogLine)> = [
    ("a2_window", "{settings.a2_window}"),
    ("b1_window", "{settings.b1_window}"),
    ("b2_window", "{settings.b2_window}"),
    ("max_muting", "{settings.max_muting}"),
    ("max_stall", "{settings.max_stall}"),
    ("max_gap", "{settings.max_gap}"),
  ]
  if settings.max_silence is some(limit) { limits.push(("max_silence", "{limit}")) }

  logging.log(:info, "started", limits, [("beams", settings.beams)])
  if state.phase is :tripped(cause) { record_trip(cause) }
}

// Logs how the state's phase differs from the one before, if it does.
pub fn record_change(before: Phase, state: Curtain) {
  // A trip is logged when it happens, with its own cause, and at no other time.
  claim if state.phase is :tripped(cause) and before != state.phase { record_trip(cause) called }
  claim before record_trip(cause) { state.phase == :tripped(cause) and before != state.phase }

  // So are the start and the end of each muting cycle.
  claim (record_muting_start called) == (state.phase is :muted(_) and before != state.phase)
  claim (record_muting_end called) == (before is :muted(_) and before != state.phase)

  // A cycle is logged with its own length, and with how it ended.
  claim before record_muting_end(duration, ending) {
    before is :muted(since)
      and duration == min(state.now - since, state.settings.max_muting)
      and ending == state.cycle_result()
  }

  // No cycle is logged as longer than the maximum.
  claim before record_muting_end(duration, _) { duration <= state.settings.max_muting }

  // A request that changes nothing costs the log nothing.
  claim if before == state.phase { Log.record never called }

  after = state.phase
  if after == before { return }

  if before is :muted(since) {
    // Muting is over at its maximum, even if that's noticed later.
    record_muting_end(min(state.now - since, state.settings.max_muting), state.cycle_result())
  }

  if before is :tripped(_) { logging.info("reset") }

  match after {
    :muted(_) => record_muting_start()
    :tripped(cause) => record_trip(cause)
    :guarding | :entering(_, _) => {}
  }
}

pub fn record_entry(beam: Sensor) {
  logging.warn("curtain entered", [("sensor", "{beam.label()}")])
}

pub fn record_forgotten(beam: Sensor) {
  logging.warn("beam forgotten", [("sensor", "{beam.label()}")])
}

fn record_muting_start() { logging.info("muting started") }

fn record_muting_end(duration: Duration, ending: CycleResult) {
  logging.log(
    :info,
    "muting ended",
    [("result", "{ending.name}")],
    [("duration_ms", duration.ms())],
  )
}

fn record_trip(cause: Cause) {
  var fields: List<(LogLine, LogLine)> = [("cause", "{cause.name}")]
  if sensor_at_fault(cause) is some(sensor) { fields.push(("sensor", "{sensor.label()}")) }
  logging.warn("tripped", fields)
}

fn sensor_at_fault(cause: Cause) -> Sensor? {
  match cause {
    :beam_broken(sensor) | :followed(sensor) | :missed_event(sensor) | :silent(sensor) => sensor
    :out_of_order(lamp) | :cleared_early(lamp) | :window_expired(lamp) => :lamp(lamp)
    :startup | :shutdown | :muting_timeout | :stalled | :unreadable => none
  }
}
