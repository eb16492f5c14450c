// The causes of a trip, and when each is true.
part of curtain

// Why the line tripped.
pub type Cause =
  | startup
  | shutdown
  | beam_broken(Sensor)   // It broke while the curtain wasn't muted, or outlasted the muting.
  | out_of_order(Lamp)    // It broke out of turn, or for a second time in one cycle.
  | cleared_early(Lamp)   // It cleared before B2 broke, so what broke it is shorter than a pallet.
  | window_expired(Lamp)  // It didn't break in time.
  | muting_timeout
  | followed(Sensor)      // It broke during muting, after the pallet had left the curtain.
  | missed_event(Sensor)  // It skipped a sequence number.
  | stalled               // The supervisor was held up, so it can't tell when things happened.
  | silent(Sensor)        // It gave no sign of life within `max_silence`.
  | unreadable            // A datagram that couldn't be read may have reported a break.

// Whether a report to a running line is the fault that the cause names, as README.md describes it.
spec fn Curtain.is_fault(self, cause: Cause, sensor: Sensor, reading: Reading) -> Bool {
  is_muted = @phase is :muted(_)
  breaks = reading.level is :broken and not @is_broken(sensor)
  clears = reading.level is :clear and @is_broken(sensor)
  is_only_lamp =
    sensor is :lamp(lamp) and Lamp.all.all(other => other == lamp or not @is_broken(:lamp(other)))

  match cause {
    :beam_broken(:lamp(_)) => false
    :beam_broken(beam) if is_muted => clears and is_only_lamp and @is_broken(beam)
    :beam_broken(beam) => sensor == beam and breaks
    :followed(beam) => sensor == beam
      and beam is :beam(_)
      and breaks
      and is_muted
      and @gap_start() is some(start)
      and @now - start > @settings.max_gap
    :out_of_order(lamp) => sensor == :lamp(lamp) and breaks and (is_muted or not @is_next(lamp))
    :cleared_early(lamp) => sensor == :lamp(lamp) and clears and not is_muted
    :missed_event(skipper) =>
      sensor == skipper and @readings.get(sensor) is some(last) and reading.number > last.number + 1
    :startup | :shutdown | :window_expired(_) | :muting_timeout | :stalled | :silent(_) => false
    :unreadable => false
  }
}

// Whether the wait until `now`, on a running line, runs out the limit that the cause names.
spec fn Curtain.is_overdue(self, cause: Cause, now: MonotonicTime) -> Bool {
  match (cause, @phase) {
    (:silent(sensor), _) => @is_silent_at(sensor, now) and @is_quietest(sensor)
    (:muting_timeout, :muted(since)) => now - since >= @settings.max_muting
    (_, :muted(_)) => false
    (:window_expired(lamp), _) => @is_next(lamp)
      and window_of(lamp, @settings) is some(window)
      and @lamps.changes.last() is some(last)
      and now - last.at > window
    else => false
  }
}

// A beam break while the curtain isn't muted always trips.
spec fn trips_for_unmuted_break(
  before: Curtain,
  after: Curtain,
  sensor: Sensor,
  reading: Reading,
) -> Bool {
  if sensor is :beam(_) and reading.level is :broken {
    before.phase is :muted(_) or after.phase is :tripped(_)
  }
}

// A lost or overtaken report can't hide a person.
spec fn trips_for_skipped_number(
  before: Curtain,
  after: Curtain,
  sensor: Sensor,
  reading: Reading,
) -> Bool {
  if before.readings.get(sensor) is some(last) and reading.number > last.number + 1 {
    after.phase is :tripped(_)
  }
}

// A report trips a running line exactly if it's a fault, and names that as the cause.
spec fn trips_just_for_fault(
  before: Curtain,
  next: Phase,
  sensor: Sensor,
  reading: Reading,
) -> Bool {
  if before.phase is not :tripped(_) {
    match next {
      :tripped(cause) => before.is_fault(cause, sensor, reading)
      else => every cause: Cause { not before.is_fault(cause, sensor, reading) }
    }
  }
}
