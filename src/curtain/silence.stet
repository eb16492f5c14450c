// Silence. With `max_silence`, a sensor that counts has to keep giving signs of life, which are
// newly numbered reports. src/signs.stet keeps their times.
part of curtain

// Whether a new report is one. If it waited through a hold-up, its sensor may have died since.
fn Curtain.is_sign_of_life(self, heard_until: MonotonicTime) -> Bool {
  not @is_recovering(heard_until)
}

// Only for a sensor that has reported.
fn Curtain.is_silent(self, sensor: Sensor) -> Bool {
  limit = @settings.max_silence else return false
  at = @signs.latest.get(sensor) else return not @forgotten.has(sensor)
  @now - at > limit
}

// Returns the sensor whose latest sign of life is the oldest, if it's silent by then.
fn Curtain.longest_silent(self, time: MonotonicTime) -> Sensor? {
  limit = try @settings.max_silence
  oldest = try @signs.oldest()
  if time - oldest.at > limit { oldest.sensor } else { none }
}

fn Curtain.time_to_silence(self) -> Duration {
  limit = @settings.max_silence else return forever
  oldest = @signs.oldest() else return forever
  limit - (@now - oldest.at) + 1us
}

// It counts, but has given no sign of life within `max_silence` of that time.
spec fn Curtain.is_silent_at(self, sensor: Sensor, time: MonotonicTime) -> Bool {
  @settings.max_silence is some(limit)
    and @counts(sensor)
    and not (@signs.latest.get(sensor) is some(at) and time - at <= limit)
}

spec fn Curtain.has_silent_sensor(self, time: MonotonicTime) -> Bool {
  any sensor, _ in @readings { @is_silent_at(sensor, time) }
}

// No other's latest sign of life is older, or as old and from a sensor that comes before it.
spec fn Curtain.is_quietest(self, sensor: Sensor) -> Bool {
  @signs.latest.get(sensor) is some(oldest)
    and (every other, at in @signs.latest {
      oldest < at or (oldest == at and sensor.position() <= other.position())
    })
}

// A heartbeat is no break or clearing, and extends no window, gap or muting cycle.
spec fn takes_heartbeat_for_no_event(
  before: Curtain,
  after: Curtain,
  sensor: Sensor,
  reading: Reading,
) -> Bool {
  if before.readings.get(sensor) is some(last)
      and reading.number == last.number + 1
      and reading.level == last.level {
    after.phase == before.phase
      and (after.phase is not :muted(_) or after.last_clearing == before.last_clearing)
  }
}

// A newly numbered report is a sign of life, from its own sensor alone, unless it comes while the
// supervisor is recovering from a hold-up.
spec fn notes_sign_of_life(
  before: Curtain,
  after: Curtain,
  sensor: Sensor,
  reading: Reading,
  heard_until: MonotonicTime,
) -> Bool {
  is_sign = not before.has_seen(sensor, reading.number)
    and not (before.phase is :tripped(_) and before.is_in_recovery(heard_until))

  every other: Sensor {
    after.signs.latest.get(other)
      == if other == sensor and is_sign { some(after.now) } else { before.signs.latest.get(other) }
  }
}
