// Proves that a good pallet gets through, from its first break to its last clearing. Rules that
// tripped the line for everything would be safe, but useless. It also proves that a break after
// too long a gap trips the line. The server never runs this.
part of curtain

pub type Pause = Duration where it >= 0s

// What a sensor sees once B2 has broken, and how long that is after the step before.
pub data Step { pause: Pause, sensor: Sensor, level: Level }

// A heartbeat during the pause before a lamp's break, and how long that is after the report before.
pub data Heartbeat { before: Lamp, pause: Pause, sensor: Sensor }

// The pause before each lamp's break, and what follows. After B2, a heartbeat is a step too.
pub data Pallet {
  a1: Pause,
  a2: Pause,
  b1: Pause,
  b2: Pause,
  steps: List<Step>,
  heartbeats: List<Heartbeat> = [],
}

pub type Passage =
  | passed       // It was muted from B2's break to the last clearing, and the curtain guards again.
  | still_muted  // The steps ended with the pallet at the lamps.
  | bad_pallet   // It was too slow, broke a lamp again, or left something in the curtain.
  | followed     // A beam broke after it had left the curtain, and that tripped the line.
  | sensor_died  // A sensor went longer than `max_silence` without a report.
  | mishandled

pub fn pass_pallet(take curtain: Curtain, pallet: Pallet) -> Passage {
  require curtain.phase is :guarding

  claim result is not :mishandled

  settings = curtain.settings
  if pallet.a2 > settings.a2_window { return :bad_pallet }
  if pallet.b1 > settings.b1_window { return :bad_pallet }
  if pallet.b2 > settings.b2_window { return :bad_pallet }

  if not beat_until(edit curtain, :a1, pallet.a1, pallet.heartbeats) { return :sensor_died }
  see(edit curtain, 0s, :lamp(:a1), :broken)
  if not beat_until(edit curtain, :a2, pallet.a2, pallet.heartbeats) { return :sensor_died }
  see(edit curtain, 0s, :lamp(:a2), :broken)
  if not beat_until(edit curtain, :b1, pallet.b1, pallet.heartbeats) { return :sensor_died }
  see(edit curtain, 0s, :lamp(:b1), :broken)
  if not beat_until(edit curtain, :b2, pallet.b2, pallet.heartbeats) { return :sensor_died }
  see(edit curtain, 0s, :lamp(:b2), :broken)
  prove curtain.phase == :muted(curtain.now) and curtain.last_clearing is none
  if curtain.phase is not :muted(_) { return :mishandled }

  // What's really there is tracked apart from the curtain's own readings.
  var broken = Set.of<Sensor>([:lamp(:a1), :lamp(:a2), :lamp(:b1), :lamp(:b2)]), elapsed = 0s
  var gap_start: MonotonicTime? = none
  for step in pallet.steps {
    invariant curtain.settings == settings
    invariant curtain.phase is :muted(since) and curtain.now - since <= elapsed
    invariant every sensor: Sensor { broken.has(sensor) == curtain.is_broken(sensor) }
    invariant gap_start == curtain.gap_start()

    had_beam = has_beam(broken)
    prove every sensor, reading in curtain.readings {
      reading.level is :clear or broken.has(sensor)
    }

    prove had_beam == not curtain.are_beams_clear()
    elapsed += step.pause
    if elapsed >= settings.max_muting { return :bad_pallet }
    if not keeps_reporting(curtain, curtain.now + step.pause) { return :sensor_died }
    if step.level is :clear {
      broken.swap_remove(step.sensor)
    } else if broken.add(step.sensor) and step.sensor is :lamp(_) {
      return :bad_pallet
    }

    see(edit curtain, step.pause, step.sensor, step.level)
    prove every sensor: Sensor { broken.has(sensor) == curtain.is_broken(sensor) }
    prove every sensor, reading in curtain.readings {
      reading.level is :clear or broken.has(sensor)
    }

    prove has_beam(broken) == not curtain.are_beams_clear()
    if has_beam(broken) {
      if gap_start is some(start) and curtain.now - start > settings.max_gap {
        return if curtain.phase == :tripped(:followed(step.sensor)) {
          :followed
        } else {
          :mishandled
        }
      }

      gap_start = none
    } else if had_beam {
      gap_start = curtain.now
    }

    if broken.is_empty() {
      return if curtain.phase is :guarding { :passed } else { :mishandled }
    }

    if not Lamp.all.any(lamp => broken.has(:lamp(lamp))) { return :bad_pallet }
    if curtain.phase is not :muted(_) { return :mishandled }
  }

  :still_muted
}

fn has_beam(sensors: Set<Sensor>) -> Bool { sensors.any(sensor => sensor is :beam(_)) }

// Whether every sensor's latest report will still be within `max_silence` at that time.
fn keeps_reporting(curtain: Curtain, until: MonotonicTime) -> Bool {
  require curtain.phase is not :tripped(_)

  claim result == not curtain.has_silent_sensor(until)

  limit = curtain.settings.max_silence else return true
  curtain.signs.latest.all((_, at) => until - at <= limit)
}

// The pause before the lamp's break passes, with those of its heartbeats that fit in it. Returns
// false if they're too few.
fn beat_until(edit curtain: Curtain, lamp: Lamp, pause: Pause, heartbeats: [Heartbeat]) -> Bool {
  proved require curtain.phase is :guarding
    or (curtain.phase is :entering(_, deadline) and curtain.now + pause <= deadline)

  claim curtain.settings == (old curtain).settings
  claim if result {
    curtain.now == (old curtain).now + pause and curtain.phase == (old curtain).phase
  }

  end = curtain.now + pause
  for heartbeat in heartbeats {
    if heartbeat.before != lamp or curtain.now + heartbeat.pause > end { continue }
    if not keeps_reporting(curtain, curtain.now + heartbeat.pause) { return false }

    see(
      edit curtain,
      heartbeat.pause,
      heartbeat.sensor,
      curtain.level(heartbeat.sensor) else :clear,
    )
  }

  if not keeps_reporting(curtain, end) { return false }

  sleep_until(edit curtain, end)
  true
}

// After the pause, the sensor reports the level under its next number.
fn see(edit curtain: Curtain, pause: Pause, sensor: Sensor, level: Level) {
  proved require not curtain.has_silent_sensor(curtain.now + pause)

  claim every other: Sensor {
    curtain.is_broken(other)
      == if other == sensor { level is :broken } else { (old curtain).is_broken(other) }
  }

  claim curtain.now == (old curtain).now + pause

  // A lamp that breaks in turn and in time is a step toward muting.
  claim if level is :broken {
    match ((old curtain).phase, sensor) {
      (:guarding, :lamp(:a1)) =>
        curtain.phase == :entering(:a2, curtain.now + curtain.settings.a2_window)
      (:entering(:a2, deadline), :lamp(:a2)) if curtain.now <= deadline =>
        curtain.phase == :entering(:b1, curtain.now + curtain.settings.b1_window)
      (:entering(:b1, deadline), :lamp(:b1)) if curtain.now <= deadline =>
        curtain.phase == :entering(:b2, curtain.now + curtain.settings.b2_window)
      (:entering(:b2, deadline), :lamp(:b2)) if curtain.now <= deadline =>
        curtain.phase == :muted(curtain.now) and curtain.last_clearing is none
      else => true
    }
  }

  // A heartbeat changes nothing on the way there.
  claim if (old curtain).is_broken(sensor) == (level is :broken) {
    match (old curtain).phase {
      :guarding => curtain.phase is :guarding
      :entering(_, deadline) if curtain.now <= deadline => curtain.phase == (old curtain).phase
      else => true
    }
  }

  // So it stays muted, short of the maximum, while a lamp is left and none breaks again, unless a
  // beam breaks after too long a gap.
  claim if (old curtain).phase is :muted(since)
      and curtain.now - since < curtain.settings.max_muting
      and (sensor is :beam(_) or level is :clear or (old curtain).is_broken(sensor)) {
    if sensor is :beam(_)
        and level is :broken
        and (old curtain).gap_start() is some(start)
        and curtain.now - start > curtain.settings.max_gap {
      curtain.phase == :tripped(:followed(sensor))
    } else if Lamp.all.any(lamp => curtain.is_broken(:lamp(lamp))) {
      curtain.phase == :muted(since)
        and curtain.last_clearing
          == if sensor is :beam(_) and level is :clear and (old curtain).is_broken(sensor) {
            some(curtain.now)
          } else {
            (old curtain).last_clearing
          }
    } else {
      curtain.phase is :guarding
        or (curtain.phase is :tripped(:beam_broken(beam)) and curtain.is_broken(beam))
    }
  }

  sleep_until(edit curtain, curtain.now + pause)
  prove curtain.gap_start() == (old curtain).gap_start()
  number = (curtain.readings.get(sensor)?.number else 0) + 1
  _ = curtain.report(sensor, Reading { number, level }, curtain.now)
}

// Time passes as it does for a supervisor that isn't held up.
fn sleep_until(edit curtain: Curtain, end: MonotonicTime) {
  require end >= curtain.now
  proved require not curtain.has_silent_sensor(end)

  claim curtain.now == end and is_only_later(curtain, old curtain)

  while curtain.now < end {
    invariant curtain.now <= end and is_only_later(curtain, old curtain)

    now = min(curtain.now + curtain.time_to_sleep(), end)
    curtain.advance(now, CatchUps { first: curtain.now, last: now })
  }
}

// Whether just the time differs, as long as no deadline has passed.
spec fn is_only_later(curtain: Curtain, earlier: Curtain) -> Bool {
  is_in_time = match earlier.phase {
    :entering(_, deadline) => curtain.now <= deadline
    :muted(since) => curtain.now - since < earlier.settings.max_muting
    :guarding | :tripped(_) => true
  }

  curtain.settings == earlier.settings
    and identical(curtain.readings, earlier.readings)
    and identical(curtain.signs, earlier.signs)
    and identical(curtain.forgotten, earlier.forgotten)
    and curtain.last_clearing == earlier.last_clearing
    and if is_in_time { curtain.phase == earlier.phase }
}
