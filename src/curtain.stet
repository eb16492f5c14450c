// The safety rules, as plain state that uses no clock, socket or log. This file has the state, what
// always holds of it, and how the time and the sensors' reports change it. Each part has one
// subject: its code, and then the spec functions that the claims about it use.
import ./sensors { BeamNumber, Lamp, Level, Reading, Sensor, SequenceNumber, max_sensors }
import ./signs { Signs }

part curtain/settings, curtain/readings, curtain/causes
part curtain/muting, curtain/gaps, curtain/silence, curtain/hold_ups, curtain/entries
part curtain/panel, curtain/attention
part good_pallet

pub type Phase =
  | guarding
  | entering(awaited: Lamp, deadline: MonotonicTime)  // The curtain still guards meanwhile.
  | muted(since: MonotonicTime)
  | tripped(Cause)

// What became of a sensor's report, or of a request from the panel.
pub type Outcome =
  | accepted
  | entered(Sensor)                   // It was accepted, and staff must be told of that break.
  | forgot(Sensor)                    // It was accepted, and the beam has just stopped counting.
  | ignored(highest: SequenceNumber)  // Its number was a repeat, or older.
  | refused(Blocker)                  // It was a reset, and the line stays tripped.
  | unforgettable                     // It was a `forget`, and its sensor still counts.

pub type Curtain {
  pub readonly settings: Settings,
  pub readonly now: MonotonicTime,  // Reports and resets count as arriving at this time.

  // It starts tripped, so that restarting the supervisor can't clear a trip.
  pub readonly phase: Phase = :tripped(:startup),

  // Each sensor's latest reading. A beam above `settings.beams` counts once it has reported, so
  // that too low a setting can't hide a break.
  readings: Map<Sensor, Reading> = Map(),

  // Muting: what the lamps have done.
  lamps: LampHistory = LampHistory {},

  // Gaps: while it's muted, when a broken beam last cleared in this cycle.
  last_clearing: MonotonicTime? = none,

  // Silence: each sensor's latest sign of life.
  signs: Signs = Signs(),

  // Hold-ups: when the sensors' listener last caught up, as of `now`, and when the latest hold-up
  // ended. While one lasts, its end is `now`.
  caught_up: MonotonicTime,
  hold_up_end: MonotonicTime? = none,

  // Entries: while it's tripped, when a report's outcome was last `entered` in this trip.
  last_entry: MonotonicTime? = none,

  // The panel: its highest number, and the beams that don't count until they report again. Those
  // keep their readings, so that a late copy of a report is still known for a repeat.
  panel_number: SequenceNumber? = none,
  forgotten: Set<Sensor> = Set(),
}
  // --- Trips ---
  // While the line runs, every sensor has been heard from.
  claim @phase is :tripped(_) or @has_heard_all()

  // The line never runs unmuted with anything in the curtain.
  claim if @phase is :guarding | :entering(_, _) {
    every sensor, reading in @readings { sensor is :lamp(_) or reading.level is :clear }
  }

  // Only a reset clears a trip.
  claim every method except [reset] {
    if old @phase is :tripped(_) { @phase == old @phase }
  }

  // Nothing else changes a running line, since these four are the ones that claim a true cause.
  claim every method except [report, advance, hear_unreadable_break, shut_down] {
    old @phase is :tripped(_) or @phase == old @phase
  }

  // --- Muting ---

  // Muting starts only after A1, A2, B1 and B2 break in order, each within its window, with no
  // lamp clearing in between.
  claim every method {
    if old @phase is not :muted(_) and @phase is :muted(since) {
      ends_with_b2(@lamps.changes, @settings) and since == @now
    }
  }

  // Partway through that, the changes so far are right, and the deadline is the awaited lamp's.
  claim if @phase is :entering(awaited, deadline) {
    @now <= deadline and @lamps.changes.last() is some(last) and match awaited {
      :a1 => false
      :a2 => ends_with_break(@lamps.changes, :a1) and deadline == last.at + @settings.a2_window
      :b1 => ends_with_a2(@lamps.changes, @settings) and deadline == last.at + @settings.b1_window
      :b2 => ends_with_b1(@lamps.changes, @settings) and deadline == last.at + @settings.b2_window
    }
  }

  // Until muting starts, the lamps that are broken are just those before the awaited one.
  claim if @phase is :guarding { @is_next(:a1) }
  claim if @phase is :entering(awaited, _) { @is_next(awaited) }

  // The curtain is never left muted with nothing at the lamps.
  claim if @phase is :muted(_) {
    Lamp.all.any(lamp => @readings.get(:lamp(lamp))?.level == :broken)
  }

  // Muting never reaches its maximum time.
  claim if @phase is :muted(since) { @now - since < @settings.max_muting }

  // Nothing restarts the time of a muting cycle.
  claim every method {
    if (old @phase, @phase) is (:muted(began), :muted(since)) { since == began }
  }

  // --- Gaps ---

  // A cycle can't inherit a gap from the one before.
  claim if @phase is :entering(_, _) { @last_clearing is none }

  // --- Silence ---

  // The line never runs while a lamp or a beam is silent.
  claim @phase is :tripped(_) or not @has_silent_sensor(@now)

  // A sign of life comes from a report, and is never dated ahead.
  claim every sensor, at in @signs.latest { @readings.has(sensor) and at <= @now }

  // --- Hold-ups ---

  // The line never runs while the supervisor has been behind for longer than `max_stall`.
  claim @caught_up <= @now
  claim if @now - @caught_up > @settings.max_stall {
    @phase is :tripped(_) and @hold_up_end == @now
  }

  // However the line was before a hold-up, it's tripped for `max_stall` afterwards, so what waited
  // can't start muting or clear a trip.
  claim if @hold_up_end is some(end) and @now - end <= @settings.max_stall { @phase is :tripped(_) }

  // Only a look at the clock moves the time, or finds a hold-up or its end.
  claim every method except [advance] {
    @now == old @now and @caught_up == old @caught_up and @hold_up_end == old @hold_up_end
  }

  // --- Entries ---

  // A trip can't inherit an entry, which would keep its own first one out of the log.
  claim @phase is :tripped(_) or @last_entry is none
  claim every method except [report] { @phase is not :tripped(_) or @last_entry == old @last_entry }

  // --- The panel ---

  // Only the panel uses up its numbers.
  claim every method except [reset, forget] { @panel_number == old @panel_number }

  // No lamp, configured beam or broken beam is ever forgotten. One that is has no sign of life left
  // to run out.
  claim every sensor in @forgotten {
    sensor is :beam(number)
      and number > @settings.beams
      and @readings.get(sensor)?.level == :clear
      and not @signs.latest.has(sensor)
  }

  // Only a `forget` takes a sign of life away, and only a report brings a forgotten beam back.
  claim every method except [report, forget] {
    identical(@signs, old @signs) and identical(@forgotten, old @forgotten)
  }

  // --- What else stays as it is ---

  // Only a report changes a reading, the lamps' history or a gap.
  claim every method except [report] {
    identical(@readings, old @readings)
      and @lamps.changes == old @lamps.changes
      and @lamps.last == old @lamps.last
      and @last_clearing == old @last_clearing
  }

  // The time never goes back, and the settings never change.
  claim every method { @now >= old @now }
  claim every method { @settings == old @settings }

pub fn Curtain.new(settings: Settings, now: MonotonicTime) -> Curtain {
  claim result.phase is :tripped(:startup) and result.readings.is_empty()

  Curtain { settings, now, caught_up: now }
}

// Takes a look at the clock, and trips the line if there has been a hold-up (curtain/hold_ups.stet)
// or a limit has run out. A break at the last instant of a window is in time, and so is a sign of
// life at the last instant of `max_silence`. But muting is over at its maximum.
pub fn Curtain.advance(edit self, now: MonotonicTime, catch_ups: CatchUps?) {
  // An earlier time would stretch a window, or the maximum. The clock should never give one, and
  // if it does, the panic ends the supervisor, whose silence stops the line.
  require now >= @now
  require if catch_ups is some(times) { @now <= times.first <= times.last <= now }

  claim @now == now and @caught_up == (catch_ups?.last else old @caught_up)

  // A hold-up is more than `max_stall` without a look at the clock, or without catching up on the
  // sensors' port. It lasts until both have happened.
  spec was_paused = now - old @now > (old @settings).max_stall
  spec was_behind = (catch_ups?.first else now) - old @caught_up > (old @settings).max_stall
  claim @hold_up_end
    == if was_paused {
      some(now)
    } else if was_behind {
      some(catch_ups?.first else now)
    } else {
      old @hold_up_end
    }

  // It's the cause, even if another limit ran out during it.
  spec was_held_up = was_paused or was_behind
  claim if was_held_up and old @phase is not :tripped(_) { @phase is :tripped(:stalled) }

  // Otherwise it trips the line exactly when `time_left` has run out.
  spec left = (old self).time_left()
  claim if now - old @now < left and not was_held_up { @phase == old @phase }
  claim if now - old @now >= left and left < forever { @phase is :tripped(_) }

  // It trips a running line only if something is overdue, and names that as the cause.
  claim if old @phase is not :tripped(_) and @phase is :tripped(cause) {
    if cause is :stalled { was_held_up } else { (old self).is_overdue(cause, now) }
  }

  // The cause is the limit that ran out first, and silence loses a tie.
  claim every time: MonotonicTime {
    if old @phase is not :tripped(_) and old @now < time <= now {
      match @phase {
        :tripped(:silent(sensor)) => if (old self).is_past_deadline(time) {
          (old self).is_silent_at(sensor, time - 1us)
        }
        :tripped(:window_expired(_) | :muting_timeout) => if (old self).has_silent_sensor(time) {
          (old self).is_past_deadline(time)
        }
        else => true
      }
    }
  }

  hold_up_end = @end_of_hold_up(now, catch_ups)
  silent = @longest_silent(now)
  is_deadline_first = silent is none or @time_to_deadline() <= @time_to_silence()
  @now = now
  if catch_ups is some(times) { @caught_up = times.last }
  if hold_up_end is not none { @hold_up_end = hold_up_end }

  @phase = match @phase {
    :tripped(_) => @phase
    _ if hold_up_end is not none => :tripped(:stalled)
    :entering(lamp, deadline) if is_deadline_first and now > deadline =>
      :tripped(:window_expired(lamp))
    :muted(since) if is_deadline_first and now - since >= @settings.max_muting =>
      :tripped(:muting_timeout)
    _ if silent is some(sensor) => :tripped(:silent(sensor))
    else => @phase
  }
}

// How long the supervisor may sleep before it calls `advance`. A pause shows only as a long time
// between two calls, so it has to wake even on a line that's quiet or tripped.
pub fn Curtain.time_to_sleep(self) -> Duration {
  // With no time at all it would spin, and with too much it would miss a deadline.
  claim 0s < result <= @time_left()

  // A sleep isn't taken for a hold-up, even with one of half the limit on top of it.
  claim result + @settings.max_stall / 2 <= @settings.max_stall

  // A flood that never reaches the supervisor still trips the line on time.
  claim @phase is :tripped(_) or @now + result - @caught_up <= @settings.max_stall + 1us

  sleep = min(@time_left(), @settings.check_interval())
  if @phase is :tripped(_) { return sleep }

  min(sleep, @time_to_hold_up())
}

// How long it is until a limit runs out and trips the line, if no sensor reports.
fn Curtain.time_left(self) -> Duration {
  claim result > 0s

  if @phase is :tripped(_) { forever } else { min(@time_to_deadline(), @time_to_silence()) }
}

// Every datagram that arrived before `heard_until` has been handled, on both ports.
pub fn Curtain.report(
  edit self,
  sensor: Sensor,
  reading: Reading,
  heard_until: MonotonicTime,
) -> Outcome {
  spec before = old self
  spec is_new = not before.has_seen(sensor, reading.number)

  // A repeated or older number changes nothing. Any other report becomes the sensor's reading.
  claim if is_new {
    result is :accepted | :entered(_) and @readings.get(sensor) == reading
  } else {
    result is :ignored(_) and identical(self, before)
  }

  claim keeps_other_readings(before, self, sensor)
  claim names_highest_number(self, sensor, result)

  // What trips the line (curtain/causes.stet).
  claim if is_new { trips_for_unmuted_break(before, self, sensor, reading) }
  claim trips_for_skipped_number(before, self, sensor, reading)
  claim if is_new { trips_just_for_fault(before, @phase, sensor, reading) }

  // Muting cycles and their gaps (curtain/muting.stet, curtain/gaps.stet).
  claim records_lamp_change(before, self, sensor, reading)
  claim ends_cycle_at_last_lamp(before, self, sensor)
  claim if is_new { times_gap_from_clearing(before, self, sensor, reading) }

  // Heartbeats and signs of life (curtain/silence.stet).
  claim takes_heartbeat_for_no_event(before, self, sensor, reading)
  claim notes_sign_of_life(before, self, sensor, reading, heard_until)

  // Entries during a trip, and forgotten beams (curtain/entries.stet, curtain/panel.stet).
  claim tells_of_entry(before, self, sensor, reading, result)
  claim brings_back_forgotten_beam(before, self, sensor, reading)

  previous = @readings.get(sensor)
  if previous is some(last) and reading.number <= last.number { return :ignored(last.number) }

  // Each subject judges the report by the state that it found.
  phase = @phase_after(sensor, reading, previous)
  last_clearing = @last_clearing_after(phase, sensor, previous?.level, reading.level)
  is_sign_of_life = @is_sign_of_life(heard_until)
  is_entry = @is_entry_to_log(sensor, reading.level)

  @phase = phase
  @last_clearing = last_clearing
  @readings[sensor] = reading
  @forgotten.swap_remove(sensor)
  @lamps.note_report(sensor, previous?.level, reading.level, @now)
  if is_sign_of_life { @signs.note(sensor, @now) }
  if is_entry { @last_entry = @now }
  if is_entry { :entered(sensor) } else { :accepted }
}

fn Curtain.phase_after(self, sensor: Sensor, reading: Reading, previous: Reading?) -> Phase {
  proved require previous == @readings.get(sensor) and not @has_seen(sensor, reading.number)

  claim trips_just_for_fault(self, result, sensor, reading)
  claim if result is :guarding | :entering(_, _) {
    @are_beams_clear() and (sensor is :lamp(_) or reading.level is :clear)
  }

  if @phase is :tripped(_) { return @phase }

  // What was lost or overtaken may have been a break, and it will be ignored if it comes now.
  if previous is some(last) and reading.number - last.number > 1 {
    return :tripped(:missed_event(sensor))
  }

  match sensor {
    :beam(_) if reading.level is :broken and @phase is not :muted(_) =>
      :tripped(:beam_broken(sensor))
    :beam(_) if reading.level is :broken and @has_pallet_left() => :tripped(:followed(sensor))
    :beam(_) => @phase
    :lamp(_) if previous?.level == reading.level => @phase
    :lamp(lamp) if reading.level is :broken => @phase_after_break(lamp)
    :lamp(lamp) => @phase_after_clearing(lamp)
  }
}

// There's no telling which sensor broke, so muting doesn't excuse it, and no reading changes.
pub fn Curtain.hear_unreadable_break(edit self) {
  claim old @phase is :tripped(_) or @phase is :tripped(:unreadable)

  if @phase is not :tripped(_) { @phase = :tripped(:unreadable) }
}

pub fn Curtain.shut_down(edit self) {
  claim old @phase is :tripped(_) or @phase is :tripped(:shutdown)

  if @phase is not :tripped(_) { @phase = :tripped(:shutdown) }
}
