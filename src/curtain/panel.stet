// The panel's two requests, `reset` and `forget`, which share one sequence of numbers.
part of curtain

// What held off a reset.
pub type Blocker =
  | sensor(Sensor)  // It wasn't known to be clear.
  | silent(Sensor)  // It was silent, whatever its level.
  | recovering      // It, or a report that's still to come, may have waited through a hold-up.

// A refused reset uses up its number, so that a late copy can't restart the line by surprise.
// Every datagram that arrived before `heard_until` has been handled, on both ports.
pub fn Curtain.reset(edit self, number: SequenceNumber, heard_until: MonotonicTime) -> Outcome {
  // A repeated or older number changes nothing. Any other clears a trip exactly if all is clear,
  // no sensor is silent, and the supervisor isn't recovering from a hold-up.
  spec is_in_recovery = (old self).is_in_recovery(heard_until)
  claim if old @panel_number is some(last) and number <= last {
    result == :ignored(last) and identical(self, old self)
  } else {
    result is :accepted | :refused(_)
      and @panel_number == number
      and @phase
        == if old @phase is :tripped(_)
            and @is_all_clear()
            and not @has_silent_sensor(@now)
            and not is_in_recovery {
              :guarding
            } else {
              old @phase
            }
  }

  // The panel is told `ok` only if the line runs, and a refusal names what's in the way.
  claim if result is :accepted { @phase is not :tripped(_) }
  claim if result is :refused(blocker) {
    @phase is :tripped(_) and match blocker {
      :recovering => is_in_recovery
      :sensor(sensor) => not is_in_recovery
        and @readings.get(sensor)?.level != :clear
        and not @is_silent_at(sensor, @now)
      :silent(sensor) => not is_in_recovery and @is_silent_at(sensor, @now)
    }
  }

  if use_up_number(edit @panel_number, number) is some(ignored) { return ignored }
  if @phase is not :tripped(_) { return :accepted }
  if @is_recovering(heard_until) { return :refused(:recovering) }
  if @reset_blocker() is some(blocker) { return :refused(blocker) }

  @phase = :guarding
  @last_entry = none
  :accepted
}

// Returns a sensor that has never reported, is silent or is broken, if there is one.
fn Curtain.reset_blocker(self) -> Blocker? {
  for lamp in Lamp.all {
    if not @readings.has(:lamp(lamp)) { return :sensor(:lamp(lamp)) }
  }

  for number in 1..=@settings.beams {
    if not @readings.has(:beam(number)) { return :sensor(:beam(number)) }
  }

  for sensor, reading in @readings {
    if @is_silent(sensor) { return :silent(sensor) }
    if reading.level is :broken { return :sensor(sensor) }
  }

  none
}

// A broken beam can't be forgotten, since it may be a real one with someone in it, and a reset
// would then restart the line.
pub fn Curtain.forget(edit self, number: SequenceNumber, sensor: Sensor) -> Outcome {
  // A repeated or older number changes nothing. Any other is used up, even by a refusal.
  spec is_spare = sensor is :beam(beam) and beam > (old @settings).beams
  claim if old @panel_number is some(last) and number <= last {
    result == :ignored(last) and identical(self, old self)
  } else {
    @panel_number == number
      and if not is_spare or (old self).is_broken(sensor) {
        result is :unforgettable
      } else if (old self).counts(sensor) {
        result == :forgot(sensor)
      } else {
        result is :accepted
      }
  }

  // It forgets no other sensor, and gives none a sign of life.
  claim every other: Sensor {
    result == :forgot(other)
      or (@forgotten.has(other) == (old @forgotten).has(other)
        and @signs.latest.get(other) == (old @signs).latest.get(other))
  }

  // After an `ok`, the beam isn't listed, doesn't hold off a reset and never falls silent.
  claim if result is :accepted | :forgot(_) {
    not @counts(sensor)
      and @problem(sensor) is none
      and (every time: MonotonicTime { not @is_silent_at(sensor, time) })
  }

  // It never clears a trip, or starts or ends muting.
  claim @phase == old @phase

  if use_up_number(edit @panel_number, number) is some(ignored) { return ignored }
  if @settings.requires(sensor) or @level(sensor) == :broken { return :unforgettable }
  if not @readings.has(sensor) or @forgotten.has(sensor) { return :accepted }

  @forgotten.add(sensor)
  @signs.remove(sensor)
  :forgot(sensor)
}

// Makes the number the panel's highest. If it's a repeat or older, returns the outcome instead.
fn use_up_number(edit highest: SequenceNumber?, number: SequenceNumber) -> Outcome? {
  if highest is some(last) and number <= last { return :ignored(last) }

  highest = number
  none
}

// It has reported since it was last forgotten, if it ever was.
spec fn Curtain.counts(self, sensor: Sensor) -> Bool {
  @readings.has(sensor) and not @forgotten.has(sensor)
}

// A forgotten beam counts again from its next newly numbered report, and only from that.
spec fn brings_back_forgotten_beam(
  before: Curtain,
  after: Curtain,
  sensor: Sensor,
  reading: Reading,
) -> Bool {
  is_new = not before.has_seen(sensor, reading.number)
  every other: Sensor {
    after.forgotten.has(other) == (before.forgotten.has(other) and not (other == sensor and is_new))
  }
}
