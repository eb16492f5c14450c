// A muting cycle: the order of the lamps, their windows, the maximum time, and how it ended.
part of curtain

// How a muting cycle ended.
pub type CycleResult = passed | backed_out | tripped

data LampChange { lamp: Lamp, level: Level, at: MonotonicTime }

type LampHistory {
  // The lamp that changed its level last, which tells which way a pallet left.
  last: Lamp? = none,

  // Every time that a lamp has changed its level. It's only for the claims, and isn't stored.
  changes: ProofOnly<List<LampChange>> = proof_only([]),
}

fn LampHistory.note_report(
  edit self,
  sensor: Sensor,
  previous: Level?,
  level: Level,
  now: MonotonicTime,
) {
  if sensor is :lamp(lamp) and previous != level {
    @last = lamp
    @changes = proof_only(@changes + [LampChange { lamp, level, at: now }])
  }
}

fn Curtain.phase_after_break(self, lamp: Lamp) -> Phase {
  match (@phase, lamp) {
    (:guarding, :a1) => :entering(:a2, @now + @settings.a2_window)
    (:entering(:a2, _), :a2) => :entering(:b1, @now + @settings.b1_window)
    (:entering(:b1, _), :b1) => :entering(:b2, @now + @settings.b2_window)
    (:entering(:b2, _), :b2) => :muted(@now)
    else => :tripped(:out_of_order(lamp))
  }
}

// Muting ends when the pallet leaves the last lamp. Whatever is still in the curtain isn't it.
fn Curtain.phase_after_clearing(self, lamp: Lamp) -> Phase {
  if @phase is not :muted(_) { return :tripped(:cleared_early(lamp)) }
  if Lamp.all.any(other => other != lamp and @level(:lamp(other)) == :broken) { return @phase }
  if @broken_beam() is some(beam) { return :tripped(:beam_broken(beam)) }

  :guarding
}

// The deadline is that of a window or the maximum.
fn Curtain.time_to_deadline(self) -> Duration {
  match @phase {
    :entering(_, deadline) => deadline - @now + 1us
    :muted(since) => @settings.max_muting - (@now - since)
    :guarding | :tripped(_) => forever
  }
}

// Only for a curtain whose muting has just ended.
pub fn Curtain.cycle_result(self) -> CycleResult {
  claim (result is :tripped) == (@phase is :tripped(_))

  if @phase is :tripped(_) { return :tripped }
  if @lamps.last is some(:a1 | :a2) { :backed_out } else { :passed }
}

// The lamps before this one are broken, and the rest aren't.
spec fn Curtain.is_next(self, lamp: Lamp) -> Bool {
  Lamp.all.all(other => @is_broken(:lamp(other)) == (Int(other) < Int(lamp)))
}

spec fn window_of(lamp: Lamp, settings: Settings) -> Duration? {
  match lamp {
    :a1 => none
    :a2 => settings.a2_window
    :b1 => settings.b1_window
    :b2 => settings.b2_window
  }
}

// Whether a window or the maximum has run out by then.
spec fn Curtain.is_past_deadline(self, time: MonotonicTime) -> Bool {
  @is_overdue(:muting_timeout, time)
    or Lamp.all.any(lamp => @is_overdue(:window_expired(lamp), time))
}

spec fn ends_with_break(changes: [LampChange], lamp: Lamp) -> Bool {
  changes.last() is some(last) and last.lamp == lamp and last.level is :broken
}

spec fn ends_with_break_within(changes: [LampChange], lamp: Lamp, window: Duration) -> Bool {
  size = changes.size
  size >= 2
    and ends_with_break(changes, lamp)
    and changes[size - 1].at - changes[size - 2].at <= window
}

spec fn ends_with_a2(changes: [LampChange], settings: Settings) -> Bool {
  ends_with_break_within(changes, :a2, settings.a2_window)
    and ends_with_break(changes[..changes.size - 1], :a1)
}

spec fn ends_with_b1(changes: [LampChange], settings: Settings) -> Bool {
  ends_with_break_within(changes, :b1, settings.b1_window)
    and ends_with_a2(changes[..changes.size - 1], settings)
}

spec fn ends_with_b2(changes: [LampChange], settings: Settings) -> Bool {
  ends_with_break_within(changes, :b2, settings.b2_window)
    and ends_with_b1(changes[..changes.size - 1], settings)
}

// The history gets each change of a lamp's level, and nothing else.
spec fn records_lamp_change(
  before: Curtain,
  after: Curtain,
  sensor: Sensor,
  reading: Reading,
) -> Bool {
  if not before.has_seen(sensor, reading.number)
      and sensor is :lamp(lamp)
      and before.readings.get(sensor)?.level != reading.level {
    change = LampChange { lamp, level: reading.level, at: after.now }
    after.lamps.changes == before.lamps.changes + [change]
  } else {
    after.lamps.changes == before.lamps.changes
  }
}

// Only the last lamp's clearing ends a cycle without a trip. The pallet has passed if that's B1 or
// B2, and has backed out if it's A1 or A2.
spec fn ends_cycle_at_last_lamp(before: Curtain, after: Curtain, sensor: Sensor) -> Bool {
  if before.phase is :muted(_) and after.phase is not :muted(_) | :tripped(_) {
    (every lamp: Lamp { before.is_broken(:lamp(lamp)) == (sensor == :lamp(lamp)) })
      and match sensor {
        :lamp(:a1 | :a2) => after.cycle_result() is :backed_out
        :lamp(:b1 | :b2) => after.cycle_result() is :passed
        :beam(_) => false
      }
  }
}
