// Gaps in a load. Once every beam has been clear for longer than `max_gap` in a cycle that has
// broken one, the pallet has left the curtain, and whatever breaks a beam next is following it.
part of curtain

// Returns `last_clearing` as it should be after a new report, which leads to `phase`.
fn Curtain.last_clearing_after(
  self,
  phase: Phase,
  sensor: Sensor,
  previous: Level?,
  level: Level,
) -> MonotonicTime? {
  if phase is not :muted(_) { return none }
  if sensor is :beam(_) and previous == :broken and level is :clear { @now } else { @last_clearing }
}

// If no beam is broken, the latest clearing is the one that began the gap.
fn Curtain.has_pallet_left(self) -> Bool {
  @last_clearing is some(cleared) and @now - cleared > @settings.max_gap and @broken_beam() is none
}

// When the clearing came that left no beam broken in this cycle, if none has broken since.
spec fn Curtain.gap_start(self) -> MonotonicTime? {
  if @are_beams_clear() { @last_clearing } else { none }
}

// A cycle starts with no clearing, and neither a lamp nor a repeated level makes one.
spec fn times_gap_from_clearing(
  before: Curtain,
  after: Curtain,
  sensor: Sensor,
  reading: Reading,
) -> Bool {
  if after.phase is :muted(_) {
    if before.phase is not :muted(_) {
      after.last_clearing is none
    } else if sensor is :beam(_) and before.is_broken(sensor) and reading.level is :clear {
      after.last_clearing == after.now
    } else {
      after.last_clearing == before.last_clearing
    }
  }
}
