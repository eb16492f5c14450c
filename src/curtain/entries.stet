// Entries into the curtain during a trip, which staff are told of before they reset.
part of curtain

// A beam that chatters during a trip mustn't crowd the log.
const entry_interval = 1s

// Whether a new report shows someone entering during a trip, and it's time to tell staff.
fn Curtain.is_entry_to_log(self, sensor: Sensor, level: Level) -> Bool {
  if @phase is not :tripped(_) or sensor is :lamp(_) or level is :clear { return false }
  if @last_entry is some(last) and @now - last < entry_interval { return false }

  @broken_beam() is none
}

// Staff are told of a break in a clear curtain during a trip, and of nothing else, unless they were
// told of one in this trip less than a second ago.
spec fn tells_of_entry(
  before: Curtain,
  after: Curtain,
  sensor: Sensor,
  reading: Reading,
  outcome: Outcome,
) -> Bool {
  enters = not before.has_seen(sensor, reading.number)
    and before.phase is :tripped(_)
    and sensor is :beam(_)
    and reading.level is :broken
    and before.are_beams_clear()

  if enters and not (before.last_entry is some(told) and after.now - told < 1s) {
    outcome == :entered(sensor) and after.last_entry == after.now
  } else {
    outcome is not :entered(_) and after.last_entry == before.last_entry
  }
}
