// Entries into the curtain during a trip, which staff are told of before they reset.
part of curtain

// A beam that chatters during a trip mustn't crowd the log.
const entry_interval = 1s

// Whether a new report shows someone entering during a trip, and it's time to tell staff.
fn Curtain.is_entry_to_log(self, sensor: Sensor, level: Level) -> Bool {
  if @phase is not :tripped(_) or sensor is :lamp(_) or level is :clear { return false }
  if @last_entry is some(last) and @now - last < entry_interval { return false }

  @broken_beam() is none
}
