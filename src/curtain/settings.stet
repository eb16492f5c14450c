// What commissioning staff set.
part of curtain

pub type TimeLimit = Duration where it > 0s, "must be more than 0s"

// A lamp's window is the longest that its break may come after the break of the lamp before.
pub data Settings {
  beams: BeamNumber,
  a2_window: TimeLimit,
  b1_window: TimeLimit,
  b2_window: TimeLimit,
  max_muting: TimeLimit,
  max_stall: TimeLimit,
  max_gap: TimeLimit,
  max_silence: TimeLimit? = none,  // Without it, no sensor is ever silent.
}

// Whether the line can't run without this sensor.
fn Settings.requires(self, sensor: Sensor) -> Bool {
  match sensor {
    :lamp(_) => true
    :beam(number) => number <= @beams
  }
}
