// Each sensor's latest level and sequence number.
part of curtain

// Returns none if the sensor has never reported.
fn Curtain.level(self, sensor: Sensor) -> Level? { @readings.get(sensor)?.level }

fn Curtain.broken_beam(self) -> Sensor? {
  for sensor, reading in @readings {
    if sensor is :beam(_) and reading.level is :broken { return sensor }
  }

  none
}

spec fn Curtain.has_seen(self, sensor: Sensor, number: Int) -> Bool {
  @readings.get(sensor) is some(last) and number <= last.number
}

spec fn Curtain.is_broken(self, sensor: Sensor) -> Bool { @readings.get(sensor)?.level == :broken }

spec fn Curtain.are_beams_clear(self) -> Bool {
  every sensor, reading in @readings { sensor is :lamp(_) or reading.level is :clear }
}

// Every lamp and every configured beam has reported.
spec fn Curtain.has_heard_all(self) -> Bool {
  (every lamp: Lamp { @readings.has(:lamp(lamp)) })
    and (every number: BeamNumber { number > @settings.beams or @readings.has(:beam(number)) })
}

spec fn Curtain.is_all_clear(self) -> Bool {
  @has_heard_all() and (every _, reading in @readings { reading.level is :clear })
}

// A report changes no other sensor's reading.
spec fn keeps_other_readings(before: Curtain, after: Curtain, sensor: Sensor) -> Bool {
  every other: Sensor {
    other == sensor or after.readings.get(other) == before.readings.get(other)
  }
}

// A sensor that has restarted goes on from this number, and would go unheard if it were too low.
spec fn names_highest_number(after: Curtain, sensor: Sensor, outcome: Outcome) -> Bool {
  if outcome is :ignored(highest) { after.readings.get(sensor)?.number == highest }
}
