// The safety rules, as plain state that uses no clock, socket or log.
import ./sensors { BeamNumber, Lamp, Reading, Sensor, SequenceNumber }

pub data Settings { beams: BeamNumber }

// Why the line tripped.
pub type Cause = startup | beam_broken(Sensor) | out_of_order(Sensor)

pub type Phase = guarding | tripped(Cause)

// What became of a sensor's report or of a reset.
pub type Outcome =
  | accepted
  | ignored(highest: SequenceNumber)  // Its number was a repeat, or older.
  | refused(blocker: Sensor)          // A reset came while this sensor wasn't known to be clear.

pub type Curtain {
  pub readonly settings: Settings,

  // It starts tripped, so that restarting the supervisor can't clear a trip.
  pub readonly phase: Phase = :tripped(:startup),

  // Each sensor's latest reading. A beam above `settings.beams` counts once it has reported, so
  // that too low a setting can't hide a break.
  readings: Map<Sensor, Reading> = Map(),
  last_reset: SequenceNumber? = none,
}

pub fn Curtain.new(settings: Settings) -> Curtain { Curtain { settings } }

pub fn Curtain.report(edit self, sensor: Sensor, reading: Reading) -> Outcome {
  previous = @readings.get(sensor)
  if previous is some(last) and reading.number <= last.number { return :ignored(last.number) }

  @phase = @phase_after(sensor, reading)
  @readings[sensor] = reading
  :accepted
}

// A refused reset uses up its number, so that a late copy can't restart the line by surprise.
pub fn Curtain.reset(edit self, number: SequenceNumber) -> Outcome {
  if @last_reset is some(last) and number <= last { return :ignored(last) }

  @last_reset = number
  if @phase is not :tripped(_) { return :accepted }
  if @reset_blocker() is some(sensor) { return :refused(sensor) }

  @phase = :guarding
  :accepted
}

fn Curtain.phase_after(self, sensor: Sensor, reading: Reading) -> Phase {
  if @phase is :tripped(_) or reading.level is :clear { return @phase }

  match sensor {
    :beam(_) => :tripped(:beam_broken(sensor))
    :lamp(_) => :tripped(:out_of_order(sensor))
  }
}

// Returns a sensor that's broken or has never reported, if there is one.
fn Curtain.reset_blocker(self) -> Sensor? {
  for lamp in Lamp.all {
    if not @readings.has(:lamp(lamp)) { return :lamp(lamp) }
  }

  for number in 1..=@settings.beams {
    if not @readings.has(:beam(number)) { return :beam(number) }
  }

  for sensor, reading in @readings {
    if reading.level is :broken { return sensor }
  }

  none
}
