// The safety rules, as plain state that uses no clock, socket or log.
import ./sensors { BeamNumber, Lamp, Level, Reading, Sensor, SequenceNumber }

pub data Settings { beams: BeamNumber }

// Why the line tripped.
pub type Cause =
  | startup
  | beam_broken(Sensor)  // It broke while the curtain wasn't muted, or outlasted the muting.
  | out_of_order(Lamp)   // It broke out of turn, or for a second time in one cycle.
  | cleared_early(Lamp)  // It cleared before B2 broke, so what broke it is shorter than a pallet.

pub type Phase =
  | guarding
  | entering(awaited: Lamp)  // The lamps before this one are broken. The curtain still guards.
  | muted
  | tripped(Cause)

// What became of a sensor's report or of a reset.
pub type Outcome =
  | accepted
  | ignored(highest: SequenceNumber)  // Its number was a repeat, or older.
  | refused(blocker: Sensor)          // A reset came while this sensor wasn't known to be clear.

pub type Curtain {
  pub readonly settings: Settings,

  // It starts tripped, so that restarting the supervisor can't clear a trip.
  pub readonly phase: Phase = :tripped(:startup),

  // Each sensor's latest reading. A beam above `settings.beams` counts once it has reported, so
  // that too low a setting can't hide a break.
  readings: Map<Sensor, Reading> = Map(),
  last_reset: SequenceNumber? = none,
}

pub fn Curtain.new(settings: Settings) -> Curtain { Curtain { settings } }

pub fn Curtain.report(edit self, sensor: Sensor, reading: Reading) -> Outcome {
  previous = @readings.get(sensor)
  if previous is some(last) and reading.number <= last.number { return :ignored(last.number) }

  @phase = @phase_after(sensor, reading, previous)
  @readings[sensor] = reading
  :accepted
}

// A refused reset uses up its number, so that a late copy can't restart the line by surprise.
pub fn Curtain.reset(edit self, number: SequenceNumber) -> Outcome {
  if @last_reset is some(last) and number <= last { return :ignored(last) }

  @last_reset = number
  if @phase is not :tripped(_) { return :accepted }
  if @reset_blocker() is some(sensor) { return :refused(sensor) }

  @phase = :guarding
  :accepted
}

fn Curtain.phase_after(self, sensor: Sensor, reading: Reading, previous: Reading?) -> Phase {
  if @phase is :tripped(_) { return @phase }

  match sensor {
    :beam(_) if reading.level is :broken and @phase is not :muted => :tripped(:beam_broken(sensor))
    :beam(_) => @phase
    :lamp(_) if previous?.level == reading.level => @phase
    :lamp(lamp) if reading.level is :broken => @phase_after_break(lamp)
    :lamp(lamp) => @phase_after_clearing(lamp)
  }
}

fn Curtain.phase_after_break(self, lamp: Lamp) -> Phase {
  match (@phase, lamp) {
    (:guarding, :a1) => :entering(:a2)
    (:entering(:a2), :a2) => :entering(:b1)
    (:entering(:b1), :b1) => :entering(:b2)
    (:entering(:b2), :b2) => :muted
    else => :tripped(:out_of_order(lamp))
  }
}

// Muting ends when the pallet leaves the last lamp. Whatever is still in the curtain isn't it.
fn Curtain.phase_after_clearing(self, lamp: Lamp) -> Phase {
  if @phase is not :muted { return :tripped(:cleared_early(lamp)) }
  if Lamp.all.any(other => other != lamp and @level(:lamp(other)) == :broken) { return @phase }

  for sensor, reading in @readings {
    if sensor is :beam(_) and reading.level is :broken { return :tripped(:beam_broken(sensor)) }
  }

  :guarding
}

// Returns none if the sensor has never reported.
fn Curtain.level(self, sensor: Sensor) -> Level? { @readings.get(sensor)?.level }

// Returns a sensor that's broken or has never reported, if there is one.
fn Curtain.reset_blocker(self) -> Sensor? {
  for lamp in Lamp.all {
    if not @readings.has(:lamp(lamp)) { return :lamp(lamp) }
  }

  for number in 1..=@settings.beams {
    if not @readings.has(:beam(number)) { return :beam(number) }
  }

  for sensor, reading in @readings {
    if reading.level is :broken { return sensor }
  }

  none
}
