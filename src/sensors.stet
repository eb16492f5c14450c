// The lamps and the beams, and what they report.

// Far more than a real curtain has. It bounds the memory that made-up names can take.
pub const max_beams = 4096

pub type BeamNumber = Int where 1 <= it <= max_beams
pub type SequenceNumber = Int where 0 <= it

// In the order in which a pallet breaks them.
pub table Lamp | label: Str {
  a1           | "A1"
  a2           | "A2"
  b1           | "B1"
  b2           | "B2"
}

pub type Sensor = lamp(Lamp) | beam(BeamNumber)
pub type Level = broken | clear
pub data Reading { number: SequenceNumber, level: Level }

// The sensors' order is A1, A2, B1, B2, and then the beams by number.
pub const max_sensors = 4 + max_beams
pub type Position = Int where 0 <= it < max_sensors

pub fn Sensor.position(self) -> Position {
  match self {
    :lamp(lamp) => Int(lamp)
    :beam(number) => 3 + number
  }
}

pub fn Sensor.at(position: Position) -> Sensor {
  claim result.position() == position

  if position < 4 { :lamp(Lamp.all[position]) } else { :beam(position - 3) }
}

pub fn Sensor.label(self) -> Text {
  match self {
    :lamp(lamp) => lamp.label
    :beam(number) => "beam{number}"
  }
}

pub fn Sensor.from_label(label: Str) -> Sensor? {
  if label.strip_prefix("beam") is some(digits) {
    return :beam(try BeamNumber.of(try digits.parse_digits(10)))
  }

  :lamp(try Lamp.all.first_where(lamp => lamp.label == label))
}

test "a sensor's label reads back" (sensor: Sensor) {
  expect Sensor.from_label(sensor.label()) == sensor
}

test "a sensor is found at its position" (sensor: Sensor) {
  expect Sensor.at(sensor.position()) == sensor
}
