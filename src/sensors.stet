// The lamps and the beams, and what they report.

// Far more than a real curtain has. It bounds the memory that made-up names can take.
pub const max_beams = 4096

pub type BeamNumber = Int where 1 <= it <= max_beams
pub type SequenceNumber = Int where 0 <= it

// In the order in which a pallet breaks them.
pub table Lamp | label: Str {
  a1           | "A1"
  a2           | "A2"
  b1           | "B1"
  b2           | "B2"
}

pub type Sensor = lamp(Lamp) | beam(BeamNumber)
pub type Level = broken | clear
pub data Reading { number: SequenceNumber, level: Level }

pub fn Sensor.label(self) -> Text {
  match self {
    :lamp(lamp) => lamp.label
    :beam(number) => "beam{number}"
  }
}

pub fn Sensor.from_label(label: Str) -> Sensor? {
  if label.strip_prefix("beam") is some(digits) {
    return :beam(try BeamNumber.of(try digits.parse_digits(10)))
  }

  :lamp(try Lamp.all.first_where(lamp => lamp.label == label))
}

test "a sensor's label reads back" (sensor: Sensor) {
  expect Sensor.from_label(sensor.label()) == sensor
}
