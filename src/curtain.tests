import ./sensors { Level }

const settings = Settings { beams: 2 }

fn sensor_named(label: Str) -> Sensor { Sensor.from_label(label) else panic("no such sensor") }

// Has each of the named sensors report the level in turn, with its next sequence number.
fn Curtain.set(edit self, labels: Str, level: Level) {
  for label in labels.words() {
    sensor = sensor_named(label)
    number = (@readings.get(sensor)?.number else 0) + 1
    expect @report(sensor, Reading { number, level }) == :accepted
  }
}

// Each sensor has used the number 1, and so has the panel.
fn running() -> Curtain {
  var curtain = Curtain.new(settings)
  curtain.set("A1 A2 B1 B2 beam1 beam2", :clear)
  expect curtain.reset(1) == :accepted and curtain.phase == :guarding
  curtain
}

test "a reset is refused until every sensor has reported" {
  silent = each("A1", "A2", "B1", "B2", "beam1", "beam2")
  var curtain = Curtain.new(settings)
  curtain.set("A1 A2 B1 B2 beam1 beam2".replace(silent, ""), :clear)
  expect curtain.reset(1) == :refused(sensor_named(silent))
  expect curtain.phase == :tripped(:startup)
}

test "a beam break trips the line until a reset, even from a beam that wasn't configured" {
  beam = each("beam1", "beam2", "beam3")
  var curtain = running()
  curtain.set(beam, :broken)
  expect curtain.reset(2) == :refused(sensor_named(beam))

  curtain.set(beam, :clear)
  expect curtain.phase == :tripped(:beam_broken(sensor_named(beam)))
  expect curtain.reset(3) == :accepted and curtain.phase == :guarding
}

test "a trip keeps its first cause, and a broken lamp holds off a reset" {
  lamp = each("A1", "A2", "B1", "B2")
  var curtain = running()
  curtain.set("beam1 beam2 {lamp}", :broken)
  curtain.set("beam1 beam2", :clear)
  expect curtain.reset(2) == :refused(sensor_named(lamp))
  expect curtain.phase == :tripped(:beam_broken(:beam(1)))
}

test "a repeated or older report changes nothing" {
  var curtain = running()
  before = copy curtain
  sensor = sensor_named(each("A1", "B2", "beam1"))
  expect curtain.report(sensor, Reading { number: each(0, 1), level: :broken }) == :ignored(1)
  expect curtain == before
}

test "a late copy of a refused reset doesn't clear the trip" {
  var curtain = running()
  curtain.set("beam1", :broken)
  expect curtain.reset(2) == :refused(:beam(1))

  curtain.set("beam1", :clear)
  expect curtain.reset(each(1, 2)) == :ignored(2)
  expect curtain.phase is :tripped(_)
}
