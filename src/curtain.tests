import sim
import tasks

const settings = Settings {
  beams: 2,
  a2_window: 1s,
  b1_window: 2s,
  b2_window: 3s,
  max_muting: 10s,
  max_stall: 20s,
  max_gap: 2s,
}

fn sensor_named(label: Str) -> Sensor { Sensor.from_label(label) else panic("no such sensor") }

// A report, with nothing waiting at either port.
fn Curtain.hear(edit self, sensor: Sensor, reading: Reading) -> Outcome {
  @report(sensor, reading, @now)
}

// Has each of the named sensors report the level in turn, with its next sequence number.
fn Curtain.set(edit self, labels: Str, level: Level) {
  for label in labels.words() {
    sensor = sensor_named(label)
    number = (@readings.get(sensor)?.number else 0) + 1
    expect @hear(sensor, Reading { number, level }) is :accepted | :entered(_)
  }
}

// A reset, with nothing waiting at either port.
fn Curtain.press(edit self, number: SequenceNumber) -> Outcome { @reset(number, @now) }

// Each sensor has used the number 1, and so has the panel.
fn running(max_silence: TimeLimit? = none) -> Curtain {
  var curtain = Curtain.new(Settings { ..settings, max_silence }, Clock.monotonic())
  curtain.set("A1 A2 B1 B2 beam1 beam2", :clear)
  expect curtain.press(1) == :accepted and curtain.phase == :guarding
  curtain
}

test "a reset is refused until every sensor has reported" {
  unheard = each("A1", "A2", "B1", "B2", "beam1", "beam2")
  var curtain = Curtain.new(settings, Clock.monotonic())
  curtain.set("A1 A2 B1 B2 beam1 beam2".replace(unheard, ""), :clear)
  expect curtain.press(1) == :refused(:sensor(sensor_named(unheard)))
  expect curtain.phase == :tripped(:startup)
}

test "a beam break trips the line until a reset, even from a beam that wasn't configured" {
  beam = each("beam1", "beam2", "beam3")
  var curtain = running()
  curtain.set(beam, :broken)
  expect curtain.press(2) == :refused(:sensor(sensor_named(beam)))

  curtain.set(beam, :clear)
  expect curtain.phase == :tripped(:beam_broken(sensor_named(beam)))
  expect curtain.press(3) == :accepted and curtain.phase == :guarding
}

test "a trip keeps its first cause, and a broken lamp holds off a reset" {
  lamp = each("A1", "A2", "B1", "B2")
  var curtain = running()
  curtain.set("beam1 beam2 {lamp}", :broken)
  curtain.set("beam1 beam2", :clear)
  expect curtain.press(2) == :refused(:sensor(sensor_named(lamp)))
  expect curtain.phase == :tripped(:beam_broken(:beam(1)))
}

test "a repeated or older report changes nothing" {
  var curtain = running()
  before = copy curtain
  sensor = sensor_named(each("A1", "B2", "beam1"))
  expect curtain.hear(sensor, Reading { number: each(0, 1), level: :broken }) == :ignored(1)
  expect curtain.phase == before.phase and curtain.readings == before.readings
}

test "a late copy of a refused reset doesn't clear the trip" {
  var curtain = running()
  curtain.set("beam1", :broken)
  expect curtain.press(2) == :refused(:sensor(:beam(1)))

  curtain.set("beam1", :clear)
  expect curtain.press(each(1, 2)) == :ignored(2)
  expect curtain.phase is :tripped(_)
}

fn muted() -> Curtain {
  var curtain = running()
  curtain.set("A1 A2 B1 B2", :broken)
  expect curtain.phase is :muted(_)
  curtain
}

test "of all 24 orders of the lamps, only A1, A2, B1, B2 mutes, and the rest trip" {
  order = [each(Lamp.all), each(Lamp.all), each(Lamp.all), each(Lamp.all)]
  if Set.of(order).size < 4 { return }

  var curtain = running()
  for lamp in order {
    expect curtain.phase is not :muted(_)
    curtain.set(lamp.label, :broken)
  }

  if order == [:a1, :a2, :b1, :b2] {
    expect curtain.phase is :muted(_)
  } else {
    expect curtain.phase is :tripped(:out_of_order(_))
  }
}

test "a pallet passes, and muting lasts until it leaves the last lamp" {
  var curtain = muted()
  curtain.set("beam1 beam2", :broken)
  curtain.set("A1 A2 beam1 beam2 B1", :clear)
  expect curtain.phase is :muted(_)

  curtain.set("B2", :clear)
  expect curtain.phase == :guarding
}

test "a beam break trips the line at every stage before B2" {
  var curtain = running()
  curtain.set(each("A1", "A1 A2", "A1 A2 B1"), :broken)
  curtain.set("beam1", :broken)
  expect curtain.phase == :tripped(:beam_broken(:beam(1)))
}

test "a person who walks past the lamps in the right order trips the line" {
  var curtain = running()
  curtain.set(each("A1", "A1 A2", "A1 A2 B1"), :broken)
  curtain.set("A1", :clear)
  expect curtain.phase == :tripped(:cleared_early(:a1))
}

test "a person who follows a pallet past a lamp trips the line" {
  var curtain = muted()
  curtain.set("A1", :clear)
  curtain.set("A1", :broken)
  expect curtain.phase == :tripped(:out_of_order(:a1))
}

test "a person who is still in the curtain when the pallet has gone trips the line" {
  var curtain = muted()
  curtain.set("beam2", :broken)
  curtain.set("A1 A2 B1 B2", :clear)
  expect curtain.phase == :tripped(:beam_broken(:beam(2)))
}

test "a lamp that says again what it said before is no new break" {
  var curtain = running()
  curtain.set("B2", :clear)
  curtain.set("A1 A1 A2 A1 B1 B2 A2", :broken)
  expect curtain.phase is :muted(_)
}

test "a reset does nothing to a line that isn't tripped" {
  var curtain = muted()
  expect curtain.press(2) == :accepted and curtain.phase is :muted(_)
}

// Time passes, with nothing waiting on the sensors' port.
fn Curtain.wait(edit self, time: Duration) {
  @advance(@now + time, CatchUps { first: @now, last: @now + time })
}

test "each lamp has its own window, up to and including its last microsecond" {
  var curtain = running()
  curtain.set("A1", :broken)
  for (lamp, window) in [(Lamp.a2, 1s), (Lamp.b1, 2s), (Lamp.b2, 3s)] {
    curtain.wait(window)
    expect curtain.time_left() == 1us

    var late = copy curtain
    late.wait(1us)
    late.set(lamp.label, :broken)
    expect late.phase == :tripped(:window_expired(lamp))

    curtain.set(lamp.label, :broken)
  }

  expect curtain.phase is :muted(_)
}

test "muting ends at its maximum time, whatever the sensors say meanwhile" {
  var curtain = muted()
  curtain.wait(10s - 1us)
  curtain.set("B2 beam1", :broken)
  curtain.set("A1", :clear)
  expect curtain.phase is :muted(_) and curtain.time_left() == 1us

  curtain.wait(1us)
  expect curtain.phase == :tripped(:muting_timeout)
}

test "an earlier time is refused, so it can't stretch the muting" {
  sim.allow_panics(1)
  expect tasks.isolated(() => {
    var curtain = muted()
    curtain.wait(9s)
    curtain.wait(-1us)
  }) fails tasks.StopReport { .. }
}

test "a break that's overtaken by its own clearing still trips the line" {
  sensor = sensor_named(each("A1", "beam1"))
  var curtain = running()
  expect curtain.hear(sensor, Reading { number: 3, level: :clear }) == :accepted
  expect curtain.hear(sensor, Reading { number: 2, level: :broken }) == :ignored(3)
  expect curtain.phase == :tripped(:missed_event(sensor))
  expect curtain.press(2) == :accepted and curtain.phase == :guarding
}

test "a sensor may start at any number, and the panel may skip some" {
  var curtain = running()
  first = Reading { number: each(0, Int.max_value()), level: :clear }
  expect curtain.hear(:beam(3), first) == :accepted
  expect curtain.press(9) == :accepted and curtain.phase == :guarding
}

// The proof would also hold if it took every pallet for a bad one.
test "the proof about good pallets covers one at the edge of every limit" {
  (lateness, passage) = each((0s, Passage.passed), (1us, Passage.bad_pallet))
  var steps: List<Step> = [Step { pause: 10s - 1us + lateness, sensor: :beam(1), level: :broken }]
  for label in "B2 A1 beam1 B1 A2".words() {
    steps.push(Step { pause: 0s, sensor: sensor_named(label), level: :clear })
  }

  expect pass_pallet(running(), Pallet { a1: 1h, a2: 1s, b1: 2s, b2: 3s, steps }) == passage
}

test "a hold-up past the limit trips a running line, whatever else ran out" {
  var curtain = running()
  curtain.set(each("", "A1", "A1 A2 B1 B2"), :broken)

  var shorter = copy curtain
  shorter.wait(20s)
  expect shorter.phase != :tripped(:stalled)

  curtain.wait(20s + 1us)
  expect curtain.phase == :tripped(:stalled)
}

test "after a hold-up, resets are refused up to and including the limit's last microsecond" {
  (beams, cause) = each(("", Cause.stalled), ("beam1", Cause.beam_broken(:beam(1))))
  var curtain = running()
  curtain.set(beams, :broken)
  curtain.wait(1m)
  expect curtain.press(2) == :refused(:recovering)

  curtain.set(beams, :clear)
  curtain.wait(20s)
  expect curtain.press(3) == :refused(:recovering) and curtain.phase == :tripped(cause)

  curtain.wait(1us)
  expect curtain.press(3) == :ignored(3)
  expect curtain.press(4) == :accepted and curtain.phase == :guarding
}

test "a reset is refused until all that waited through a hold-up has been handled" {
  var curtain = running()
  curtain.wait(1m)
  hold_up_end = curtain.now
  for _ in 0..3 { curtain.wait(20s) }

  expect curtain.reset(2, hold_up_end - 1us) == :refused(:recovering)
  expect curtain.reset(3, hold_up_end) == :accepted
}

test "the sensors' port may be behind up to and including the limit's last microsecond" {
  var curtain = running()
  curtain.advance(curtain.now + 19s, none)
  expect curtain.time_to_sleep() == 1s + 1us

  curtain.advance(curtain.now + 1s, none)
  expect curtain.phase == :guarding

  // Catching up by the next look is too late.
  next = curtain.now + 1us
  curtain.advance(next, each(none, some(CatchUps { first: next, last: next })))
  expect curtain.phase == :tripped(:stalled)
}

test "being behind holds off resets and signs of life until the limit after catching up" {
  var curtain = running(max_silence: 1h)
  for _ in 0..10 { curtain.advance(curtain.now + 10s, none) }

  expect curtain.press(2) == :refused(:recovering)

  curtain.advance(curtain.now + 5s, CatchUps { first: curtain.now + 1s, last: curtain.now + 4s })
  curtain.wait(16s)
  curtain.set("beam3", :clear)
  expect curtain.press(3) == :refused(:recovering)

  curtain.wait(1us)
  expect curtain.press(4) == :refused(:silent(:beam(3)))
}

test "each gap may last up to and including the limit's last microsecond" {
  var curtain = muted()
  curtain.wait(3s)  // No gap runs before the first break.
  for beam in ["beam1", "beam2", "beam3"] {
    curtain.set(beam, :broken)
    curtain.set(beam, :clear)
    curtain.wait(2s)

    var late = copy curtain
    late.wait(1us)
    expect late.phase is :muted(_)

    late.set("beam2", :broken)
    expect late.phase == :tripped(:followed(:beam(2)))
  }

  expect curtain.phase is :muted(_)
}

test "a lamp, a repeated level or a new beam's first report neither starts nor restarts a gap" {
  labels = each("A1", "beam1", "beam2", "beam3")
  has_broken = each(false, true)
  var curtain = muted()
  if has_broken { curtain.set("beam1", :broken) }
  curtain.set("beam1", :clear)
  curtain.wait(if has_broken { 2s } else { 0s })
  curtain.set(labels, :clear)
  curtain.wait(if has_broken { 1s } else { 3s })
  curtain.set("beam1", :broken)
  expect curtain.phase.name == if has_broken { "tripped" } else { "muted" }
}

test "a cycle doesn't inherit a gap, however the one before ended" {
  var curtain = muted()
  curtain.set("beam1", :broken)
  curtain.set("beam1", :clear)
  curtain.wait(each(3s, 10s))
  curtain.set("A1 A2 B1 B2", :clear)
  expect curtain.press(2) == :accepted

  curtain.set("A1 A2 B1 B2 beam1", :broken)
  expect curtain.phase is :muted(_)
}

test "the proof about good pallets covers the longest gap, and a follower just after it" {
  (lateness, passage) = each((0s, Passage.still_muted), (1us, Passage.followed))
  steps: List<Step> = [
    Step { pause: 0s, sensor: :beam(1), level: :broken },
    Step { pause: 3s, sensor: :beam(1), level: :clear },
    Step { pause: 2s + lateness, sensor: :beam(2), level: :broken },
  ]

  expect pass_pallet(running(), Pallet { a1: 0s, a2: 0s, b1: 0s, b2: 0s, steps }) == passage
}

const all_labels = "A1 A2 B1 B2 beam1 beam2"

// Each of the named sensors sends a heartbeat.
fn Curtain.beat(edit self, labels: Str = all_labels) {
  for label in labels.words() {
    @set(label, @level(sensor_named(label)) else panic("{label} has never reported"))
  }
}

fn Curtain.beat_except(edit self, label: Str) { @beat(all_labels.replace(label, "")) }

test "a sensor may be quiet up to and including the limit's last microsecond, muted or not" {
  quiet = each("A1", "B2", "beam2", "beam3")
  var curtain = running(max_silence: 500ms)
  curtain.set(quiet, :clear)
  curtain.set(each("", "A1", "A1 A2 B1 B2"), :broken)
  before = curtain.phase
  curtain.wait(500ms)
  curtain.beat_except(quiet)
  expect curtain.phase == before and curtain.time_left() == 1us

  curtain.wait(1us)
  expect curtain.phase == :tripped(:silent(sensor_named(quiet)))
}

test "a repeated or older number doesn't put off a trip for silence" {
  var curtain = running(max_silence: 2s)
  curtain.wait(2s)
  curtain.beat_except("beam1")
  expect curtain.hear(:beam(1), Reading { number: each(0, 1), level: each(Level.all) })
    == :ignored(1)

  curtain.wait(1us)
  expect curtain.phase == :tripped(:silent(:beam(1)))
}

test "the trip names the sensor that's silent longest, and on a tie the first in order" {
  (earlier, later, named) = each(
    ("beam2", "A1 A2 B1 B2 beam1", "beam2"),
    ("beam2 beam1 B2 A2", "A1 B1", "A2"),
    ("beam10 beam9", all_labels, "beam9"),
  )
  var curtain = running(max_silence: 2s)
  for labels in [earlier, later] {
    curtain.wait(1us)
    curtain.set(labels, :clear)
  }

  curtain.wait(5s)
  expect curtain.phase == :tripped(:silent(sensor_named(named)))
}

test "the cause is the limit that ran out first, silence loses a tie, and a hold-up beats both" {
  (lamps, max_silence, cause) = each(
    ("A1", 1s - 1us, Cause.silent(:lamp(:a1))),
    ("A1", 1s, Cause.window_expired(:a2)),
    ("A1 A2 B1 B2", 10s - 2us, Cause.silent(:lamp(:a1))),
    ("A1 A2 B1 B2", 10s - 1us, Cause.muting_timeout),
    ("A1 A2 B1 B2", 10s, Cause.muting_timeout),
  )
  var curtain = running(max_silence)
  curtain.set(lamps, :broken)

  var held_up = copy curtain
  held_up.wait(21s)
  expect held_up.phase == :tripped(:stalled)

  curtain.wait(15s)
  expect curtain.phase == :tripped(cause)
}

test "a silent sensor holds off a reset whatever tripped the line, and waking doesn't clear it" {
  var curtain = running(max_silence: 2s)
  curtain.set("beam1", :broken)
  curtain.wait(3s)
  curtain.beat_except("beam2")
  expect curtain.press(2) == :refused(:sensor(:beam(1)))

  curtain.set("beam1", :clear)
  expect curtain.press(3) == :refused(:silent(:beam(2)))

  curtain.beat("beam2")
  expect curtain.phase == :tripped(:beam_broken(:beam(1)))
  expect curtain.press(4) == :accepted and curtain.phase == :guarding
}

test "a sensor that's both broken and silent is called silent, and one that never reported isn't" {
  var curtain = Curtain.new(Settings { ..settings, max_silence: 2s }, Clock.monotonic())
  curtain.set("A1", :broken)
  curtain.wait(3s)
  curtain.set("A2 B1 B2 beam1", :clear)
  expect curtain.needing_attention() == [
    Attention { sensor: :lamp(:a1), problem: :silent },
    Attention { sensor: :beam(2), problem: :unheard },
  ]

  curtain.set("beam2", :clear)
  expect curtain.press(1) == :refused(:silent(:lamp(:a1)))
}

test "a report just after a hold-up is no sign of life, even if it's its sensor's first" {
  beam = each("beam2", "beam3")
  var curtain = running(max_silence: 30s)
  curtain.wait(1m)
  curtain.wait(20s)
  curtain.set(beam, :clear)
  curtain.wait(1us)
  curtain.beat_except(beam)
  expect curtain.press(2) == :refused(:silent(sensor_named(beam)))

  curtain.beat(beam)
  expect curtain.press(3) == :accepted
}

test "a window that's longer than `forever` still runs out" {
  long_waits = Settings { ..settings, a2_window: forever * 2, max_stall: forever * 4 }
  var curtain = Curtain.new(long_waits, Clock.monotonic())
  curtain.set(all_labels, :clear)
  expect curtain.press(1) == :accepted

  curtain.set("A1", :broken)
  curtain.wait(forever * 3)
  expect curtain.phase == :tripped(:window_expired(:a2))
}

test "the proof about good pallets covers one whose sensors report at the last instant" {
  (lateness, passage) = each((0s, Passage.passed), (1us, Passage.sensor_died))

  // Each second, every sensor reports.
  round =
    all_labels.words().map(label => (if label == "A1" { 1s } else { 0s }, sensor_named(label)))
  var heartbeats = List<Heartbeat>(), steps = List<Step>()
  for before in [Lamp.a1, :a2, :b1, :b1, :b2] {
    for (pause, sensor) in round { heartbeats.push(Heartbeat { before, pause, sensor }) }
  }

  for (pause, sensor) in round {
    steps.push(Step { pause, sensor, level: if sensor is :lamp(_) { :broken } else { :clear } })
  }

  for lamp in Lamp.all {
    steps.push(Step { pause: 0s, sensor: :lamp(lamp), level: :clear })
  }

  pallet = Pallet { a1: 1s, a2: 1s, b1: 2s, b2: 1s, steps, heartbeats }
  expect pass_pallet(running(max_silence: 1s - lateness), pallet) == passage
}

// A running line, on which beam3 has reported under the number 1 and been forgotten by number 2.
fn with_forgotten_beam(max_silence: TimeLimit? = 2s) -> Curtain {
  var curtain = running(max_silence)
  curtain.set("beam3", :clear)
  expect curtain.forget(2, :beam(3)) == :forgot(:beam(3))
  curtain
}

test "a forgotten beam doesn't fall silent, and the others still do" {
  var curtain = with_forgotten_beam()
  curtain.set("beam4", :clear)
  curtain.wait(2s)
  curtain.beat("{all_labels} beam4")
  curtain.wait(2s)
  curtain.beat()
  expect curtain.phase == :guarding and curtain.needing_attention().is_empty()

  curtain.wait(1us)
  expect curtain.phase == :tripped(:silent(:beam(4)))
}

test "forgetting a silent beam leaves the trip for a reset to clear" {
  var curtain = running(max_silence: 2s)
  curtain.set("beam3", :clear)
  curtain.wait(3s)
  curtain.beat()
  expect curtain.press(2) == :refused(:silent(:beam(3)))
  expect curtain.forget(3, :beam(3)) == :forgot(:beam(3))
  expect curtain.phase is :tripped(:silent(_)) and curtain.needing_attention().is_empty()
  expect curtain.press(4) == :accepted and curtain.phase == :guarding
}

test "a lamp or a configured beam can't be forgotten, heard or not, and the number is used up" {
  sensor = sensor_named(each("A1", "A2", "B1", "B2", "beam1", "beam2"))
  var curtain = if each(false, true) { running() } else { Curtain(settings, Clock.monotonic()) }
  expect curtain.forget(5, sensor) == :unforgettable
  expect curtain.press(5) == :ignored(5)
}

test "a broken beam can't be forgotten until it clears, even once it's silent" {
  var curtain = running(each(none, some(2s)))
  curtain.set("beam3", :broken)
  curtain.wait(each(0s, 3s))
  curtain.beat()
  expect curtain.forget(2, :beam(3)) == :unforgettable
  expect curtain.press(3) is :refused(:sensor(:beam(3)) | :silent(:beam(3)))

  curtain.set("beam3", :clear)
  expect curtain.forget(4, :beam(3)) == :forgot(:beam(3))
}

test "a `forget` during muting hides neither someone in the curtain nor a follower" {
  var curtain = muted()
  curtain.set("beam3", :broken)

  var lingering = copy curtain
  expect lingering.forget(2, :beam(3)) == :unforgettable
  lingering.set("A1 A2 B1 B2", :clear)
  expect lingering.phase == :tripped(:beam_broken(:beam(3)))

  curtain.set("beam3", :clear)
  expect curtain.forget(2, :beam(3)) == :forgot(:beam(3))
  curtain.wait(3s)
  curtain.set("beam1", :broken)
  expect curtain.phase == :tripped(:followed(:beam(1)))
}

test "a beam that's unheard or already forgotten needs no forgetting, and may start at any number" {
  var curtain = with_forgotten_beam(each(none, some(2s)))
  expect curtain.forget(3, :beam(each(3, 4096))) == :accepted
  expect curtain.hear(:beam(4096), Reading { number: 0, level: :clear }) == :accepted
  expect curtain.forget(4, :beam(4096)) == :forgot(:beam(4096))
}

test "resets and forgets share one sequence" {
  var curtain = running()
  curtain.set("beam3", :clear)
  expect curtain.forget(each(0, 1), sensor_named(each("A1", "beam3"))) == :ignored(1)
  expect curtain.forget(7, :beam(3)) == :forgot(:beam(3))
  expect curtain.press(each(6, 7)) == :ignored(7)
}

test "a repeated or older number doesn't bring a forgotten beam back" {
  var curtain = with_forgotten_beam()
  expect curtain.hear(:beam(3), Reading { number: each(0, 1), level: each(Level.all) })
    == :ignored(1)

  for _ in 0..2 {
    curtain.wait(2s)
    curtain.beat()
  }

  expect curtain.phase == :guarding
}

test "a forgotten beam that reports again can break, skip a number or fall silent" {
  (number, level, cause) = each(
    (2, Level.broken, Cause.beam_broken(:beam(3))),
    (3, Level.clear, Cause.missed_event(:beam(3))),
    (2, Level.clear, Cause.silent(:beam(3))),
  )
  var curtain = with_forgotten_beam()
  expect curtain.hear(:beam(3), Reading { number, level }) == :accepted
  for _ in 0..2 {
    curtain.wait(2s)
    curtain.beat()
  }

  expect curtain.phase == :tripped(cause) and curtain.press(3) == :refused(:silent(:beam(3)))
}

test "a forgotten beam that comes back just after a hold-up is silent, and can be forgotten again" {
  var curtain = with_forgotten_beam(max_silence: 1h)
  curtain.wait(1m)
  curtain.set("beam3", :clear)
  expect curtain.needing_attention() == [Attention { sensor: :beam(3), problem: :silent }]
  expect curtain.forget(3, :beam(3)) == :forgot(:beam(3))
  expect curtain.needing_attention().is_empty() and curtain.press(4) == :refused(:recovering)
}

test "a later entry in a trip is told from exactly a second after the last one that was" {
  (lateness, outcome) = each((0s, Outcome.accepted), (1us, Outcome.entered(:beam(2))))
  var curtain = running()
  curtain.set("B1", :broken)
  for _ in 0..2 {
    curtain.set("beam1", :broken)
    curtain.set("beam1", :clear)
    curtain.wait(400ms)
  }

  curtain.wait(200ms - 1us + lateness)
  expect curtain.hear(:beam(2), Reading { number: 2, level: :broken }) == outcome
}

test "a break that waited through a hold-up is an entry, even at a forgotten beam" {
  beam = sensor_named(each("beam1", "beam3"))
  var curtain = with_forgotten_beam()
  curtain.wait(1m)
  expect curtain.hear(beam, Reading { number: 2, level: :broken }) == :entered(beam)
  expect curtain.phase == :tripped(:stalled)
}
