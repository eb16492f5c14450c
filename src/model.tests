// Compares the rules with a plain model, which is written from SPEC.md, NOTES.md and README.md
// and calls nothing of the code's. It also shows that nothing trips without a reason.
import ./curtain { CatchUps, Curtain, Settings }
import ./sensors { Level, Reading, Sensor }

// A1, A2, B1 and B2 are 0 to 3, the two beams are 4 and 5, and 6 is a beam above `--beams`.
const spare = 6
type Index = Int where 0 <= it <= spare

const all_sensors: [Sensor] = [
  :lamp(:a1),
  :lamp(:a2),
  :lamp(:b1),
  :lamp(:b2),
  :beam(1),
  :beam(2),
  :beam(9),
]

const windows: [Int] = [2, 3, 4]
const max_muting = 6
const max_stall = 8
const max_gap = 1
const long_ago = -100  // beyond any limit on silence

type SpareState = unheard | counted | forgotten

type Model {
  max_silence: Int?,
  last_signs: [Int; 7] = [0; 7],
  now: Int = 0,
  is_tripped: Bool = true,
  is_broken: [Bool; 7] = [false; 7],
  numbers: [Int; 7] = [1, 1, 1, 1, 1, 1, 2],  // The spare's first may be one less, and no lower.
  spare_state: SpareState = :unheard,
  presses: Int = 1,
  refuses_until: Int = -1,
  behind: Int = 0,                // how long the sensors' port has gone without catching up
  break_times: List<Int> = [],    // of the lamps that this pallet has broken
  has_broken_beam: Bool = false,  // in this cycle
  gap: Int = 0,                   // how long every beam has been clear since then
}

fn Model.is_muted(self) -> Bool { not @is_tripped and @break_times.size == 4 }

fn Model.counts(self, index: Index) -> Bool { index != spare or @spare_state is :counted }

fn Model.problem(self, index: Index) -> Str? {
  if not @counts(index) { return none }
  if @max_silence is some(limit) and @now - @last_signs[index] > limit { return "silent" }
  if @is_broken[index] { "broken" } else { none }
}

fn Model.problems(self) -> List<(Sensor, Text)> {
  var found = List<(Sensor, Text)>()
  for index in 0..=spare {
    if @problem(index) is some(problem) { found.push((all_sensors[index], problem)) }
  }

  found
}

// The supervisor doesn't look at the clock meanwhile, so a long wait is a hold-up. Unless it's a
// flood, the sensors' port catches up at once.
fn Model.wait(edit self, seconds: Int, is_flood: Bool = false) {
  @behind = if is_flood { @behind + seconds } else { 0 }
  @now += seconds
  if seconds > max_stall or @behind > max_stall {
    @is_tripped = true
    @refuses_until = @now + max_stall
  }

  if @problems().any(((_, problem)) => problem == "silent") { @is_tripped = true }
  if @has_broken_beam and not @is_broken[4..].has(true) { @gap += seconds }

  waited = @now - (@break_times.last() else return)
  count = @break_times.size
  if (if count == 4 { waited >= max_muting } else { waited > windows[count - 1] }) {
    @is_tripped = true
  }
}

fn Model.report(edit self, index: Index, number: Int, is_broken: Bool) {
  if index != spare or @spare_state is not :unheard {
    if number <= @numbers[index] { return }
    if number != @numbers[index] + 1 { @is_tripped = true }
  }

  if not @counts(index) {
    @spare_state = :counted
    @last_signs[index] = long_ago
  }

  if @now > @refuses_until { @last_signs[index] = @now }

  if index < 4 and is_broken != @is_broken[index] {
    if is_broken and index == @break_times.size {
      @break_times.push(@now)
    } else if is_broken or not @is_muted() {
      @is_tripped = true
    }
  }

  if index >= 4 and is_broken {
    if @gap > max_gap { @is_tripped = true }
    @has_broken_beam = true
    @gap = 0
  }

  @numbers[index] = number
  @is_broken[index] = is_broken
  if not @is_broken[..4].has(true) { @break_times.clear() }
  if @is_broken[4..].has(true) and not @is_muted() { @is_tripped = true }
  if not @is_muted() {
    @has_broken_beam = false
    @gap = 0
  }
}

fn Model.reset(edit self, number: Int) {
  if number <= @presses { return }
  @presses = number
  if @problems().is_empty() and @now > @refuses_until { @is_tripped = false }
}

// Returns the outcome's name.
fn Model.forget(edit self, number: Int, index: Index) -> Text {
  if number <= @presses { return "ignored" }
  @presses = number
  if index != spare or @is_broken[index] { return "unforgettable" }
  if not @counts(index) { return "accepted" }

  @spare_state = :forgotten
  "forgot"
}

// From the last number used: an older one, a repeat, the next one or a skip.
type Offset = Int where -1 <= it <= 2
type Seconds = Int where 0 <= it <= 9
type LampCount = Int where 1 <= it <= 4

type Silence = Int where 1 <= it <= 12

// The last four do several things right, so that random steps get as far as muting.
type Step =
  | report(Index, Offset, Level)
  | reset(Offset)
  | forget(Offset, Index)
  | wait(Seconds)
  | flood(Seconds)
  | unreadable_break
  | move_pallet_in(LampCount)
  | clear_lamps(LampCount)
  | restart_line
  | beat_except(Index?)

type Both { curtain: Curtain, model: Model }

fn Both.new(max_silence: Silence? = none) -> Both {
  settings = Settings {
    beams: 2,
    a2_window: 2s,
    b1_window: 3s,
    b2_window: 4s,
    max_muting: 6s,
    max_stall: 8s,
    max_gap: 1s,
    max_silence: max_silence.map(seconds => 1s * seconds),
  }

  var curtain = Curtain.new(settings, Clock.monotonic())
  for sensor in all_sensors[..spare] {
    _ = curtain.report(sensor, Reading { number: 1, level: :clear }, curtain.now)
  }

  _ = curtain.reset(1, curtain.now)
  Both { curtain, model: Model { max_silence, is_tripped: false } }
}

fn Both.run(edit self, step: Step) {
  match step {
    :report(index, offset, level) => {
      number = @model.numbers[index] + offset
      _ = @curtain.report(all_sensors[index], Reading { number, level }, @curtain.now)
      @model.report(index, number, level is :broken)
    }
    :reset(offset) => {
      number = @model.presses + offset
      _ = @curtain.reset(number, @curtain.now)
      @model.reset(number)
    }
    :forget(offset, index) => {
      number = @model.presses + offset
      expect @curtain.forget(number, all_sensors[index]).name == @model.forget(number, index)
    }
    :wait(seconds) => {
      now = @curtain.now + 1s * seconds
      @curtain.advance(now, CatchUps { first: @curtain.now, last: now })
      @model.wait(seconds)
    }
    :flood(seconds) => {
      @curtain.advance(@curtain.now + 1s * seconds, none)
      @model.wait(seconds, is_flood: true)
    }
    :unreadable_break => {
      @curtain.hear_unreadable_break()
      @model.is_tripped = true
    }
    :move_pallet_in(count) => for index in 0..count { @run(:report(index, 1, :broken)) }
    :clear_lamps(count) => for index in 0..count { @run(:report(index, 1, :clear)) }
    :restart_line => {
      for index in 0..=spare {
        if @model.counts(index) { @run(:report(index, 1, :clear)) }
      }

      @run(:reset(1))
    }
    :beat_except(quiet) => for index in 0..=spare {
      if index != quiet and @model.counts(index) {
        @run(:report(index, 1, if @model.is_broken[index] { :broken } else { :clear }))
      }
    }
  }

  expect (@curtain.phase is :tripped(_)) == @model.is_tripped
  expect (@curtain.phase is :muted(_)) == @model.is_muted()
}

// This is left out of `run`, since it looks at every beam that there could be.
fn Both.compare_problems(self) {
  listed = @curtain.needing_attention().map(item => (item.sensor, "{item.problem.name}"))
  expect listed == @model.problems()
}

test "the rules agree with the model" (steps: List<Step>) {
  var both = Both.new()
  for step in steps { both.run(step) }

  both.compare_problems()
}

test "they agree with a limit on silence" (max_silence: Silence, steps: List<Step>) {
  var both = Both.new(max_silence)
  for step in steps { both.run(step) }

  both.compare_problems()
}

test "they agree on three rounds of heartbeats at every stage, around each limit" {
  var both = Both.new(each(2, 9))
  both.run(:move_pallet_in(each(1..=4)))
  for _ in 0..3 {
    both.run(:wait(each(2, 3, 9)))
    both.run(:beat_except(each(none, some(5))))
    both.run(:reset(1))
  }

  both.run(:restart_line)
}

test "they agree on every four spells of flood or quiet, with a reset after each" {
  var both = Both.new()
  for _ in 0..4 {
    seconds = each(1, 4, 8)
    both.run(each(Step.flood(seconds), Step.wait(seconds)))
    both.run(:reset(1))
  }
}

test "they agree on every pace of a pallet" {
  var both = Both.new()
  for count in 1..=4 {
    both.run(:move_pallet_in(count))
    both.run(:wait(each(0..8)))
  }

  both.run(:clear_lamps(4))
}

test "they agree on every five changes of level, from idle and from muted" {
  var both = Both.new()
  if each(false, true) { both.run(:move_pallet_in(4)) }
  for _ in 0..5 {
    index = each(0..5)
    both.run(:report(index, 1, if both.model.is_broken[index] { :clear } else { :broken }))
  }

  both.run(:reset(1))
}

test "they agree on every four reports of the beams in a cycle, around the longest gap" {
  var both = Both.new()
  both.run(:move_pallet_in(4))
  for index in 0..4 {
    if index > 0 { both.run(:wait(each(0..3))) }
    both.run(:report(each(4, 5), 1, each(Level.all)))
  }
}

test "they agree on every four steps of a spare beam's life, from idle and from muted" {
  var both = Both.new(max_silence: 2)
  if each(false, true) { both.run(:move_pallet_in(4)) }
  for _ in 0..4 {
    both.run(
      each(
        Step.report(spare, 0, :clear),
        Step.report(spare, 1, :clear),
        Step.report(spare, 1, :broken),
        Step.report(spare, 2, :clear),
        Step.forget(1, spare),
        Step.wait(9),
      )
    )
    both.run(:wait(1))
    both.run(:beat_except(spare))
    both.run(:reset(1))
  }

  both.compare_problems()
}
