// With so few, steps often name the same sensor, or tie.
type Index = Int where 0 <= it <= 3
const in_order: [Sensor] = [:lamp(:a1), :lamp(:b2), :beam(2), :beam(10)]

type Step = note(Index, is_later: Bool) | remove(Index)

test "the oldest sign is the one that a plain search finds" (steps: List<Step>) {
  var signs = Signs(), now = Clock.monotonic(), times = List<MonotonicTime?>()
  times.grow_by(4, none)
  expect signs.oldest() is none
  for step in steps {
    match step {
      :note(index, is_later) => {
        if is_later { now += 1us }
        signs.note(in_order[index], now)
        times[index] = now
      }
      :remove(index) => {
        signs.remove(in_order[index])
        times[index] = none
      }
    }

    at = times.filter_map(time => time).min() else {
      expect signs.oldest() is none
      continue
    }

    first = times.find(at) else panic("no sensor has that time")
    expect signs.oldest() == Sign { sensor: in_order[first], at }
  }
}
