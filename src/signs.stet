// Each sensor's latest sign of life. The oldest is needed for every request, and a large curtain
// sends thousands a second, so they're also kept in order of age.
import sorted { SortedMap }
import ./sensors { Position, Sensor }

pub data Sign { sensor: Sensor, at: MonotonicTime }

pub type Signs {
  pub readonly latest: Map<Sensor, MonotonicTime> = Map(),
  by_age: SortedMap<(MonotonicTime, Position), ()> = SortedMap.new(),
}
  claim @by_age.is_valid()
  claim every sensor, at in @latest { @by_age.has((at, sensor.position())) }
  claim every entry in @by_age.entries() { @latest.get(Sensor.at(entry.key.1)) == entry.key.0 }

pub fn Signs.new() -> Signs {
  claim result.latest.is_empty()

  Signs {}
}

pub fn Signs.note(edit self, sensor: Sensor, at: MonotonicTime) {
  claim @latest.get(sensor) == at
  claim every other: Sensor {
    other == sensor or @latest.get(other) == (old @latest).get(other)
  }

  if @latest.put(sensor, at) is some(earlier) { _ = @by_age.remove((earlier, sensor.position())) }
  _ = @by_age.put((at, sensor.position()), ())
}

// On a tie, it's that of the first sensor in their order.
pub fn Signs.oldest(self) -> Sign? {
  claim (result is none) == @latest.is_empty()
  claim if result is some(oldest) {
    @latest.get(oldest.sensor) == oldest.at
      and (every sensor, at in @latest {
        oldest.at < at or (oldest.at == at and oldest.sensor.position() <= sensor.position())
      })
  }

  (at, position) = (try @by_age.first()).key
  Sign { sensor: Sensor.at(position), at }
}
