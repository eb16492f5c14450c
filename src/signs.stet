// Each sensor's latest sign of life. The oldest is needed for every request, and a large curtain
// sends thousands a second, so they're also kept in order of age.
import ./sensors { Position, Sensor }

pub data Sign { sensor: Sensor, at: MonotonicTime }

pub type Signs {
  pub readonly latest: Map<Sensor, MonotonicTime> = Map(),

  // It's a list since a SortedMap's `put` can't be proved never to panic.
  by_age: List<(MonotonicTime, Position)> = [],
}
  claim every i in 0..@by_age.size {
    every j in i + 1..@by_age.size { @by_age[i] < @by_age[j] }
  }
  claim every sensor, at in @latest { @by_age.has((at, sensor.position())) }
  claim every entry in @by_age { @latest.get(Sensor.at(entry.1)) == entry.0 }

pub fn Signs.new() -> Signs {
  claim result.latest.is_empty()

  Signs {}
}

pub fn Signs.note(edit self, sensor: Sensor, at: MonotonicTime) {
  claim never panics
  claim @latest.get(sensor) == at
  claim every other: Sensor {
    other == sensor or @latest.get(other) == (old @latest).get(other)
  }

  position = sensor.position()
  if @latest.put(sensor, at) is some(earlier) {
    @by_age.remove(@by_age.partition_point(entry => entry < (earlier, position)))
  }

  @by_age.insert(@by_age.partition_point(entry => entry < (at, position)), (at, position))
}

pub fn Signs.remove(edit self, sensor: Sensor) {
  claim never panics
  claim not @latest.has(sensor)
  claim every other: Sensor {
    other == sensor or @latest.get(other) == (old @latest).get(other)
  }

  at = @latest.swap_remove(sensor) else return
  @by_age.remove(@by_age.partition_point(entry => entry < (at, sensor.position())))
}

// On a tie, it's that of the first sensor in their order.
pub fn Signs.oldest(self) -> Sign? {
  claim (result is none) == @latest.is_empty()
  claim if result is some(oldest) {
    @latest.get(oldest.sensor) == oldest.at
      and (every sensor, at in @latest {
        oldest.at < at or (oldest.at == at and oldest.sensor.position() <= sensor.position())
      })
  }

  (at, position) = try @by_age.first()
  Sign { sensor: Sensor.at(position), at }
}
