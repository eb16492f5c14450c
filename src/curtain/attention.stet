// The sensors that need attention, which `sensors` lists.
part of curtain

// Why a sensor would hold off a reset.
pub type Problem = unheard | silent | broken
pub data Attention { sensor: Sensor, problem: Problem }

// The sensors that would hold off a reset now, whether or not the line is tripped.
pub fn Curtain.needing_attention(self) -> List<Attention> {
  claim every item in result { @problem(item.sensor) == item.problem }
  claim every sensor: Sensor {
    if @problem(sensor) is some(problem) { result.has(Attention { sensor, problem }) }
  }

  claim every i in 1..result.size {
    result[i - 1].sensor.position() < result[i].sensor.position()
  }

  // Staff who mend all that's listed aren't then refused for a sensor.
  claim result.is_empty() == (@is_all_clear() and not @has_silent_sensor(@now))

  var found = List<Attention>()
  for position in 0..max_sensors {
    invariant every item in found {
      item.sensor.position() < position and @problem(item.sensor) == item.problem
    }

    invariant every other: Sensor {
      if other.position() < position and @problem(other) is some(problem) {
        found.has(Attention { sensor: other, problem })
      }
    }

    sensor = Sensor.at(position)
    if @problem(sensor) is some(problem) { found.push(Attention { sensor, problem }) }
  }

  found
}

fn Curtain.problem(self, sensor: Sensor) -> Problem? {
  claim match result {
    some(:unheard) =>
      not @readings.has(sensor) and not (sensor is :beam(number) and number > @settings.beams)
    some(:silent) => @is_silent_at(sensor, @now)
    some(:broken) => @is_broken(sensor) and not @is_silent_at(sensor, @now)
    none => (@readings.has(sensor) or (sensor is :beam(number) and number > @settings.beams))
      and not @is_broken(sensor)
      and not @is_silent_at(sensor, @now)
  }

  level = @level(sensor) else return if @settings.requires(sensor) { :unheard } else { none }
  if @is_silent(sensor) { :silent } else if level is :broken { :broken } else { none }
}
