// People who enter the curtain during a trip.
import server/scenarios { checkpoint, wait }
import ./helpers/devices { Device, Plant, sensor_port }
import ./helpers/harness { with_beating_line, with_running_line, with_server }
import ./helpers/log { logged }

with scenarios

test "someone who enters the curtain during a trip is logged" {
  with_running_line((sensors, _) => {
    since = checkpoint()
    reports = "B1 2 broken, B1 3 clear, beam1 2 broken, beam1 3 clear"
    sensors.expect_replies(reports, "ok tripped out_of_order")
    expect logged(since) == ["tripped cause:out_of_order sensor:B1", "curtain entered sensor:beam1"]
    expect since.was_logged(`"level":"warn","msg":"curtain entered"`)
  })
}

test "a later entry in a trip is logged only after a second, and changes no cause or reset" {
  with_beating_line("beam9", (edit plant, sensors, panel) => {
    since = checkpoint()
    for labels in ["B1", "beam1 beam2", "beam1"] { plant.break_and_clear(labels) }

    plant.run(1.5s)
    plant.break_and_clear("beam2")
    sensors.expect_replies("status 1", "ok tripped out_of_order")
    expect logged(since) == [
      "tripped cause:out_of_order sensor:B1",
      "curtain entered sensor:beam1",
      "curtain entered sensor:beam2",
    ]
    panel.expect_replies("reset 2", "ok guarding")
  })
}

test "the breaks that trip the line are no entry, but the next is, however soon after another trip's" {
  with_beating_line("beam9", (edit plant, sensors, panel) => {
    for label in ["B1", "beam2"] { plant.break_and_clear(label) }

    sensors.await_earlier_reports()
    panel.expect_replies("reset 2", "ok guarding")

    var since = checkpoint()
    plant.break_and_clear("beam1 beam2")
    sensors.await_earlier_reports()
    expect logged(since) == ["tripped cause:beam_broken sensor:beam1"]

    // Its heartbeats aren't entries.
    since = checkpoint()
    plant.set("beam2", "broken")
    plant.run(1.5s)
    plant.set("beam2", "clear")
    sensors.await_earlier_reports()
    expect logged(since) == ["curtain entered sensor:beam2"]
    panel.expect_replies("reset 3", "ok guarding")
  })
}

test "an unreadable break or a skipped number during a trip is neither an entry nor a new trip" {
  with_beating_line("beam9", (edit plant, sensors, panel) => {
    since = checkpoint()
    plant.skip_number("beam1")
    plant.expect_reply("beam1", "broken", "ok tripped missed_event")
    plant.set("beam1", "clear")
    plant.expect_no_reply(sensors, "beam0 3 broken")
    plant.skip_number("beam2")
    plant.set("beam2", "clear")
    sensors.expect_replies("status 10", "ok tripped missed_event")
    expect logged(since) == [
      "tripped cause:missed_event sensor:beam1",
      "datagram ignored reason:unreadable text:beam0 3 broken",
    ]
    panel.expect_replies("reset 27", "ok guarding")
  })
}

table Watched | label: Str {
  beam1       | "beam1"
  beam2       | "beam2"
  spare       | "beam3"
  lamp        | "B1"
}

type HalfSeconds = Int where 1 <= it <= 3

// Any break trips a running line. A repeat has the last number, but says `broken`.
type Visit = toggle(Watched) | heartbeat(Watched) | repeat(Watched) | pause(HalfSeconds) | restart
type Visits = List<Visit> where it.size <= 30

test "each trip's log has its first entry into a clear curtain, and then one a second at most" (
  visits: Visits,
) {
  with_server((sensors, panel) => {
    var plant = Plant { device: Device(sensor_port) }
    plant.set("A1 A2 B2", "clear")  // The others are unheard, so the line is still tripped.

    var is_tripped = true, last_line: MonotonicTime? = none
    for index, visit in visits {
      since = checkpoint()
      var expected = List<Text>()
      match visit {
        :toggle(watched) => {
          label = watched.label
          breaks = plant.sensors.get(label)?.level != "broken"
          was_clear =
            not plant.sensors.any((name, sensor) => name != "B1" and sensor.level == "broken")
          is_due = not (last_line is some(at) and Clock.monotonic() - at < 1s)
          if is_tripped and breaks and watched is not :lamp and was_clear and is_due {
            expected.push("curtain entered sensor:{label}")
            last_line = Clock.monotonic()
          }

          plant.set(label, if breaks { "broken" } else { "clear" })
          if breaks { is_tripped = true }
        }
        :heartbeat(watched) => if plant.sensors.get(watched.label) is some(sensor) {
          plant.set(watched.label, sensor.level)
        }
        :repeat(watched) => if plant.sensors.get(watched.label) is some(sensor) {
          sensors.expect_ignored("{watched.label} {sensor.number} broken")
        }
        :pause(halves) => wait(500ms * halves)
        :restart => {
          plant.set("B1 beam1 beam2 beam3", "clear")
          sensors.await_earlier_reports()
          panel.expect_replies("reset {index}", "ok guarding")
          is_tripped = false
          last_line = none
        }
      }

      sensors.await_earlier_reports()
      expect logged(since).filter(line => line.starts_with("curtain entered")) == expected
    }
  })
}
