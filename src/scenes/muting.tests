// Muting cycles: the windows, the maximum, and how each cycle is logged.
import server/scenarios { checkpoint, move_clock, wait }
import ./helpers/devices { Device, FakeSensor, Plant, lamps, sensor_port }
import ./helpers/harness { hold_up, readme_flags, with_beating_line, with_running_line }
import ./helpers/log { first_gap, logged }

with scenarios

test "a pallet passes without stopping the line" {
  with_running_line((sensors, _) => {
    sensors.mute(2)
    sensors.expect_replies("beam1 2 broken", "ok muted")
    sensors.report_each("A1 A2 beam1 B1", 3, "clear", "ok muted")
    sensors.expect_replies("B2 3 clear", "ok guarding")
  })
}

test "each window has its own setting" {
  (labels, window) = each(("A1", 1s), ("A1 A2", 2s), ("A1 A2 B1", 3s))
  with_running_line((sensors, _) => {
    sensors.report_each(labels, 2, "broken", "ok guarding")
    wait(window)
    sensors.expect_replies("status 1", "ok guarding")
    wait(1ms)
    sensors.expect_replies("status 2", "ok tripped window_expired")
  })
}

test "a pallet that gets no further than A2 trips the line, whether it clears A1 or stays" {
  with_beating_line("beam9", (edit plant, sensors, panel) => {
    var since = checkpoint()
    plant.set("A1 A2", "broken")
    plant.expect_reply("A1", "clear", "ok tripped cleared_early")
    expect logged(since) == ["tripped cause:cleared_early sensor:A1"]
    plant.expect_reply("A2", "clear", "ok tripped cleared_early")
    panel.expect_replies("reset 24", "ok guarding")

    since = checkpoint()
    plant.set("A1 A2", "broken")
    plant.run(2.3s)
    sensors.expect_replies("status 9", "ok tripped window_expired")
    expect logged(since) == ["tripped cause:window_expired sensor:B1"]
    plant.set("A1 A2", "clear")
    sensors.await_earlier_reports()
    panel.expect_replies("reset 25", "ok guarding")
  })
}

test "a stuck pallet trips the line at the maximum time, even if the date is set back" {
  with_running_line((sensors, _) => {
    sensors.mute(2)
    move_clock(-1h)
    wait(10s - 1ms)
    sensors.expect_replies("status 1", "ok muted")
    wait(1ms)
    sensors.expect_replies("status 2", "ok tripped muting_timeout")
  })
}

test "muting ends at its maximum time even if no datagram arrives" {
  with_running_line((sensors, _) => {
    since = checkpoint()
    sensors.mute(2)
    wait(1m)
    expect first_gap(since) == 10s
    expect logged(since) == [
      "muting started",
      "muting ended result:tripped duration_ms:10000",
      "tripped cause:muting_timeout",
    ]
  })
}

test "the log has each muting cycle, with how long it lasted" {
  with_running_line((sensors, _) => {
    since = checkpoint()
    for lamp in lamps {
      wait(100ms)
      _ = sensors.ask("{lamp} 2 broken")
    }

    for lamp in lamps {
      wait(1s)
      _ = sensors.ask("{lamp} 3 clear")
    }

    expect first_gap(since) == 4s
    expect logged(since) == ["muting started", "muting ended result:passed duration_ms:4000"]
  })
}

test "a muting cycle that ends in a trip isn't logged as passed" {
  (reports, expected) = each(
    ("beam2 2 broken, A1 3 clear, A2 3 clear, B1 3 clear, B2 3 clear", "beam_broken sensor:beam2"),
    ("A1 3 clear, A1 4 broken", "out_of_order sensor:A1"),
    ("B2 4 broken", "missed_event sensor:B2"),
  )
  with_running_line((sensors, _) => {
    since = checkpoint()
    sensors.mute(2)
    wait(100ms)
    sensors.send_each(reports)
    expect logged(since) == [
      "muting started",
      "muting ended result:tripped duration_ms:100",
      "tripped cause:{expected}",
    ]
  })
}

test "a pallet that backs out and leaves a beam broken trips the line, and that's no entry" {
  with_beating_line("beam9", (edit plant, _, panel) => {
    since = checkpoint()
    plant.set("A1 A2 B1 B2 beam2", "broken")
    plant.set("B2 B1 A2", "clear")
    plant.expect_reply("A1", "clear", "ok tripped beam_broken")
    plant.expect_reply("beam2", "clear", "ok tripped beam_broken")
    expect logged(since) == [
      "muting started",
      "muting ended result:tripped duration_ms:0",
      "tripped cause:beam_broken sensor:beam2",
    ]
    panel.expect_replies("reset 26", "ok guarding")
  })
}

test "a pallet that backs out isn't logged as passed" {
  with_running_line((sensors, _) => {
    since = checkpoint()
    sensors.mute(2)
    sensors.report_each("B2 B1 A2", 3, "clear", "ok muted")
    sensors.expect_replies("A1 3 clear", "ok guarding")
    expect logged(since) == ["muting started", "muting ended result:backed_out duration_ms:0"]
  })
}

test "a pallet backs out and the next one passes, while the sensors keep beating" {
  with_beating_line("beam9", (edit plant, sensors, _) => {
    for (order, result) in [("B2 B1 A2 A1", "backed_out"), ("A1 A2 B2 B1", "passed")] {
      since = checkpoint()
      plant.set("A1 A2 B1 B2", "broken")
      plant.set(order, "clear")
      sensors.expect_replies("status 1", "ok guarding")
      expect logged(since) == ["muting started", "muting ended result:{result} duration_ms:0"]
    }
  })
}

test "in all 24 orders of clearing, the last lamp says which way the pallet left" {
  var left = copy lamps[..], order = List<Text>()
  while not left.is_empty() { order.push(left.remove(each(0..left.size))) }

  result = if order[3].starts_with("A") { "backed_out" } else { "passed" }
  with_running_line((sensors, _) => {
    var plant = Plant { device: Device(sensor_port) }
    for lamp in lamps { plant.sensors[lamp] = FakeSensor { number: 1 } }

    // The cycle before has no bearing, and nor do the heartbeats of lamps that have cleared.
    since = checkpoint()
    plant.set("A1 A2 B1 B2", "broken")
    plant.set("B2 B1 A2 A1", "clear")
    plant.set("A1 A2 B1 B2", "broken")
    for count in 1..=4 { plant.set(order[..count].join(" "), "clear") }

    sensors.expect_replies("status 1", "ok guarding")
    expect logged(since)[2..] == ["muting started", "muting ended result:{result} duration_ms:0"]
  })
}

test "a cycle whose end is noticed late is logged with the maximum as its length" {
  (before, pause, cause) = each((0s, 2s, "stalled"), (990ms, 11ms, "muting_timeout"))
  with_running_line(readme_flags.replace("--max-muting 10s", "--max-muting 1s"), (sensors, _) => {
    since = checkpoint()
    sensors.mute(2)
    wait(before)
    hold_up(pause, () => {})
    wait(10ms)
    expect logged(since)
      == ["muting started", "muting ended result:tripped duration_ms:1000", "tripped cause:{cause}"]
  })
}
