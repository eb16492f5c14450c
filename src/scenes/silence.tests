// Heartbeats, and sensors that fall silent.
import server/scenarios { checkpoint, wait }
import ./helpers/harness {
  flags, hold_up, readme_flags, restart_with, slow_flags, start_line, with_beating_line,
  with_running_line, with_server,
}
import ./helpers/log { first_gap, logged }
import ./helpers/sockets { slow_poll }

with scenarios

test "without --max-silence no sensor needs attention, however long they all say nothing" {
  with_running_line((sensors, panel) => {
    hold_up(1s, () => {})
    wait(500ms)
    sensors.expect_replies("sensors 1", "ok tripped stalled")
    panel.expect_replies("reset 2", "ok guarding")
    wait(1m)
    sensors.expect_replies("sensors 1", "ok guarding")
    panel.expect_replies("sensors 1", "ok guarding")
  })
}

test "a sensor that has never reported is unheard, and not silent" {
  with_server("{readme_flags} --max-silence 1s", (sensors, _) => {
    wait(each(0s, 2s))
    sensors.expect_replies(
      "sensors 1",
      "ok tripped startup A1:unheard A2:unheard B1:unheard B2:unheard beam1:unheard beam2:unheard",
    )
  })
}

test "the log has --max-silence, the trip for silence though nothing arrives, and the refusal" {
  with_server((sensors, panel) => {
    since = checkpoint()
    restart_with("{flags} --max-silence 5s")
    start_line(sensors, panel)
    wait(1m)
    panel.expect_replies("reset 2", "refused tripped silent")
    expect logged(since) == [
      "started a2_window:1s b1_window:2s b2_window:3s max_muting:10s max_stall:200ms max_gap:300ms max_silence:5s beams:2",
      "tripped cause:startup",
      "reset",
      "tripped cause:silent sensor:A1",
      "reset refused sensor:A1 reason:silent",
    ]
  })
}

test "heartbeats keep the line running, and let a slow pallet pass" {
  with_beating_line((edit plant, sensors, _) => {
    since = checkpoint()
    plant.run(3s)
    sensors.expect_replies("status 1", "ok guarding")
    expect logged(since).is_empty()

    for label in ["A1", "A2", "B1", "B2", "beam1"] {
      plant.run(300ms)
      plant.set(label, "broken")
    }

    plant.run(2s)
    sensors.expect_replies(
      "sensors 2",
      "ok muted A1:broken A2:broken B1:broken B2:broken beam1:broken",
    )
    plant.set("beam1 A1 A2 B1 B2", "clear")
    plant.run(100ms)
    expect logged(since) == ["muting started", "muting ended result:passed duration_ms:2300"]
  })
}

test "a dead beam trips the line, and holds off a reset until it reports" {
  with_beating_line((edit plant, sensors, panel) => {
    var since = checkpoint()
    plant.set("beam2", "clear", :dead)
    plant.run(700ms)
    sensors.expect_replies("status 1", "ok guarding")
    plant.run(600ms)
    expect logged(since) == ["tripped cause:silent sensor:beam2"]

    since = checkpoint()
    panel.expect_replies("reset 2", "refused tripped silent")
    expect logged(since) == ["reset refused sensor:beam2 reason:silent"]
    sensors.expect_replies("sensors 1", "ok tripped silent beam2:silent")
    plant.set("beam2", "clear")
    sensors.expect_replies("sensors 2", "ok tripped silent")
    panel.expect_replies("reset 3", "ok guarding")
  })
}

test "a beam that's stuck on a number falls silent" {
  with_beating_line((edit plant, sensors, panel) => {
    plant.set("beam1", "clear", :stuck)
    plant.run(1.3s)
    sensors.expect_replies("sensors 1", "ok tripped silent beam1:silent")
    plant.set("beam1", "broken")
    sensors.expect_replies("sensors 2", "ok tripped silent beam1:broken")
    plant.set("beam1", "clear")
    plant.run(200ms)
    panel.expect_replies("reset 2", "ok guarding")
  })
}

test "lamps that die during muting end it, and the trip names the first to die" {
  with_beating_line((edit plant, sensors, panel) => {
    since = checkpoint()
    plant.set("A1 A2", "broken")
    plant.set("B1", "broken", :dead)
    plant.set("B2", "broken")
    plant.run(400ms)
    plant.set("A1", "broken", :dead)
    plant.run(1.6s)
    expect logged(since) == [
      "muting started",
      "muting ended result:tripped duration_ms:{first_gap(since).ms()}",
      "tripped cause:silent sensor:B1",
    ]
    sensors.expect_replies("sensors 1", "ok tripped silent A1:silent A2:broken B1:silent B2:broken")
    plant.set("A1 A2 B1 B2", "clear")
    plant.run(200ms)
    panel.expect_replies("reset 2", "ok guarding")
  })
}

test "a beam that dies in a hold-up is silent after it, and the others aren't" {
  with_beating_line((edit plant, sensors, panel) => {
    since = checkpoint()
    hold_up(2s, () => {
      plant.set("beam2", "clear", :dead)
      plant.run(1.9s)
    })

    plant.run(700ms)
    expect logged(since) == ["tripped cause:stalled"]
    sensors.expect_replies("sensors 1", "ok tripped stalled beam2:silent")
    panel.expect_replies("reset 2", "refused tripped stalled")
    plant.set("beam2", "clear")
    plant.run(100ms)
    panel.expect_replies("reset 3", "ok guarding")
  })
}

test "a heartbeat that waited is no sign of life, however long the queue before it takes" {
  polls = each(0, 40)
  with_running_line("{slow_flags} --max-silence 5s", :slow, (sensors, panel) => {
    hold_up(6s, () => {
      for _ in 0..polls { sensors.post(slow_poll) }

      sensors.post("beam2 2 clear")
    })

    expect sensors.reply() == "beam2 2 ok tripped stalled"
    wait(50ms)
    sensors.expect_replies("A1 2 clear, A2 2 clear, B1 2 clear, B2 2 clear", "ok tripped stalled")
    sensors.expect_replies("beam1 2 clear", "ok tripped stalled")

    // A copy that it resent meanwhile is no better.
    sensors.expect_replies("beam2 2 clear", "ignored tripped stalled")
    panel.expect_replies("sensors 1", "ok tripped stalled beam2:silent")
    panel.expect_replies("reset 2", "refused tripped stalled")
    sensors.expect_replies("beam2 3 clear", "ok tripped stalled")
    panel.expect_replies("reset 3", "ok guarding")
  })
}
