// Stray beams above `--beams`, and the panel's `forget`.
import server/scenarios { checkpoint }
import ./helpers/devices { Device, FakeSensor, Plant }
import ./helpers/harness { with_beating_line, with_running_line }
import ./helpers/log { logged }

with scenarios

// beam9 reports once, under that number, and falls silent.
fn stray(edit plant: Plant, sensors: Device, number: Int) {
  sensors.expect_replies("beam9 {number} clear", "ok guarding")
  plant.run(1.3s)
  sensors.expect_replies("sensors 1", "ok tripped silent beam9:silent")
}

// The line runs again, with beam9 forgotten at the number 1. The panel has used 2 and 3.
fn stray_and_forget(edit plant: Plant, sensors: Device, panel: Device) {
  stray(edit plant, sensors, 1)
  panel.expect_replies("forget 2 beam9", "ok tripped silent")
  panel.expect_replies("reset 3", "ok guarding")
}

test "a stray report stops the line until the panel forgets its beam and resets" {
  with_beating_line((edit plant, sensors, panel) => {
    stray(edit plant, sensors, 1)
    panel.expect_replies("reset 2", "refused tripped silent")

    plant.expect_no_reply(sensors, "forget 3 beam9")
    since = checkpoint()
    panel.expect_replies("forget 3 beam9", "ok tripped silent")
    expect logged(since) == ["beam forgotten sensor:beam9"]
    expect since.was_logged(`"level":"warn","msg":"beam forgotten"`)
    sensors.expect_replies("sensors 2", "ok tripped silent")

    panel.expect_replies("reset 3", "ignored tripped silent")
    panel.expect_replies("reset 4", "ok guarding")
    plant.run(2s)
    sensors.expect_replies("status 1", "ok guarding")
  })
}

test "a `forget` of a sensor that can't be forgotten, or needn't be, isn't logged" {
  with_beating_line((edit plant, sensors, panel) => {
    stray_and_forget(edit plant, sensors, panel)
    since = checkpoint()
    panel.expect_replies("forget 4 beam2, forget 5 A1", "refused guarding")
    panel.expect_replies("forget 6 beam7, forget 7 beam9", "ok guarding")
    expect logged(since).is_empty()
  })
}

test "a `forget` that names no sensor gets no reply, and doesn't use up its number" {
  with_running_line((_, panel) => {
    expect panel.ask(each("forget 2", "forget 2 beam4097")) == ""
    panel.expect_replies("forget 2 beam9", "ok guarding")
  })
}

test "a forgotten beam that comes back falls silent, and a late copy of its `forget` does nothing" {
  with_beating_line((edit plant, sensors, panel) => {
    stray_and_forget(edit plant, sensors, panel)
    stray(edit plant, sensors, 2)
    expect panel.ask("forget 2 beam9") == "forget 3 ignored tripped silent"
    sensors.expect_replies("sensors 2", "ok tripped silent beam9:silent")
    panel.expect_replies("forget 4 beam9", "ok tripped silent")
    panel.expect_replies("reset 5", "ok guarding")
  })
}

test "a forgotten beam that comes back with a break trips the line, and then counts like any other" {
  with_beating_line((edit plant, sensors, panel) => {
    stray_and_forget(edit plant, sensors, panel)
    since = checkpoint()
    sensors.expect_replies("beam9 2 broken", "ok tripped beam_broken")
    expect logged(since) == ["tripped cause:beam_broken sensor:beam9"]

    plant.sensors["beam9"] = FakeSensor { number: 2 }
    plant.run(1.3s)
    panel.expect_replies("reset 4", "ok guarding")
  })
}

test "a beam can be forgotten only once it's clear, and keeps its number" {
  with_beating_line("beam9", (edit _plant, sensors, panel) => {
    since = checkpoint()
    sensors.expect_replies("beam12 5 broken", "ok tripped beam_broken")
    panel.expect_replies("forget 29 beam12", "refused tripped beam_broken")
    sensors.expect_replies("beam12 6 clear", "ok tripped beam_broken")
    panel.expect_replies("forget 30 beam12", "ok tripped beam_broken")
    panel.expect_replies("reset 31", "ok guarding")

    sensors.expect_replies("beam12 6 broken", "ignored guarding")
    sensors.expect_replies("beam12 8 clear", "ok tripped missed_event")
    panel.expect_replies("forget 32 beam12", "ok tripped missed_event")
    panel.expect_replies("reset 33", "ok guarding")
    expect logged(since) == [
      "tripped cause:beam_broken sensor:beam12",
      "beam forgotten sensor:beam12",
      "reset",
      "tripped cause:missed_event sensor:beam12",
      "beam forgotten sensor:beam12",
      "reset",
    ]
  })
}

test "each forgotten beam is logged, however close together, even without --max-silence" {
  with_running_line((sensors, panel) => {
    sensors.expect_replies("beam3 1 clear, beam4096 1 clear", "ok guarding")
    since = checkpoint()
    panel.expect_replies("forget 2 beam3, forget 3 beam4096", "ok guarding")
    panel.expect_replies("forget 3 beam4096", "ignored guarding")
    expect logged(since) == ["beam forgotten sensor:beam3", "beam forgotten sensor:beam4096"]
  })
}

test "a broken beam's `forget` is refused, and doesn't hide a refused reset from the log" {
  with_running_line((sensors, panel) => {
    sensors.expect_replies("beam9 1 broken", "ok tripped beam_broken")
    since = checkpoint()
    panel.expect_replies("forget 2 beam9, reset 3", "refused tripped beam_broken")
    expect logged(since) == ["reset refused sensor:beam9"]
  })
}
