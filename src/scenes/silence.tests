// Heartbeats, and sensors that fall silent.
import server/scenarios { checkpoint, wait }
import ./helpers/harness { hold_up, with_running_line }

with scenarios

test "without --max-silence no sensor needs attention, however long they all say nothing" {
  with_running_line((sensors, panel) => {
    hold_up(1s, () => {})
    wait(500ms)
    sensors.expect_replies("sensors 1", "ok tripped stalled")
    panel.expect_replies("reset 2", "ok guarding")
    wait(1m)
    sensors.expect_replies("sensors 1", "ok guarding")
    panel.expect_replies("sensors 1", "ok guarding")
  })
}
