// Gaps in a load, and people who follow one through the curtain.
import server/scenarios { checkpoint, wait }
import ./helpers/harness { flags, readme_flags, with_running_line }
import ./helpers/log { logged }

with scenarios

test "someone who follows a pallet through the curtain trips the line" {
  with_running_line((sensors, _) => {
    since = checkpoint()
    sensors.mute(2)
    sensors.expect_replies("beam1 2 broken, A1 3 clear, A2 3 clear, beam1 3 clear", "ok muted")
    wait(1s)
    sensors.expect_replies("beam1 4 broken", "ok tripped followed")
    expect logged(since) == [
      "muting started",
      "muting ended result:tripped duration_ms:1000",
      "tripped cause:followed sensor:beam1",
    ]
  })
}

test "--max-gap sets the longest gap" {
  (gap, state) = each((2s, "muted"), (2s + 1ms, "tripped followed"))
  with_running_line("{flags} --max-gap 2s", (sensors, _) => {
    sensors.mute(2)
    sensors.expect_replies("beam1 2 broken, beam1 3 clear", "ok muted")
    wait(gap)
    sensors.expect_replies("beam2 2 broken", "ok {state}")
  })
}

test "a load with short gaps passes, however long the curtain is clear before it and after it" {
  with_running_line(readme_flags, (sensors, _) => {
    since = checkpoint()
    sensors.mute(2)
    for (pause, number) in [(600ms, 2), (200ms, 4), (200ms, 6)] {
      wait(pause)
      sensors.expect_replies("beam1 {number} broken, beam1 {number + 1} clear", "ok muted")
    }

    wait(600ms)
    sensors.expect_replies("status 2, A1 3 clear, A2 3 clear, B1 3 clear", "ok muted")
    sensors.expect_replies("B2 3 clear", "ok guarding")
    expect logged(since) == ["muting started", "muting ended result:passed duration_ms:1600"]

    // The next load doesn't inherit the last gap.
    sensors.mute(4)
    sensors.expect_replies("beam1 8 broken", "ok muted")
  })
}

test "a gap runs from the clearing that leaves no beam broken, and a heartbeat doesn't restart it" {
  with_running_line(readme_flags, (sensors, panel) => {
    since = checkpoint()
    sensors.mute(2)
    sensors.expect_replies("beam1 2 broken, beam2 2 broken, beam1 3 clear", "ok muted")
    wait(600ms)
    sensors.expect_replies("beam1 4 broken", "ok muted")

    sensors.expect_replies("A1 3 clear, A2 3 clear, beam1 5 clear, beam2 3 clear", "ok muted")
    wait(200ms)
    sensors.expect_replies("beam1 6 clear", "ok muted")
    wait(200ms)
    sensors.expect_replies("beam2 4 broken", "ok tripped followed")
    expect logged(since) == [
      "muting started",
      "muting ended result:tripped duration_ms:1000",
      "tripped cause:followed sensor:beam2",
    ]

    sensors.expect_replies("beam2 5 clear, B1 3 clear, B2 3 clear", "ok tripped followed")
    panel.expect_replies("reset 2", "ok guarding")
  })
}
