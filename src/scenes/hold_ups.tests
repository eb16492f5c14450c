// Hold-ups in which the supervisor is paused. floods.tests has those in which it's behind.
import server/scenarios { checkpoint, wait }
import ./helpers/devices { Device, lamps, panel_port, sensor_port }
import ./helpers/harness { flags, hold_up, slow_flags, with_running_line }
import ./helpers/log { first_gap, logged }
import ./helpers/sockets { slow_poll }

with scenarios

test "a hold-up past --max-stall trips a quiet line, and one of under half never does" {
  (option, limit) = each(("", 200ms), ("--max-stall 2s", 2s))
  eighths = each(0..8)  // It may begin at any point in the supervisor's sleep.
  with_running_line("{flags} {option}", (sensors, _) => {
    since = checkpoint()
    wait(limit * 5)
    for _ in 0..3 {
      wait(limit + limit * eighths / 8)
      hold_up(limit / 2 - 1ms, () => {})
    }

    wait(limit + limit * eighths / 8)
    expect logged(since).is_empty()

    hold_up(limit + 1ms, () => {})
    wait(10ms)
    expect logged(since) == ["tripped cause:stalled"]
    sensors.expect_replies("status 1", "ok tripped stalled")
  })
}

test "a poll just after a short hold-up finds the line running" {
  with_running_line((sensors, _) => {
    wait(2s)
    hold_up(50ms, () => {})
    sensors.expect_replies("status 1", "ok guarding")
  })
}

test "a hold-up ends a muting cycle, and is the cause even if it outlasts the maximum" {
  with_running_line((sensors, _) => {
    since = checkpoint()
    sensors.mute(2)
    hold_up(each(1s, 20s), () => {})
    sensors.expect_replies("status 1", "ok tripped stalled")
    expect logged(since) == [
      "muting started",
      "muting ended result:tripped duration_ms:{min(first_gap(since), 10s).ms()}",
      "tripped cause:stalled",
    ]
  })
}

test "breaks that waited through a hold-up don't start muting, but hold off a reset" {
  (pause, spacing) = each((20s, 4s), (4s, 1s - 1ms))
  with_running_line((sensors, panel) => {
    since = checkpoint()
    hold_up(pause, () => {
      for lamp in lamps {
        sensors.post("{lamp} 2 broken")
        wait(spacing)
      }
    })

    expect lamps.map(_ => sensors.reply()) == lamps.map(lamp => "{lamp} 2 ok tripped stalled")
    expect logged(since) == ["tripped cause:stalled"]

    wait(500ms)
    panel.expect_replies("reset 2", "refused tripped stalled")
    sensors.report_each("A1 A2 B1 B2", 3, "clear", "ok tripped stalled")
    panel.expect_replies("reset 3", "ok guarding")
  })
}

test "a reset that waited through a hold-up doesn't clear a trip, and uses up its number" {
  with_running_line((sensors, panel) => {
    sensors.expect_replies("beam1 2 broken", "ok tripped beam_broken")
    since = checkpoint()
    hold_up(1s, () => {
      for number in 2..=3 { panel.post("reset {number}") }

      sensors.post("beam1 3 clear")
    })

    for number in 2..=3 {
      expect panel.reply() == "reset {number} refused tripped beam_broken"
    }

    expect sensors.reply() == "beam1 3 ok tripped beam_broken"
    expect logged(since) == ["reset refused reason:stalled"]

    wait(500ms)
    panel.expect_replies("reset 3", "ignored tripped beam_broken")
    panel.expect_replies("reset 4", "ok guarding")
  })
}

test "a reset that waited is refused, however long the queue before it takes" {
  with_running_line(slow_flags, :slow, (_, panel) => {
    hold_up(1s, () => {
      for _ in 0..40 { panel.post(slow_poll) }

      panel.post("reset 2")
    })

    expect panel.reply() == "reset 2 refused tripped stalled"
    panel.expect_replies("reset 3", "ok guarding")
  })
}

test "a later reset doesn't let breaks that are still waiting start muting" {
  with_running_line(slow_flags, :slow, (sensors, panel) => {
    hold_up(1s, () => {
      for _ in 0..40 { sensors.post(slow_poll) }

      for lamp in lamps { sensors.post("{lamp} 2 broken") }
    })

    wait(25ms)
    panel.post("reset 2")
    expect lamps.map(_ => sensors.reply()) == lamps.map(lamp => "{lamp} 2 ok tripped stalled")
    expect panel.reply() == "reset 2 refused tripped stalled"
  })
}

type Waiting = reset | pallet | polls_at_sensors | polls_at_panel
type WaitingList = List<Waiting> where it.size <= 6

test "nothing that waited starts muting or clears a trip, and the line can then be reset" (
  waiting: WaitingList,
  is_tripped: Bool,
) {
  with_running_line(slow_flags, :slow, (sensors, panel) => {
    if is_tripped {
      sensors.expect_replies("beam1 3 clear", "ok tripped missed_event")
    }

    since = checkpoint()
    hold_up(1s, () => {
      for index, item in waiting {
        match item {
          :reset => panel.post("reset {index + 2}")
          :pallet => {
            first = 2 + 2 * waiting[..index].count(earlier => earlier is :pallet)
            for lamp in lamps { sensors.post("{lamp} {first} broken") }
            for lamp in lamps { sensors.post("{lamp} {first + 1} clear") }
          }
          :polls_at_sensors => for _ in 0..20 { sensors.post(slow_poll) }
          :polls_at_panel => for _ in 0..20 { panel.post(slow_poll) }
        }
      }
    })

    // Meanwhile someone keeps pressing reset.
    presser = Device(panel_port)
    for number in 100..130 {
      presser.post("reset {number}")
      wait(5ms)
    }

    for item in waiting {
      if item is :reset { expect panel.reply().contains("refused tripped") }
    }

    expect not since.was_logged("muting started")
    Device(sensor_port).expect_replies("status 1", "ok guarding")
  })
}
