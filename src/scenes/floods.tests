// Hold-ups in which the supervisor is behind on the sensors' port, and floods on the panel's. Work
// takes no time here, so slow polls stand for the `sensors 1` of test/run.stet.
import tasks
import server/scenarios { checkpoint, wait }
import ./helpers/devices { Device, panel_port, sensor_port }
import ./helpers/harness { slow_flags, with_beating_line, with_running_line }
import ./helpers/log { logged }
import ./helpers/sockets { flood, slow_poll }

with scenarios

test "a flood on the sensors' port trips the line while it lasts" {
  with_running_line(slow_flags, :slow, (_, panel) => {
    since = checkpoint()
    flood(sensor_port, 200ms)
    panel.expect_replies("status 1", "ok tripped stalled")
    panel.expect_replies("reset 2", "refused tripped stalled")
    expect logged(since) == ["tripped cause:stalled", "reset refused reason:stalled"]
  })
}

test "a line whose sensors keep beating can be reset a second after a flood on their port" {
  with_beating_line("beam9", :slow, (edit plant, _, panel) => {
    since = checkpoint()
    _ = tasks.all(
      () => {
        plant.run(600ms)
        panel.expect_replies("status 1", "ok tripped stalled")
        panel.expect_replies("reset 2", "refused tripped stalled")
        plant.run(2.4s)
      },
      () => flood(sensor_port, 2s),
    )

    panel.expect_replies("reset 3", "ok guarding")
    expect logged(since) == ["tripped cause:stalled", "reset refused reason:stalled", "reset"]
  })
}

test "a pallet passes during a flood on the panel's port" {
  with_beating_line("beam9", :slow, (edit plant, sensors, _) => {
    since = checkpoint()
    _ = tasks.all(
      () => {
        plant.run(600ms)
        plant.set("A1 A2 B1 B2", "broken")
        plant.run(500ms)
        plant.set("A1 A2 B1 B2", "clear")
        plant.run(900ms)
      },
      () => flood(panel_port, 2s),
    )

    sensors.expect_replies("status 1", "ok guarding")
    expect logged(since) == ["muting started", "muting ended result:passed duration_ms:500"]
  })
}

// Slow polls that come all at once, after a quiet time. A port is behind for a millisecond for
// each.
data Burst {
  quiet_ms: Int where 0 <= it <= 8,
  polls: Int where 0 <= it <= 60,
  is_at_panel: Bool,
  has_long_datagrams: Bool,
}

type Bursts = List<Burst> where it.size <= 4

test "the line trips for being behind on the sensors' port, and resets once it has caught up" (
  bursts: Bursts,
  is_muted: Bool,
) {
  limit = 16ms
  with_running_line(slow_flags, :slow, (sensors, panel) => {
    if is_muted { sensors.mute(2) }
    for burst in bursts {
      wait(1ms * burst.quiet_ms)
      since = checkpoint()
      (flooded, other) = if burst.is_at_panel {
        (Device(panel_port), Device(sensor_port))
      } else {
        (Device(sensor_port), Device(panel_port))
      }

      for _ in 0..burst.polls {
        flooded.post(slow_poll)
        if burst.has_long_datagrams { flooded.post("".pad_end(513)) }
      }

      behind = 1ms * burst.polls
      caught_up = Clock.monotonic() + behind
      if burst.is_at_panel or behind < limit / 2 {
        wait(behind + 1ms)
        other.expect_replies("status 1", if is_muted { "ok muted" } else { "ok guarding" })
        continue
      }

      // In between, it may count as a hold-up or not.
      if behind <= limit { return }

      wait(limit + 1ms)
      other.expect_replies("status 1", "ok tripped stalled")
      expect since.was_logged(`"cause":"stalled"`)
      wait(caught_up - Clock.monotonic())
      sensors.report_each("A1 A2 B1 B2", 3, "clear", "ok tripped stalled")

      wait(caught_up + limit - 1ms - Clock.monotonic())
      panel.expect_replies("reset 2", "refused tripped stalled")
      wait(3ms)
      panel.expect_replies("reset 3", "ok guarding")
      return
    }
  })
}
