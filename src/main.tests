// Starting and stopping: the options, signals and sockets that fail. src/scenes has the tests of
// each rule.
import server/scenarios { checkpoint, run_command, send_sigterm, wait }
import ./scenes/helpers/harness {
  flags, restart_with, start_line, with_beating_line, with_running_line, with_server,
}
import ./scenes/helpers/log { logged }

with scenarios

test "a setting that's missing or out of range stops the start" {
  (good, bad) = each(
    ("--a2-window 1s", "--a2-window 0s"),
    ("--max-muting 10s", "--max-muting -10s"),
    ("--max-muting 10s", ""),
    ("--beams 2", "--beams 0"),
  )
  scenarios.run(main, autostart: false, () => {
    expect run_command(flags.replace(good, bad).words().list().join(" ")).exit_code == 2
  })
}

test "--max-stall, --max-gap and --max-silence refuse what a window does, in the same words" {
  option = each("--max-stall", "--max-gap", "--max-silence")
  value = each("0s", "-1s", "soon")
  scenarios.run(main, autostart: false, () => {
    good = flags.words().list().join(" ")
    window = run_command(good.replace("--a2-window 1s", "--a2-window {value}"))
    refused = run_command("{good} {option} {value}")
    expect refused.exit_code == 2 and refused.stderr.contains(option)
    expect refused.stderr == window.stderr.replace("--a2-window", option)
  })
}

test "the line starts tripped" {
  with_server((sensors, _) => {
    expect sensors.ask("status 7\n") == "status 7 ok tripped startup"
  })
}

test "the log has the settings, the first trip and each reset" {
  with_server((sensors, panel) => {
    since = checkpoint()
    restart_with(flags)
    _ = panel.ask("reset 0")
    start_line(sensors, panel)
    expect logged(since) == [
      "started a2_window:1s b1_window:2s b2_window:3s max_muting:10s max_stall:200ms max_gap:300ms beams:2",
      "tripped cause:startup",
      "reset refused sensor:A1",
      "reset",
    ]
  })
}

test "a shutdown is prompt and clean" {
  with_server((_, _) => {
    since = checkpoint()
    send_sigterm()
    expect since.exit_codes() == [0] and checkpoint().at - since.at < 1000
  })
}

test "a shutdown ends the muting cycle in the log" {
  with_running_line((sensors, _) => {
    since = checkpoint()
    sensors.mute(2)
    wait(100ms)
    send_sigterm()
    expect logged(since)
      == ["muting started", "muting ended result:tripped duration_ms:100", "tripped cause:shutdown"]
  })
}

test "a reset during muting isn't logged, and leaves the cycle for the shutdown to end" {
  with_beating_line("beam9", (edit plant, sensors, panel) => {
    since = checkpoint()
    plant.set("A1 A2 B1 B2", "broken")
    sensors.await_earlier_reports()
    panel.expect_replies("reset 34", "ok muted")
    send_sigterm()
    expect logged(since)
      == ["muting started", "muting ended result:tripped duration_ms:0", "tripped cause:shutdown"]
    expect since.exit_codes() == [0]
  })
}

test "if either socket fails, the supervisor stops answering, logs a trip and exits with 1" {
  is_at_panel = each(false, true)
  fault = each("closed", "malformed")
  with_running_line(flags, :faulty, (sensors, panel) => {
    failing = if is_at_panel { panel } else { sensors }
    other = if is_at_panel { sensors } else { panel }
    since = checkpoint()
    expect failing.ask(fault) == ""
    expect other.ask("status 1") == ""
    expect since.was_logged(`"msg":"tripped","cause":"shutdown"`)
    expect since.was_logged("a socket failed")
    expect since.exit_codes() == [1]
  })
}

test "a listener goes on after a receive that's refused or times out" {
  fault = each("refused", "timed_out")
  with_running_line(flags, :faulty, (sensors, panel) => {
    expect sensors.ask(fault) == "" and panel.ask(fault) == ""
    sensors.expect_replies("beam1 2 broken", "ok tripped beam_broken")
    panel.expect_replies("reset 2", "refused tripped beam_broken")
  })
}
