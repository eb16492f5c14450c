// These tests run the real main on a simulated network and clock.
import ./scenes/helpers/harness { flags, hold_up, readme_flags, restart_with }
import ./scenes/helpers/log { first_gap, log_times, logged }
import ./scenes/helpers/sockets { FaultyUdp, SlowUdp, flood, slow_poll }
import server/scenarios {
  Checkpoint, checkpoint, kill, main_host, move_clock, run_command, send_sigterm, start,
  udp_connect_to, wait, write_bytes,
}

with scenarios

fn with_server(scenario: fn()) {
  scenarios.run(main, settings: flags.words().list(), () => {
    udp_connect_to("sensors", 8090)
    udp_connect_to("panel", 8091)
    scenario()
  })
}

// Returns the reply, which is empty if none comes.
fn send(client: Str, datagram: Str) -> Text {
  write_bytes(client, datagram, 100ms).bytes().utf8_lossy().trim()
}

// Each sensor uses the number 1, and so does the panel.
fn start_line() {
  for label in ["A1", "A2", "B1", "B2", "beam1", "beam2"] {
    expect send("sensors", "{label} 1 clear") == "{label} 1 ok tripped startup"
  }

  expect send("panel", "reset 1") == "reset 1 ok guarding"
}

test "the line starts tripped" {
  with_server(() => {
    expect send("sensors", "status 7\n") == "status 7 ok tripped startup"
  })
}

// Each lamp uses the number 2.
fn mute() {
  for label in ["A1", "A2", "B1"] {
    expect send("sensors", "{label} 2 broken") == "{label} 2 ok guarding"
  }

  expect send("sensors", "B2 2 broken") == "B2 2 ok muted"
}

test "a setting that's missing or out of range stops the start" {
  (good, bad) = each(
    ("--a2-window 1s", "--a2-window 0s"),
    ("--max-muting 10s", "--max-muting -10s"),
    ("--max-muting 10s", ""),
    ("--beams 2", "--beams 0"),
  )
  scenarios.run(main, autostart: false, () => {
    expect run_command(flags.replace(good, bad).words().list().join(" ")).exit_code == 2
  })
}

test "--max-stall, --max-gap and --max-silence refuse what a window does, in the same words" {
  option = each("--max-stall", "--max-gap", "--max-silence")
  value = each("0s", "-1s", "soon")
  scenarios.run(main, autostart: false, () => {
    good = flags.words().list().join(" ")
    window = run_command(good.replace("--a2-window 1s", "--a2-window {value}"))
    refused = run_command("{good} {option} {value}")
    expect refused.exit_code == 2 and refused.stderr.contains(option)
    expect refused.stderr == window.stderr.replace("--a2-window", option)
  })
}

test "a shutdown is prompt and clean" {
  with_server(() => {
    since = checkpoint()
    send_sigterm()
    expect since.exit_codes() == [0] and checkpoint().at - since.at < 1000
  })
}

test "the log has the settings, the first trip and each reset" {
  with_server(() => {
    kill()
    since = checkpoint()
    start([])
    _ = send("panel", "reset 0")
    start_line()
    expect logged(since) == [
      "started a2_window:1s b1_window:2s b2_window:3s max_muting:10s max_stall:200ms max_gap:300ms beams:2",
      "tripped cause:startup",
      "reset refused sensor:A1",
      "reset",
    ]
  })
}

test "a shutdown ends the muting cycle in the log" {
  with_server(() => {
    start_line()
    since = checkpoint()
    mute()
    send_sigterm()
    expect logged(since) == [
      "muting started",
      "muting ended result:tripped duration_ms:{first_gap(since).ms()}",
      "tripped cause:shutdown",
    ]
  })
}

test "a datagram that goes unheard is logged, but at most once a second" {
  (datagram, reason) =
    each(("beam1 broken", "unreadable"), ("reset 2", "wrong_port"), ("A1 0 broken", "older_number"))
  with_server(() => {
    start_line()
    _ = send("sensors", "beam2 2 broken")  // The unreadable break mustn't add a trip to the log.
    since = checkpoint()
    _ = send("sensors", "A1 1 clear")
    for _ in 0..3 { _ = send("sensors", datagram) }

    expect logged(since) == ["datagram ignored reason:{reason} text:{datagram}"]
    wait(1s)
    _ = send("sensors", datagram)
    expect logged(since).size == 2

    // Under a steady stream of them, the next warning comes a second after that one.
    for _ in 0..200 {
      if logged(since).size == 2 { _ = send("sensors", datagram) }
    }

    times = log_times(since)
    expect 1s <= times[2] - times[1] < 1.2s
  })
}

test "a panel that chatters gets every answer, but at most one line of the log a second" {
  with_server(() => {
    start_line()
    _ = send("sensors", "beam1 2 broken")
    since = checkpoint()
    for number in 2..500 {
      expect send("panel", "reset {number}") == "reset {number} refused tripped beam_broken"
    }

    lines = logged(since)
    expect lines.size >= 2 and lines.all(line => line == "reset refused sensor:beam1")
    times = log_times(since)
    for index in 1..times.size { expect 1s <= times[index] - times[index - 1] < 1.2s }
  })
}

test "a warning of an unreadable datagram doesn't hide a refused reset" {
  with_server(() => {
    since = checkpoint()
    for datagram in ["hello", "reset 1"] { _ = send("panel", datagram) }

    expect logged(since)
      == ["datagram ignored reason:unreadable text:hello", "reset refused sensor:A1"]
  })
}

fn main_on_faulty_udp() -> u8 {
  with Udp = FaultyUdp {} { main() }
}

fn with_faulty_server(scenario: fn()) {
  scenarios.run(main_on_faulty_udp, settings: flags.words().list(), () => {
    udp_connect_to("sensors", 8090)
    udp_connect_to("panel", 8091)
    start_line()
    scenario()
  })
}

test "if either socket fails, the supervisor stops answering, logs a trip and exits with 1" {
  (failing, other) = each(("sensors", "panel"), ("panel", "sensors"))
  fault = each("closed", "malformed")
  with_faulty_server(() => {
    since = checkpoint()
    expect send(failing, fault) == ""
    expect send(other, "status 1") == ""
    expect since.was_logged(`"msg":"tripped","cause":"shutdown"`)
    expect since.was_logged("a socket failed")
    expect since.exit_codes() == [1]
  })
}

test "a listener goes on after a receive that's refused or times out" {
  fault = each("refused", "timed_out")
  with_faulty_server(() => {
    expect send("sensors", fault) == "" and send("panel", fault) == ""
    expect send("sensors", "beam1 2 broken") == "beam1 2 ok tripped beam_broken"
    expect send("panel", "reset 2") == "reset 2 refused tripped beam_broken"
  })
}

test "a datagram that's too long is seldom logged, and hides no other warning" {
  with_server(() => {
    since = checkpoint()
    for datagram in ["".pad_end(513), "hello"] { _ = send("sensors", datagram) }

    wait(2s)
    _ = send("sensors", "".pad_end(9000))
    expect logged(since) == ["datagram too long", "datagram ignored reason:unreadable text:hello"]
  })
}
