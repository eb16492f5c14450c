// These tests run the real main on a simulated network and clock.
import server/scenarios {
  checkpoint, kill, move_clock, run_command, send_sigterm, start, udp_connect_to, wait, write_bytes,
}

with scenarios

const flags = """
  --sensors 127.0.0.1:8090 --panel 127.0.0.1:8091 --beams 2
  --a2-window 1s --b1-window 2s --b2-window 3s --max-muting 10s
  """

fn with_server(scenario: fn()) {
  scenarios.run(main, settings: flags.words().list(), () => {
    udp_connect_to("sensors", 8090)
    udp_connect_to("panel", 8091)
    scenario()
  })
}

// Returns the reply, which is empty if none comes.
fn send(client: Str, datagram: Str) -> Text {
  write_bytes(client, datagram, 100ms).bytes().utf8_lossy().trim()
}

// Each sensor uses the number 1, and so does the panel.
fn start_line() {
  for label in ["A1", "A2", "B1", "B2", "beam1", "beam2"] {
    expect send("sensors", "{label} 1 clear") == "{label} 1 ok tripped startup"
  }

  expect send("panel", "reset 1") == "reset 1 ok guarding"
}

test "the line starts tripped" {
  with_server(() => {
    expect send("sensors", "status 7\n") == "status 7 ok tripped startup"
  })
}

test "a datagram that isn't a request gets no reply" {
  with_server(() => {
    expect send("sensors", each("hello", "status", "status -1", "status 1 ok guarding")) == ""
    expect send("sensors", "status 1") == "status 1 ok tripped startup"
  })
}

// Each lamp uses the number 2.
fn mute() {
  for label in ["A1", "A2", "B1"] {
    expect send("sensors", "{label} 2 broken") == "{label} 2 ok guarding"
  }

  expect send("sensors", "B2 2 broken") == "B2 2 ok muted"
}

test "a pallet passes without stopping the line" {
  with_server(() => {
    start_line()
    mute()
    expect send("sensors", "beam1 2 broken") == "beam1 2 ok muted"
    for label in ["A1", "A2", "beam1", "B1"] {
      expect send("sensors", "{label} 3 clear") == "{label} 3 ok muted"
    }

    expect send("sensors", "B2 3 clear") == "B2 3 ok guarding"
  })
}

test "each window has its own setting" {
  (labels, window) = each(("A1", 1s), ("A1 A2", 2s), ("A1 A2 B1", 3s))
  with_server(() => {
    start_line()
    for label in labels.words() { _ = send("sensors", "{label} 2 broken") }

    wait(window - 500ms)
    expect send("sensors", "status 1") == "status 1 ok guarding"
    wait(500ms)
    expect send("sensors", "status 2") == "status 2 ok tripped window_expired"
  })
}

test "a stuck pallet trips the line at the maximum time, even if the date is set back" {
  with_server(() => {
    start_line()
    mute()
    move_clock(-1h)
    wait(9.5s)
    expect send("sensors", "status 1") == "status 1 ok muted"
    wait(500ms)
    expect send("sensors", "status 2") == "status 2 ok tripped muting_timeout"
  })
}

test "a setting that's missing or out of range stops the start" {
  (good, bad) = each(
    ("--a2-window 1s", "--a2-window 0s"),
    ("--max-muting 10s", "--max-muting -10s"),
    ("--max-muting 10s", ""),
    ("--beams 2", "--beams 0"),
  )
  scenarios.run(main, autostart: false, () => {
    expect run_command(flags.replace(good, bad).words().list().join(" ")).exit_code == 2
  })
}

test "a person stops the line until the curtain is clear and the panel resets it" {
  with_server(() => {
    start_line()
    expect send("sensors", "beam2 2 broken") == "beam2 2 ok tripped beam_broken"
    expect send("panel", "reset 2") == "reset 2 refused tripped beam_broken"
    expect send("sensors", "beam2 3 clear") == "beam2 3 ok tripped beam_broken"
    expect send("panel", "reset 2") == "reset 2 ignored tripped beam_broken"
    expect send("panel", "reset 3") == "reset 3 ok guarding"
    expect send("sensors", "beam2 2 broken") == "beam2 3 ignored guarding"
  })
}

test "only the panel's port takes resets, and only the sensors' takes reports" {
  with_server(() => {
    start_line()
    _ = send("sensors", "beam1 2 broken")
    expect send("panel", "beam1 3 clear") == ""
    expect send("sensors", "beam1 3 clear") == "beam1 3 ok tripped beam_broken"
    expect send("sensors", "reset 2") == ""
    expect send("panel", "status 1") == "status 1 ok tripped beam_broken"
  })
}

test "a restart doesn't clear a trip" {
  with_server(() => {
    start_line()
    _ = send("sensors", "beam1 2 broken")
    kill()
    start([])
    expect send("panel", "reset 2") == "reset 2 refused tripped startup"
  })
}

test "a shutdown is prompt and clean" {
  with_server(() => {
    since = checkpoint()
    send_sigterm()
    expect since.exit_codes() == [0] and checkpoint().at - since.at < 1000
  })
}
