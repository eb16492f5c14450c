// These tests run the real main on a simulated network and clock.
import ./protocol
import ./scenes/helpers/devices { Device, FakeSensor, Plant, lamps }
import ./scenes/helpers/harness { flags, hold_up, readme_flags, restart_with }
import ./scenes/helpers/log { first_gap, log_times, logged }
import ./scenes/helpers/sockets { FaultyUdp, SlowUdp, flood, slow_poll }
import server/scenarios {
  Checkpoint, checkpoint, kill, main_host, move_clock, run_command, send_sigterm, start,
  udp_connect_to, wait, write_bytes,
}

with scenarios

fn with_server(scenario: fn()) {
  scenarios.run(main, settings: flags.words().list(), () => {
    udp_connect_to("sensors", 8090)
    udp_connect_to("panel", 8091)
    scenario()
  })
}

// Returns the reply, which is empty if none comes.
fn send(client: Str, datagram: Str) -> Text {
  write_bytes(client, datagram, 100ms).bytes().utf8_lossy().trim()
}

// Each sensor uses the number 1, and so does the panel.
fn start_line() {
  for label in ["A1", "A2", "B1", "B2", "beam1", "beam2"] {
    expect send("sensors", "{label} 1 clear") == "{label} 1 ok tripped startup"
  }

  expect send("panel", "reset 1") == "reset 1 ok guarding"
}

test "the line starts tripped" {
  with_server(() => {
    expect send("sensors", "status 7\n") == "status 7 ok tripped startup"
  })
}

test "a datagram that isn't a request gets no reply" {
  with_server(() => {
    expect send("sensors", each("hello", "status", "status -1", "status 1 ok guarding")) == ""
    expect send("sensors", "status 1") == "status 1 ok tripped startup"
  })
}

test "a datagram of 512 bytes is heard, and one of 513 changes nothing" {
  with_server(() => {
    start_line()
    expect send("sensors", "beam1 2 broken".pad_end(513)) == ""
    expect send("sensors", "status 1") == "status 1 ok guarding"
    expect send("sensors", "beam1 2 broken".pad_end(512)) == "beam1 2 ok tripped beam_broken"
  })
}

// Each lamp uses the number 2.
fn mute() {
  for label in ["A1", "A2", "B1"] {
    expect send("sensors", "{label} 2 broken") == "{label} 2 ok guarding"
  }

  expect send("sensors", "B2 2 broken") == "B2 2 ok muted"
}

test "a setting that's missing or out of range stops the start" {
  (good, bad) = each(
    ("--a2-window 1s", "--a2-window 0s"),
    ("--max-muting 10s", "--max-muting -10s"),
    ("--max-muting 10s", ""),
    ("--beams 2", "--beams 0"),
  )
  scenarios.run(main, autostart: false, () => {
    expect run_command(flags.replace(good, bad).words().list().join(" ")).exit_code == 2
  })
}

test "--max-stall, --max-gap and --max-silence refuse what a window does, in the same words" {
  option = each("--max-stall", "--max-gap", "--max-silence")
  value = each("0s", "-1s", "soon")
  scenarios.run(main, autostart: false, () => {
    good = flags.words().list().join(" ")
    window = run_command(good.replace("--a2-window 1s", "--a2-window {value}"))
    refused = run_command("{good} {option} {value}")
    expect refused.exit_code == 2 and refused.stderr.contains(option)
    expect refused.stderr == window.stderr.replace("--a2-window", option)
  })
}

test "a beam that restarts while it's broken is heard once it reports again, above the highest" {
  with_server(() => {
    start_line()
    expect send("sensors", "beam1 {each(0, 1)} broken") == "beam1 1 ignored guarding"
    expect send("sensors", "beam1 2 broken") == "beam1 2 ok tripped beam_broken"
  })
}

test "only the panel's port takes resets, and only the sensors' takes reports" {
  with_server(() => {
    start_line()
    _ = send("sensors", "beam1 2 broken")
    expect send("panel", "beam1 3 clear") == ""
    expect send("sensors", "beam1 3 clear") == "beam1 3 ok tripped beam_broken"
    expect send("sensors", "reset 2") == ""
    expect send("panel", "status 1") == "status 1 ok tripped beam_broken"
  })
}

test "a shutdown is prompt and clean" {
  with_server(() => {
    since = checkpoint()
    send_sigterm()
    expect since.exit_codes() == [0] and checkpoint().at - since.at < 1000
  })
}

test "the log has the settings, the first trip and each reset" {
  with_server(() => {
    kill()
    since = checkpoint()
    start([])
    _ = send("panel", "reset 0")
    start_line()
    expect logged(since) == [
      "started a2_window:1s b1_window:2s b2_window:3s max_muting:10s max_stall:200ms max_gap:300ms beams:2",
      "tripped cause:startup",
      "reset refused sensor:A1",
      "reset",
    ]
  })
}

test "a shutdown ends the muting cycle in the log" {
  with_server(() => {
    start_line()
    since = checkpoint()
    mute()
    send_sigterm()
    expect logged(since) == [
      "muting started",
      "muting ended result:tripped duration_ms:{first_gap(since).ms()}",
      "tripped cause:shutdown",
    ]
  })
}

test "a datagram that goes unheard is logged, but at most once a second" {
  (datagram, reason) =
    each(("beam1 broken", "unreadable"), ("reset 2", "wrong_port"), ("A1 0 broken", "older_number"))
  with_server(() => {
    start_line()
    _ = send("sensors", "beam2 2 broken")  // The unreadable break mustn't add a trip to the log.
    since = checkpoint()
    _ = send("sensors", "A1 1 clear")
    for _ in 0..3 { _ = send("sensors", datagram) }

    expect logged(since) == ["datagram ignored reason:{reason} text:{datagram}"]
    wait(1s)
    _ = send("sensors", datagram)
    expect logged(since).size == 2

    // Under a steady stream of them, the next warning comes a second after that one.
    for _ in 0..200 {
      if logged(since).size == 2 { _ = send("sensors", datagram) }
    }

    times = log_times(since)
    expect 1s <= times[2] - times[1] < 1.2s
  })
}

test "a panel that chatters gets every answer, but at most one line of the log a second" {
  with_server(() => {
    start_line()
    _ = send("sensors", "beam1 2 broken")
    since = checkpoint()
    for number in 2..500 {
      expect send("panel", "reset {number}") == "reset {number} refused tripped beam_broken"
    }

    lines = logged(since)
    expect lines.size >= 2 and lines.all(line => line == "reset refused sensor:beam1")
    times = log_times(since)
    for index in 1..times.size { expect 1s <= times[index] - times[index - 1] < 1.2s }
  })
}

test "a warning of an unreadable datagram doesn't hide a refused reset" {
  with_server(() => {
    since = checkpoint()
    for datagram in ["hello", "reset 1"] { _ = send("panel", datagram) }

    expect logged(since)
      == ["datagram ignored reason:unreadable text:hello", "reset refused sensor:A1"]
  })
}

fn main_on_faulty_udp() -> u8 {
  with Udp = FaultyUdp {} { main() }
}

fn with_faulty_server(scenario: fn()) {
  scenarios.run(main_on_faulty_udp, settings: flags.words().list(), () => {
    udp_connect_to("sensors", 8090)
    udp_connect_to("panel", 8091)
    start_line()
    scenario()
  })
}

test "if either socket fails, the supervisor stops answering, logs a trip and exits with 1" {
  (failing, other) = each(("sensors", "panel"), ("panel", "sensors"))
  fault = each("closed", "malformed")
  with_faulty_server(() => {
    since = checkpoint()
    expect send(failing, fault) == ""
    expect send(other, "status 1") == ""
    expect since.was_logged(`"msg":"tripped","cause":"shutdown"`)
    expect since.was_logged("a socket failed")
    expect since.exit_codes() == [1]
  })
}

test "a listener goes on after a receive that's refused or times out" {
  fault = each("refused", "timed_out")
  with_faulty_server(() => {
    expect send("sensors", fault) == "" and send("panel", fault) == ""
    expect send("sensors", "beam1 2 broken") == "beam1 2 ok tripped beam_broken"
    expect send("panel", "reset 2") == "reset 2 refused tripped beam_broken"
  })
}

fn main_on_slow_udp() -> u8 {
  with Udp = SlowUdp {} { main() }
}

// Twenty slow polls take longer to read than this server's --max-stall.
fn with_slow_server(options: Str = "", scenario: fn(Device, Device)) {
  all_flags = "{flags} --max-stall 16ms {options}"
  scenarios.run(main_on_slow_udp, settings: all_flags.words().list(), () => {
    udp_connect_to("sensors", 8090)
    udp_connect_to("panel", 8091)
    start_line()
    scenario(Device(8090), Device(8091))
  })
}

test "a slow pallet, faulty sensors, floods and unseen people, in turn on README.md's settings" {
  with_slow_server((sensors, panel) => {
    restart_with("{readme_flags} --max-silence 1s")
    var plant = Plant { device: Device(8090) }

    // Heartbeats keep the line running.
    sensors.expect_replies(
      "sensors 1",
      "ok tripped startup A1:unheard A2:unheard B1:unheard B2:unheard beam1:unheard beam2:unheard",
    )
    plant.set("A1 A2 B1 B2 beam1 beam2", "clear")
    plant.run(100ms)
    panel.expect_replies("reset 1", "ok guarding")
    var since = checkpoint()
    plant.run(3s)
    sensors.expect_replies("status 1", "ok guarding")
    expect logged(since).is_empty()

    // A slow pallet.
    for label in ["A1", "A2", "B1", "B2", "beam1"] {
      plant.run(300ms)
      plant.set(label, "broken")
    }

    plant.run(2s)
    sensors.expect_replies(
      "sensors 2",
      "ok muted A1:broken A2:broken B1:broken B2:broken beam1:broken",
    )
    plant.set("beam1 A1 A2 B1 B2", "clear")
    plant.run(100ms)
    expect logged(since)
      == ["muting started", "muting ended result:passed duration_ms:{first_gap(since).ms()}"]

    // A dead beam.
    since = checkpoint()
    plant.set("beam2", "clear", :dead)
    plant.run(700ms)
    sensors.expect_replies("status 2", "ok guarding")
    plant.run(600ms)
    expect logged(since) == ["tripped cause:silent sensor:beam2"]

    since = checkpoint()
    panel.expect_replies("reset 2", "refused tripped silent")
    expect logged(since) == ["reset refused sensor:beam2 reason:silent"]
    sensors.expect_replies("sensors 3", "ok tripped silent beam2:silent")
    plant.set("beam2", "clear")
    sensors.expect_replies("sensors 4", "ok tripped silent")
    panel.expect_replies("reset 3", "ok guarding")

    // A stuck beam.
    plant.set("beam1", "clear", :stuck)
    plant.run(1.3s)
    sensors.expect_replies("sensors 5", "ok tripped silent beam1:silent")
    plant.set("beam1", "broken")
    sensors.expect_replies("sensors 6", "ok tripped silent beam1:broken")
    plant.set("beam1", "clear")
    plant.run(200ms)
    panel.expect_replies("reset 4", "ok guarding")

    // Lamps die during muting.
    since = checkpoint()
    plant.set("A1 A2", "broken")
    plant.set("B1", "broken", :dead)
    plant.set("B2", "broken")
    plant.run(400ms)
    plant.set("A1", "broken", :dead)
    plant.run(1.6s)
    expect logged(since) == [
      "muting started",
      "muting ended result:tripped duration_ms:{first_gap(since).ms()}",
      "tripped cause:silent sensor:B1",
    ]
    sensors.expect_replies("sensors 7", "ok tripped silent A1:silent A2:broken B1:silent B2:broken")
    plant.set("A1 A2 B1 B2", "clear")
    plant.run(200ms)
    panel.expect_replies("reset 5", "ok guarding")

    // A beam dies in a hold-up.
    since = checkpoint()
    hold_up(2s, () => {
      plant.set("beam2", "clear", :dead)
      plant.run(1.9s)
    })

    plant.run(700ms)
    expect logged(since) == ["tripped cause:stalled"]
    sensors.expect_replies("sensors 8", "ok tripped stalled beam2:silent")
    panel.expect_replies("reset 6", "refused tripped stalled")
    plant.set("beam2", "clear")
    plant.run(100ms)
    panel.expect_replies("reset 7", "ok guarding")

    // A stray report stops the line.
    sensors.expect_replies("beam9 1 clear", "ok guarding")
    plant.run(1.3s)
    sensors.expect_replies("sensors 9", "ok tripped silent beam9:silent")
    panel.expect_replies("reset 8", "refused tripped silent")

    // Staff forget its beam, which only the panel can do.
    plant.expect_no_reply(sensors, "forget 9 beam9")
    since = checkpoint()
    panel.expect_replies("forget 9 beam9", "ok tripped silent")
    expect logged(since) == ["beam forgotten sensor:beam9"]
    expect since.was_logged(`"level":"warn","msg":"beam forgotten"`)
    sensors.expect_replies("sensors 10", "ok tripped silent")

    // The line can be reset, and keeps running.
    panel.expect_replies("reset 9", "ignored tripped silent")
    panel.expect_replies("reset 10", "ok guarding")
    plant.run(2s)
    sensors.expect_replies("status 3", "ok guarding")

    // Sensors that can't be forgotten, or needn't be.
    since = checkpoint()
    panel.expect_replies("forget 11 beam2, forget 12 A1", "refused guarding")
    panel.expect_replies("forget 13 beam7, forget 14 beam9", "ok guarding")
    expect logged(since).is_empty()
    for datagram in ["forget 15", "forget 15 beam4097"] { plant.expect_no_reply(panel, datagram) }

    // The beam comes back, and a late copy of the first `forget` does nothing.
    sensors.expect_replies("beam9 2 clear", "ok guarding")
    plant.run(1.3s)
    panel.post("forget 9 beam9")
    expect panel.reply() == "forget 14 ignored tripped silent"
    sensors.expect_replies("sensors 11", "ok tripped silent beam9:silent")
    panel.expect_replies("forget 15 beam9", "ok tripped silent")
    panel.expect_replies("reset 16", "ok guarding")

    // It comes back for good, with a break.
    since = checkpoint()
    sensors.expect_replies("beam9 3 broken", "ok tripped beam_broken")
    expect logged(since) == ["tripped cause:beam_broken sensor:beam9"]
    plant.sensors["beam9"] = FakeSensor { number: 3 }
    plant.run(1.3s)
    panel.expect_replies("reset 17", "ok guarding")

    flood_each_port(edit plant, sensors, panel)
    send_unreadable_breaks(edit plant, sensors, panel)
    enter_during_trips(edit plant, sensors, panel)
    back_out_and_pass(edit plant, sensors)
  })
}

// Work takes no time here, so slow polls stand for the `sensors 1` of test/run.stet.
fn flood_each_port(edit plant: Plant, sensors: Device, panel: Device) {
  var since = checkpoint()
  _ = tasks.all(
    () => {
      plant.run(600ms)
      panel.expect_replies("status 4", "ok tripped stalled")
      panel.expect_replies("reset 18", "refused tripped stalled")
      plant.run(2.4s)
    },
    () => flood(8090, 2s),
  )

  panel.expect_replies("reset 19", "ok guarding")
  expect logged(since) == ["tripped cause:stalled", "reset refused reason:stalled", "reset"]

  since = checkpoint()
  _ = tasks.all(
    () => {
      plant.run(600ms)
      plant.set("A1 A2 B1 B2", "broken")
      plant.run(500ms)
      plant.set("A1 A2 B1 B2", "clear")
      plant.run(900ms)
    },
    () => flood(8091, 2s),
  )

  sensors.expect_replies("status 5", "ok guarding")
  expect logged(since) == ["muting started", "muting ended result:passed duration_ms:500"]
}

fn send_unreadable_breaks(edit plant: Plant, sensors: Device, panel: Device) {
  for datagram in ["hello", "beam0 1 clear"] { plant.expect_no_reply(sensors, datagram) }

  plant.expect_no_reply(panel, "beam0 2 broken")
  sensors.expect_replies("status 6", "ok guarding")
  var since = checkpoint()
  plant.expect_no_reply(sensors, "beam0 2 broken")
  sensors.expect_replies("sensors 12", "ok tripped unreadable")
  expect logged(since)
    == ["tripped cause:unreadable", "datagram ignored reason:unreadable text:beam0 2 broken"]
  panel.expect_replies("reset 20", "ok guarding")

  since = checkpoint()
  plant.set("A1 A2 B1 B2", "broken")
  plant.expect_no_reply(sensors, "beam1 -2 broken")
  sensors.expect_replies("status 7", "ok tripped unreadable")
  expect logged(since) == [
    "muting started",
    "muting ended result:tripped duration_ms:0",
    "tripped cause:unreadable",
    "datagram ignored reason:unreadable text:beam1 -2 broken",
  ]
  plant.set("A1 A2 B1 B2", "clear")
  sensors.await_earlier_reports()
  panel.expect_replies("reset 21", "ok guarding")
}

fn enter_during_trips(edit plant: Plant, sensors: Device, panel: Device) {
  var since = checkpoint()
  for labels in ["B1", "beam1 beam2", "beam1"] { plant.break_and_clear(labels) }

  plant.run(1.5s)
  plant.break_and_clear("beam2")
  sensors.expect_replies("status 8", "ok tripped out_of_order")
  expect logged(since) == [
    "tripped cause:out_of_order sensor:B1",
    "curtain entered sensor:beam1",
    "curtain entered sensor:beam2",
  ]
  panel.expect_replies("reset 22", "ok guarding")

  since = checkpoint()
  plant.break_and_clear("beam1 beam2")
  sensors.await_earlier_reports()
  expect logged(since) == ["tripped cause:beam_broken sensor:beam1"]

  since = checkpoint()
  plant.set("beam2", "broken")
  plant.run(1.5s)
  plant.set("beam2", "clear")
  sensors.await_earlier_reports()
  expect logged(since) == ["curtain entered sensor:beam2"]
  panel.expect_replies("reset 23", "ok guarding")
}

fn back_out_and_pass(edit plant: Plant, sensors: Device) {
  for (order, result) in [("B2 B1 A2 A1", "backed_out"), ("A1 A2 B2 B1", "passed")] {
    since = checkpoint()
    plant.set("A1 A2 B1 B2", "broken")
    plant.set(order, "clear")
    sensors.expect_replies("status 9", "ok guarding")
    expect logged(since) == ["muting started", "muting ended result:{result} duration_ms:0"]
  }
}

test "a datagram that's too long is seldom logged, and hides no other warning" {
  with_server(() => {
    since = checkpoint()
    for datagram in ["".pad_end(513), "hello"] { _ = send("sensors", datagram) }

    wait(2s)
    _ = send("sensors", "".pad_end(9000))
    expect logged(since) == ["datagram too long", "datagram ignored reason:unreadable text:hello"]
  })
}

test "a break that can't be read trips the line" {
  datagram = each("beam0 1 broken", "beam1 -2 broken", "beam1 2 broken\0")
  with_server(() => {
    start_line()
    expect send("sensors", datagram) == ""
    expect send("panel", "status 1") == "status 1 ok tripped unreadable"
  })
}

type Noise = List<u8> where it.size <= 20
type NearLimit = Int where 511 <= it <= 514

test "of all unreadable datagrams, just the breaks on the sensors' port trip, and a reset clears that" (
  before: Noise,
  after: Noise,
  has_word: Bool,
  padded_size: NearLimit?,
  is_at_panel: Bool,
  is_muted: Bool,
) {
  var datagram = concat([before, if has_word { "broken" } else { "clear" }, after])
  if padded_size is some(size) { datagram.grow_to(size, ' ') }
  if protocol.parse_request(datagram) is not none { return }

  is_break = datagram.contains("broken") and datagram.size <= 512 and not is_at_panel
  with_server(() => {
    start_line()
    if is_muted { mute() }
    since = checkpoint()
    expect write_bytes(if is_at_panel { "panel" } else { "sensors" }, datagram, 100ms).bytes() == ""
    expect since.was_logged(`"reason":"unreadable"`) == (datagram.size <= 512)
    expect since.was_logged(`"msg":"tripped","cause":"unreadable"}`) == is_break

    // No sensor's level or number has changed.
    (sensors, panel) = (Device(8090), Device(8091))
    state = if is_break { "tripped unreadable" } else if is_muted { "muted" } else { "guarding" }
    sensors.expect_replies("beam1 2 clear, beam2 2 clear", "ok {state}")
    if is_muted {
      for lamp in lamps { _ = send("sensors", "{lamp} 3 clear") }
    }

    panel.expect_replies("reset 2", "ok guarding")
  })
}
