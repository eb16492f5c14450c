// Checks the built server on real sockets and a real clock. It runs in an empty folder, with the
// program's path in PROGRAM and a free port in PORT. Each step checks the log lines that it caused.
import exec
import io
import net
import settings
import tasks
import unix

const beams = 4096  // the most that it takes
const pallets = 1000
const lamps = ["A1", "A2", "B1", "B2"]

fn main() {
  // Each of these steps leaves the line guarding, with every sensor clear, for the next.
  var line = Line.start("--beams {beams}", "log")
  start_line(edit line)
  check_size_limit(line)
  pass_pallets(edit line)
  stick_pallet(edit line)
  pause_server(edit line)
  flood_panel(line)
  flood_sensors(edit line)
  enter_during_trip(edit line)
  line.stop()

  var beating_line = Line.start("--beams {beams} --max-silence 3s", "beating-log")
  beat_and_fall_silent(edit beating_line)
  beating_line.stop()

  var stray_line = Line.start("--beams 1 --max-silence 3s", "stray-log")
  forget_strays(edit stray_line)
  stray_line.stop()
}

fn start_line(edit line: Line) {
  line.report_lamps("clear", "tripped startup")
  line.report_beams("clear", "tripped startup")
  line.press("reset", "ok guarding")
}

// A real socket could cut a long datagram short, and what's left would read as a request.
fn check_size_limit(line: Line) {
  for size in [513, 65_507] {
    send(line.sensors, "beam1 {line.beam_number + 1} broken".pad_end(size))
  }

  expect_reply(line.sensors, "status 0".pad_end(512), "status 0 ok guarding")
}

fn pass_pallets(edit line: Line) {
  for _ in 0..pallets {
    line.report_lamps("broken", "guarding", last_state: "muted")
    line.report_lamps("clear", "muted", last_state: "guarding")
  }

  line.expect_logged(`"result":"passed"`, pallets)
}

// A pallet breaks every beam, and stays past the maximum.
fn stick_pallet(edit line: Line) {
  line.report_lamps("broken", "guarding", last_state: "muted")
  line.report_beams("broken", "muted")
  _ = tasks.sleep(5s)
  expect_reply(line.sensors, "status 1", "status 1 ok tripped muting_timeout")
  line.expect_logged(`"result":"tripped","duration_ms":5000}`, 1)
  line.expect_logged(`"cause":"muting_timeout"`, 1)

  line.report_beams("clear", "tripped muting_timeout")
  line.report_lamps("clear", "tripped muting_timeout")
  line.press("reset", "ok guarding")
}

// A real pause, with a reset waiting for it to end.
fn pause_server(edit line: Line) {
  line.signal(:stop)
  _ = tasks.sleep(3s)
  line.panel_number += 1
  reset = "reset {line.panel_number}"
  send(connect(line.panel_port), reset)
  line.signal(:cont)
  expect_reply(line.panel, reset, "{reset} ignored tripped stalled")
  line.expect_logged(`"cause":"stalled"`, 1)

  _ = tasks.sleep(3s)
  line.press("reset", "ok guarding")
}

fn flood_panel(line: Line) {
  tasks.cancel_when(
    () => {
      _ = tasks.sleep(2.5s)
      expect_reply(line.sensors, "status 1", "status 1 ok guarding")
    },
    () => flood(line.panel_port),
  )

  _ = tasks.sleep(2s)  // Until the panel's queue has room, a poll could be lost.
}

fn flood_sensors(edit line: Line) {
  line.panel_number += 1
  reset = "reset {line.panel_number}"
  tasks.cancel_when(
    () => {
      await_trip(line.panel)
      expect_reply(line.panel, reset, "{reset} refused tripped stalled")
    },
    () => flood(line.sensor_port),
  )

  line.expect_logged(`"cause":"stalled"`, 1)
  _ = tasks.sleep(5s)
  line.press("reset", "ok guarding")
}

// Sends `sensors 1` far faster than it can be answered, until it's canceled. A long run of
// datagrams that are too long comes now and then, which a socket could take for an empty queue.
fn flood(port: net.Port) {
  (socket, too_long) = (connect(port), "".pad_end(513))
  while tasks.sleep(0s) is :woke {
    for _ in 0..200 { _ = Udp.write(socket, "sensors 1") }
    for _ in 0..100 { _ = Udp.write(socket, too_long) }
  }
}

// On a busy machine the flood can have gaps, so this waits for the trip.
fn await_trip(panel: net.Socket) {
  for _ in 0..100 {
    _ = tasks.sleep(200ms)
    if ask(panel, "status 1") != "status 1 ok guarding\n" { return }
  }
}

// Every beam breaks during a trip, and only the first is an entry.
fn enter_during_trip(edit line: Line) {
  send(line.sensors, "beam0 1 broken")
  line.report_beams("broken", "tripped unreadable")
  line.expect_logged(`"msg":"curtain entered"`, 1)

  line.report_beams("clear", "tripped unreadable")
  line.press("reset", "ok guarding")
}

// Every sensor reports once a second, for more than twice the limit, and then they all stop.
fn beat_and_fall_silent(edit line: Line) {
  began = Clock.monotonic()
  for second in 1..=8 {
    if second == 1 {
      start_line(edit line)
    } else {
      line.report_lamps("clear", "guarding")
      line.report_beams("clear", "guarding")
    }

    expect_reply(line.panel, "sensors 1", "sensors 1 ok guarding")
    _ = tasks.sleep(began + 1s * second - Clock.monotonic())
  }

  _ = tasks.sleep(3.1s)
  expect_reply(
    line.sensors,
    "sensors 2",
    "sensors 2 ok tripped silent A1:silent A2:silent B1:silent B2:silent beam1:silent"
      + " beam2:silent beam3:silent beam4:silent beam5:silent beam6:silent more:4090",
  )
  line.expect_logged(`"cause":"silent","sensor":"A1"`, 1)
}

// With one beam configured, all the others report once and fall silent, and staff forget them.
fn forget_strays(edit line: Line) {
  state = "tripped startup"
  line.report_beams("clear", state)
  _ = tasks.sleep(3.1s)
  for beam in 2..beams { line.press("forget", "ok {state}", sensor: "beam{beam}") }

  // Late copies bring none of them back.
  number = line.beam_number
  for beam in 2..=beams {
    expect_reply(line.sensors, "beam{beam} {number} clear", "beam{beam} {number} ignored {state}")
  }

  line.report_lamps("clear", state)
  expect_reply(line.sensors, "beam1 {number + 1} clear", "beam1 {number + 1} ok {state}")
  expect_reply(line.panel, "sensors 1", "sensors 1 ok {state} beam{beams}:silent")
  line.press("forget", "ok {state}", sensor: "beam{beams}")
  line.press("reset", "ok guarding")
  line.expect_logged(`"msg":"beam forgotten"`, beams - 1)
}

// A running server, and the devices that talk to it.
type Line {
  server: exec.Child,
  sensor_port: net.Port,
  panel_port: net.Port,
  sensors: net.Socket,
  panel: net.Socket,

  // The latest numbers that were used. The lamps report in step, and so do the beams.
  lamp_number: Int = 0,
  beam_number: Int = 0,
  panel_number: Int = 0,

  // How often the steps so far have expected each text in the log.
  log: Path,
  expected_counts: Map<Text, Int> = Map(),
}

fn Line.start(options: Str, log: Path) -> Line {
  program = Env.get("PROGRAM") else panic("PROGRAM isn't set")
  sensor_port = settings.port("PORT") else panic("PORT isn't set")
  panel_port = net.Port.of(sensor_port.number() + 1) else panic("PORT is too high")
  flags = "--sensors 127.0.0.1:{sensor_port} --panel 127.0.0.1:{panel_port} {options}"
    + " --a2-window 20s --b1-window 20s --b2-window 20s --max-muting 5s --max-stall 2s"

  command = exec.any_program(program, flags.words().map(word => "{word}"))
  :started(server) = exec.start(command, exec.Start { output: :pipe, error: :file(log, :truncate) })
    else panic("the server didn't start")

  if Exec.stream(server, :output)?.next() is none { panic("the server didn't start") }
  (sensors, panel) = (connect(sensor_port), connect(panel_port))
  Line { server, sensor_port, panel_port, sensors, panel, log }
}

// No step may have added a line that an earlier one counted, unless it expected that too.
fn Line.stop(take self) {
  if exec.stop(take @server, :term, 10s) is not :exited(0) {
    panic("the server didn't stop cleanly")
  }

  check_log(@log, @expected_counts)
}

fn Line.signal(self, kind: unix.SignalKind) {
  if Exec.signal(@server, kind, false) is not :done { panic("couldn't signal the server") }
}

// B2 is answered with `last_state`, if that's given.
fn Line.report_lamps(edit self, level: Str, state: Str, last_state: Str? = none) {
  @lamp_number += 1
  for lamp in lamps {
    expected = if lamp == "B2" { last_state else state } else { state }
    expect_reply(@sensors, "{lamp} {@lamp_number} {level}", "{lamp} {@lamp_number} ok {expected}")
  }
}

// Eight senders share the beams, and report at the same time.
fn Line.report_beams(edit self, level: Str, state: Str) {
  @beam_number += 1
  (port, number) = (@sensor_port, @beam_number)
  tasks.each_index(8, sender => {
    socket = connect(port)
    for beam in sender + 1..=beams by 8 {
      expect_reply(socket, "beam{beam} {number} {level}", "beam{beam} {number} ok {state}")
    }
  })
}

// Sends a `reset` or a `forget` under the panel's next number.
fn Line.press(edit self, name: Str, outcome: Str, sensor: Str = "") {
  @panel_number += 1
  request = "{name} {@panel_number} {sensor}"
  expect_reply(@panel, request.trim(), "{name} {@panel_number} {outcome}")
}

// The log has to have gained the text exactly that many times.
fn Line.expect_logged(edit self, text: Str, count: Int) {
  @expected_counts.get_or_insert(text, 0) += count
  check_log(@log, @expected_counts)
}

fn check_log(path: Path, expected_counts: Map<Text, Int>) {
  log = io.read(path).utf8_lossy()
  for text, expected in expected_counts {
    found = log.count(text)
    if found != expected { panic("{path} has {text} {found} times, not {expected}") }
  }
}

fn connect(port: net.Port) -> net.Socket {
  :ok(socket) = Udp.connect("127.0.0.1", port) else panic("couldn't open a socket")
  socket
}

fn send(socket: net.Socket, request: Str) {
  if Udp.write(socket, request) is not :sent { panic("couldn't send {request}") }
}

fn ask(socket: net.Socket, request: Str) -> List<u8> {
  send(socket, request)
  var reply = List<u8>()
  _ = tasks.limit_waits(10s, () => Udp.receive(socket, edit reply, 512))
  reply
}

fn expect_reply(socket: net.Socket, request: Str, expected: Str) {
  reply = ask(socket, request)
  if reply != "{expected}\n" { panic("{request} got {reply.utf8_lossy()}, not {expected}") }
}
