// Checks the built server on real sockets and a real clock. It runs in an empty folder, with the
// program's path in PROGRAM and a free port in PORT.
import exec
import io
import net
import settings
import tasks
import unix

const beams = 4096  // the most that it takes
const pallets = 1000
const lamps = ["A1", "A2", "B1", "B2"]

fn connect(port: net.Port) -> net.Socket {
  :ok(socket) = Udp.connect("127.0.0.1", port) else panic("couldn't open a socket")
  socket
}

fn send(socket: net.Socket, request: Str) {
  if Udp.write(socket, request) is not :sent { panic("couldn't send {request}") }
}

fn ask(socket: net.Socket, request: Str) -> List<u8> {
  send(socket, request)
  var reply = List<u8>()
  _ = tasks.limit_waits(10s, () => Udp.receive(socket, edit reply, 512))
  reply
}

fn expect_reply(socket: net.Socket, request: Str, expected: Str) {
  reply = ask(socket, request)
  if reply != "{expected}\n" { panic("{request} got {reply.utf8_lossy()}, not {expected}") }
}

// Eight senders share the beams, and report at the same time.
fn report_all_beams(port: net.Port, number: Int, level: Str, state: Str) {
  tasks.each_index(8, sender => {
    socket = connect(port)
    for beam in sender + 1..=beams by 8 {
      expect_reply(socket, "beam{beam} {number} {level}", "beam{beam} {number} ok {state}")
    }
  })
}

fn report_lamps(socket: net.Socket, number: Int, level: Str, state: Str, final_state: Str) {
  for lamp in lamps {
    expected = if lamp == "B2" { final_state } else { state }
    expect_reply(socket, "{lamp} {number} {level}", "{lamp} {number} ok {expected}")
  }
}

// A real socket could cut a long datagram short, and what's left would read as a request.
fn check_size_limit(sensors: net.Socket) {
  for size in [513, 65_507] { send(sensors, "beam1 2 broken".pad_end(size)) }

  expect_reply(sensors, "status 0".pad_end(512), "status 0 ok guarding")
}

fn run_line(port: net.Port, panel_port: net.Port) {
  sensors = connect(port)
  report_lamps(sensors, 1, "clear", "tripped startup", "tripped startup")
  report_all_beams(port, 1, "clear", "tripped startup")
  expect_reply(connect(panel_port), "reset 1", "reset 1 ok guarding")
  check_size_limit(sensors)

  for pallet in 1..=pallets {
    report_lamps(sensors, 2 * pallet, "broken", "guarding", "muted")
    report_lamps(sensors, 2 * pallet + 1, "clear", "muted", "guarding")
  }

  // The last pallet breaks every beam, and sticks.
  report_lamps(sensors, 2 * pallets + 2, "broken", "guarding", "muted")
  report_all_beams(port, 2, "broken", "muted")
  _ = tasks.sleep(5s)
  expect_reply(sensors, "status 1", "status 1 ok tripped muting_timeout")
}

fn signal(server: exec.Child, kind: unix.SignalKind) {
  if Exec.signal(server, kind, false) is not :done { panic("couldn't signal the server") }
}

// A real pause, with a reset waiting for it to end.
fn pause_line(server: exec.Child, port: net.Port, panel_port: net.Port) {
  (sensors, panel) = (connect(port), connect(panel_port))
  report_all_beams(port, 3, "clear", "tripped muting_timeout")
  report_lamps(
    sensors,
    2 * pallets + 3,
    "clear",
    "tripped muting_timeout",
    "tripped muting_timeout",
  )
  expect_reply(panel, "reset 2", "reset 2 ok guarding")

  signal(server, :stop)
  _ = tasks.sleep(3s)
  send(connect(panel_port), "reset 3")
  signal(server, :cont)
  expect_reply(panel, "reset 3", "reset 3 ignored tripped stalled")
  _ = tasks.sleep(3s)
  expect_reply(panel, "reset 4", "reset 4 ok guarding")
}

// Sends `sensors 1` far faster than it can be answered, until it's canceled. A long run of
// datagrams that are too long comes now and then, which a socket could take for an empty queue.
fn flood(port: net.Port) {
  (socket, too_long) = (connect(port), "".pad_end(513))
  while tasks.sleep(0s) is :woke {
    for _ in 0..200 { _ = Udp.write(socket, "sensors 1") }
    for _ in 0..100 { _ = Udp.write(socket, too_long) }
  }
}

// On a busy machine the flood can have gaps, so this waits for the trip.
fn await_trip(panel: net.Socket) {
  for _ in 0..100 {
    _ = tasks.sleep(200ms)
    if ask(panel, "status 1") != "status 1 ok guarding\n" { return }
  }
}

fn flood_line(port: net.Port, panel_port: net.Port) {
  (sensors, panel) = (connect(port), connect(panel_port))
  tasks.cancel_when(
    () => {
      _ = tasks.sleep(2.5s)
      expect_reply(sensors, "status 1", "status 1 ok guarding")
    },
    () => flood(panel_port),
  )

  _ = tasks.sleep(2s)  // Until the panel's queue has room, a poll could be lost.
  tasks.cancel_when(
    () => {
      await_trip(panel)
      expect_reply(panel, "reset 5", "reset 5 refused tripped stalled")
    },
    () => flood(port),
  )

  _ = tasks.sleep(5s)
  expect_reply(panel, "reset 6", "reset 6 ok guarding")
}

// Every beam breaks during a trip, and only the first is an entry.
fn enter_tripped_line(port: net.Port) {
  send(connect(port), "beam0 1 broken")
  report_all_beams(port, 4, "broken", "tripped unreadable")
}

// Every sensor reports once a second, for more than twice the limit, and then they all stop.
fn beat_line(port: net.Port, panel_port: net.Port) {
  (sensors, panel) = (connect(port), connect(panel_port))
  began = Clock.monotonic()
  for number in 0..8 {
    state = if number == 0 { "tripped startup" } else { "guarding" }
    report_lamps(sensors, number, "clear", state, state)
    report_all_beams(port, number, "clear", state)
    if number == 0 { expect_reply(panel, "reset 1", "reset 1 ok guarding") }
    expect_reply(panel, "sensors 1", "sensors 1 ok guarding")
    _ = tasks.sleep(began + 1s * (number + 1) - Clock.monotonic())
  }

  _ = tasks.sleep(3.1s)
  expect_reply(
    sensors,
    "sensors 2",
    "sensors 2 ok tripped silent A1:silent A2:silent B1:silent B2:silent beam1:silent"
      + " beam2:silent beam3:silent beam4:silent beam5:silent beam6:silent more:4090",
  )
}

// With one beam configured, all the others report once and fall silent, and staff forget them.
fn forget_strays(port: net.Port, panel_port: net.Port) {
  (sensors, panel) = (connect(port), connect(panel_port))
  state = "tripped startup"
  report_all_beams(port, 1, "clear", state)
  _ = tasks.sleep(3.1s)
  for beam in 2..beams {
    expect_reply(panel, "forget {beam} beam{beam}", "forget {beam} ok {state}")
  }

  // Late copies bring none of them back.
  for beam in 2..=beams {
    expect_reply(sensors, "beam{beam} 1 clear", "beam{beam} 1 ignored {state}")
  }

  report_lamps(sensors, 1, "clear", state, state)
  expect_reply(sensors, "beam1 2 clear", "beam1 2 ok {state}")
  expect_reply(panel, "sensors 1", "sensors 1 ok {state} beam{beams}:silent")
  expect_reply(panel, "forget {beams} beam{beams}", "forget {beams} ok {state}")
  expect_reply(panel, "reset {beams + 1}", "reset {beams + 1} ok guarding")
}

fn start(flags: Str, log: Path) -> exec.Child {
  program = Env.get("PROGRAM") else panic("PROGRAM isn't set")
  command = exec.any_program(program, flags.words().map(word => "{word}"))
  :started(server) = exec.start(command, exec.Start { output: :pipe, error: :file(log, :truncate) })
    else panic("the server didn't start")

  if Exec.stream(server, :output)?.next() is none { panic("the server didn't start") }
  server
}

fn stop(take server: exec.Child) {
  if exec.stop(server, :term, 10s) is not :exited(0) { panic("the server didn't stop cleanly") }
}

fn main() {
  port = settings.port("PORT") else panic("PORT isn't set")
  panel_port = net.Port.of(port.number() + 1) else panic("PORT is too high")
  flags = "--sensors 127.0.0.1:{port} --panel 127.0.0.1:{panel_port} --beams {beams}"
    + " --a2-window 20s --b1-window 20s --b2-window 20s --max-muting 5s --max-stall 2s"

  server = start(flags, "log")
  run_line(port, panel_port)
  pause_line(server, port, panel_port)
  flood_line(port, panel_port)
  enter_tripped_line(port)
  stop(server)

  log = io.read("log").utf8_lossy()
  if log.count(`"result":"passed"`) != pallets { panic("the log lacks some muting cycles") }
  if log.count(`"cause":"muting_timeout"`) != 1 { panic("the log lacks the trip") }
  if log.count(`"cause":"stalled"`) != 2 { panic("the log lacks a hold-up") }
  if log.count(`"result":"tripped","duration_ms":5000}`) != 1 {
    panic("the timeout's length is off")
  }

  if log.count(`"msg":"curtain entered"`) != 1 { panic("the log doesn't have just one entry") }

  beating_server = start("{flags} --max-silence 3s", "beating-log")
  beat_line(port, panel_port)
  stop(beating_server)
  if io.read("beating-log").utf8_lossy().count(`"cause":"silent","sensor":"A1"`) != 1 {
    panic("the log lacks the trip for silence")
  }

  one_beam_flags = flags.replace("--beams {beams}", "--beams 1")
  stray_server = start("{one_beam_flags} --max-silence 3s", "stray-log")
  forget_strays(port, panel_port)
  stop(stray_server)
  if io.read("stray-log").utf8_lossy().count(`"msg":"beam forgotten"`) != beams - 1 {
    panic("the log lacks some forgotten beams")
  }
}
