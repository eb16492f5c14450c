// Runs the real main on a simulated network and clock. Each file in src/scenes has the tests of one
// subject, and src/main.tests has those of starting and stopping.
import server/scenarios { kill, main_host, start, wait }
import /src/main
import ./devices { Device, Plant, panel_port, sensor_port }
import ./sockets { FaultyUdp, SlowUdp }

// Each limit differs from the others, so that none can stand in for another.
pub const flags = """
  --sensors 127.0.0.1:8090 --panel 127.0.0.1:8091 --beams 2
  --a2-window 1s --b1-window 2s --b2-window 3s --max-muting 10s
  """

pub const readme_flags = """
  --sensors 127.0.0.1:8090 --panel 127.0.0.1:8091 --beams 2
  --a2-window 500ms --b1-window 2s --b2-window 500ms --max-muting 10s
  """

// For slow sockets. Twenty slow polls take longer to read than this --max-stall.
pub const slow_flags = "{flags} --max-stall 16ms"

pub type Sockets = plain | faulty | slow

fn main_on_faulty_udp() -> u8 {
  with Udp = FaultyUdp {} { main.main() }
}

fn main_on_slow_udp() -> u8 {
  with Udp = SlowUdp {} { main.main() }
}

// The scene gets a device on the sensors' port, and one on the panel's.
pub fn with_server(options: Str = flags, sockets: Sockets = :plain, scene: fn(Device, Device)) {
  settings = options.words().list()
  match sockets {
    :plain => scenarios.run(main.main, settings: settings, () => connect(scene))
    :faulty => scenarios.run(main_on_faulty_udp, settings: settings, () => connect(scene))
    :slow => scenarios.run(main_on_slow_udp, settings: settings, () => connect(scene))
  }
}

fn connect(scene: fn(Device, Device)) { scene(Device(sensor_port), Device(panel_port)) }

// The scene begins after `start_line`.
pub fn with_running_line(
  options: Str = flags,
  sockets: Sockets = :plain,
  scene: fn(Device, Device),
) {
  with_server(options, sockets, (sensors, panel) => {
    start_line(sensors, panel)
    scene(sensors, panel)
  })
}

// Each sensor reports clear under the number 1, and then the panel resets under that number.
pub fn start_line(sensors: Device, panel: Device) {
  sensors.report_each("A1 A2 B1 B2 beam1 beam2", 1, "clear", "ok tripped startup")
  panel.expect_replies("reset 1", "ok guarding")
}

// The scene begins with the line guarding on README.md's settings and `--max-silence 1s`, and with
// every sensor clear and beating. Those include any `spares`. The panel has used the number 1.
pub fn with_beating_line(
  spares: Str = "",
  sockets: Sockets = :plain,
  scene: fn(edit Plant, Device, Device),
) {
  with_server("{readme_flags} --max-silence 1s", sockets, (sensors, panel) => {
    var plant = Plant { device: Device(sensor_port) }
    plant.set("A1 A2 B1 B2 beam1 beam2 {spares}", "clear")
    plant.run(100ms)
    panel.expect_replies("reset 1", "ok guarding")
    scene(edit plant, sensors, panel)
  })
}

pub fn restart_with(options: Str) {
  kill()
  start(options.words().map(word => "{word}"))
}

// Freezes the server for `time`, as SIGSTOP does, and returns as it goes on.
pub fn hold_up(time: Duration, meanwhile: fn()) {
  end = Clock.monotonic() + time
  main_host().pause(time)
  meanwhile()
  wait(end - Clock.monotonic())
}
