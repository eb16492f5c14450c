// The sensors, the panel and the controller, as a scene plays them.
import net
import tasks
import server/scenarios { wait }

pub const sensor_port: net.Port = 8090
pub const panel_port: net.Port = 8091
pub const lamps = ["A1", "A2", "B1", "B2"]

// A client that takes no time of its own, and can leave replies for later.
pub type Device { socket: net.Socket }

pub fn Device.new(port: net.Port) -> Device {
  :ok(socket) = Udp.connect("127.0.0.1", port) else panic("couldn't open a socket")
  Device { socket }
}

pub fn Device.post(self, datagram: [u8]) { expect Udp.write(@socket, datagram) == :sent }

// Returns the next reply, which is empty if none comes.
pub fn Device.reply(self) -> Text {
  var reply = List<u8>()
  _ = tasks.limit_waits(1s, () => Udp.receive(@socket, edit reply, 512))
  reply.utf8_lossy().trim()
}

pub fn Device.ask(self, datagram: [u8]) -> Text {
  @post(datagram)
  @reply()
}

// Sends each of the datagrams once the last has been answered, whatever the answer is.
pub fn Device.send_each(self, datagrams: Str) {
  for datagram in datagrams.split_text(", ") { _ = @ask(datagram) }
}

// The same, but each reply has to be its datagram's first two words and then `outcome`.
pub fn Device.expect_replies(self, datagrams: Str, outcome: Str) {
  for datagram in datagrams.split_text(", ") {
    expect @ask(datagram) == "{datagram.words().list()[..2].join(" ")} {outcome}"
  }
}

pub fn Device.expect_ignored(self, datagram: Str) {
  expect @ask(datagram).words().get(2) == "ignored"
}

// Each of the sensors reports that level under that number, and is answered with `outcome`.
pub fn Device.report_each(self, labels: Str, number: Int, level: Str, outcome: Str) {
  for label in labels.words() { @expect_replies("{label} {number} {level}", outcome) }
}

// The lamps break in order, each under that number.
pub fn Device.mute(self, number: Int) {
  @report_each("A1 A2 B1", number, "broken", "ok guarding")
  @report_each("B2", number, "broken", "ok muted")
}

// The sensors' port answers in order, so this returns once all that was sent before is handled.
pub fn Device.await_earlier_reports(self) { expect @ask("status 0").starts_with("status 0 ok") }

// A sensor that sends heartbeats, unless it's dead or stuck on a number.
pub type Health = beating | dead | stuck
pub data FakeSensor { number: Int = 0, level: Text = "clear", health: Health = :beating }

// Sensors that number their own reports. Their replies are dropped, unless they're stuck.
pub data Plant { device: Device, sensors: Map<Text, FakeSensor> = Map(), ticks: Int = 0 }

// Returns the sensor's report of this level under its next number. Its health is this from then on.
fn Plant.next_report(edit self, label: Str, level: Str, health: Health) -> Text {
  number = (@sensors.get(label)?.number else 0) + 1
  @sensors[label] = FakeSensor { number, level, health }
  "{label} {number} {level}"
}

pub fn Plant.set(edit self, labels: Str, level: Str, health: Health = :beating) {
  for label in labels.words() {
    report = @next_report(label, level, health)
    @device.post(report)
  }
}

// Like `set` for one sensor, which has to be answered with `outcome`.
pub fn Plant.expect_reply(edit self, label: Str, level: Str, outcome: Str) {
  Device(sensor_port).expect_replies(@next_report(label, level, :beating), outcome)
}

pub fn Plant.skip_number(edit self, label: Str) {
  edit sensor = @sensors.get(label) else panic("{label} has never reported")
  sensor.number += 1
}

pub fn Plant.break_and_clear(edit self, labels: Str) {
  @set(labels, "broken")
  @set(labels, "clear")
}

// Time passes in ticks of 100 ms, with a heartbeat at every other one.
pub fn Plant.run(edit self, time: Duration) {
  for _ in 0..time / 100ms {
    wait(100ms)
    @ticks += 1
    if @ticks % 2 == 1 { continue }

    for label, sensor in copy @sensors {
      match sensor.health {
        :beating => @set(label, sensor.level)
        :stuck => Device(sensor_port).expect_ignored("{label} {sensor.number} broken")
        :dead => {}
      }
    }
  }
}

// The sensors go on beating while the device waits.
pub fn Plant.expect_no_reply(edit self, device: Device, datagram: Str) {
  device.post(datagram)
  expect tasks.all(() => @run(1s), () => device.reply()).1 == ""
}
