// The sensors, the panel and the controller, as a scene plays them.
import net
import tasks
import server/scenarios { wait }

pub const lamps = ["A1", "A2", "B1", "B2"]

// A client that takes no time of its own, unlike `send`, and can leave replies for later.
pub type Device { socket: net.Socket }

pub fn Device.new(port: net.Port) -> Device {
  :ok(socket) = Udp.connect("127.0.0.1", port) else panic("couldn't open a socket")
  Device { socket }
}

pub fn Device.post(self, datagram: Str) { expect Udp.write(@socket, datagram) == :sent }

// Returns the next reply, which is empty if none comes.
pub fn Device.reply(self) -> Text {
  var reply = List<u8>()
  _ = tasks.limit_waits(1s, () => Udp.receive(@socket, edit reply, 512))
  reply.utf8_lossy().trim()
}

// Sends each of the datagrams once the last has been answered, and expects this of every reply.
pub fn Device.expect_replies(self, datagrams: Str, outcome: Str) {
  for datagram in datagrams.split_text(", ") {
    @post(datagram)
    expect @reply() == "{datagram.words().list()[..2].join(" ")} {outcome}"
  }
}

pub fn Device.expect_ignored(self, datagram: Str) {
  @post(datagram)
  expect @reply().words().get(2) == "ignored"
}

// The sensors' port answers in order, so this returns once all that was sent before is handled.
pub fn Device.await_earlier_reports(self) {
  @post("status 0")
  expect @reply().starts_with("status 0 ok")
}

pub fn Device.enter(self, number: Int) {
  for lamp in lamps {
    @expect_replies("{lamp} {number} broken", if lamp == "B2" { "ok muted" } else { "ok guarding" })
  }
}

// A sensor that sends heartbeats, unless it's dead or stuck on a number.
pub type Health = beating | dead | stuck
pub data FakeSensor { number: Int = 0, level: Text = "clear", health: Health = :beating }

// README.md's six sensors. Their replies are dropped, unless they're stuck.
pub data Plant { device: Device, sensors: Map<Text, FakeSensor> = Map(), ticks: Int = 0 }

// The sensor reports this level under its next number, and its health is this from then on.
pub fn Plant.set(edit self, labels: Str, level: Str, health: Health = :beating) {
  for label in labels.words() {
    number = (@sensors.get(label)?.number else 0) + 1
    @sensors[label] = FakeSensor { number, level, health }
    @device.post("{label} {number} {level}")
  }
}

pub fn Plant.break_and_clear(edit self, labels: Str) {
  @set(labels, "broken")
  @set(labels, "clear")
}

// Time passes in ticks of 100 ms, with a heartbeat at every other one.
pub fn Plant.run(edit self, time: Duration) {
  for _ in 0..time / 100ms {
    wait(100ms)
    @ticks += 1
    if @ticks % 2 == 1 { continue }

    for label, sensor in copy @sensors {
      match sensor.health {
        :beating => @set(label, sensor.level)
        :stuck => Device(8090).expect_ignored("{label} {sensor.number} broken")
        :dead => {}
      }
    }
  }
}

// The sensors go on beating while the device waits.
pub fn Plant.expect_no_reply(edit self, device: Device, datagram: Str) {
  device.post(datagram)
  expect tasks.all(() => @run(1s), () => device.reply()).1 == ""
}
