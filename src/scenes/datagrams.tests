// Datagrams that are unreadable, too long, on the wrong port or under an old number.
import server/scenarios { checkpoint }
import /src/protocol
import ./helpers/harness { with_beating_line, with_running_line, with_server }
import ./helpers/log { logged }

with scenarios

test "a datagram that isn't a request gets no reply" {
  with_server((sensors, _) => {
    expect sensors.ask(each("hello", "status", "status -1", "status 1 ok guarding")) == ""
    sensors.expect_replies("status 1", "ok tripped startup")
  })
}

test "a datagram of 512 bytes is heard, and one of 513 changes nothing" {
  with_running_line((sensors, _) => {
    expect sensors.ask("beam1 2 broken".pad_end(513)) == ""
    sensors.expect_replies("status 1", "ok guarding")
    expect sensors.ask("beam1 2 broken".pad_end(512)) == "beam1 2 ok tripped beam_broken"
  })
}

test "only the panel's port takes resets, and only the sensors' takes reports" {
  with_running_line((sensors, panel) => {
    sensors.expect_replies("beam1 2 broken", "ok tripped beam_broken")
    expect panel.ask("beam1 3 clear") == ""
    sensors.expect_replies("beam1 3 clear", "ok tripped beam_broken")
    expect sensors.ask("reset 2") == ""
    panel.expect_replies("status 1", "ok tripped beam_broken")
  })
}

test "a beam that restarts while it's broken is heard once it reports again, above the highest" {
  with_running_line((sensors, _) => {
    expect sensors.ask("beam1 {each(0, 1)} broken") == "beam1 1 ignored guarding"
    sensors.expect_replies("beam1 2 broken", "ok tripped beam_broken")
  })
}

test "a break that can't be read trips the line" {
  datagram = each("beam0 1 broken", "beam1 -2 broken", "beam1 2 broken\0")
  with_running_line((sensors, panel) => {
    expect sensors.ask(datagram) == ""
    panel.expect_replies("status 1", "ok tripped unreadable")
  })
}

test "an unreadable break trips the line only on the sensors' port, and lists no sensor" {
  with_beating_line("beam9", (edit plant, sensors, panel) => {
    for datagram in ["hello", "beam0 1 clear"] { plant.expect_no_reply(sensors, datagram) }

    plant.expect_no_reply(panel, "beam0 2 broken")
    sensors.expect_replies("status 1", "ok guarding")

    since = checkpoint()
    plant.expect_no_reply(sensors, "beam0 2 broken")
    sensors.expect_replies("sensors 1", "ok tripped unreadable")
    expect logged(since)
      == ["tripped cause:unreadable", "datagram ignored reason:unreadable text:beam0 2 broken"]
    panel.expect_replies("reset 2", "ok guarding")
  })
}

test "an unreadable break ends a muting cycle" {
  with_beating_line("beam9", (edit plant, sensors, panel) => {
    since = checkpoint()
    plant.set("A1 A2 B1 B2", "broken")
    plant.expect_no_reply(sensors, "beam1 -2 broken")
    sensors.expect_replies("status 1", "ok tripped unreadable")
    expect logged(since) == [
      "muting started",
      "muting ended result:tripped duration_ms:0",
      "tripped cause:unreadable",
      "datagram ignored reason:unreadable text:beam1 -2 broken",
    ]

    plant.set("A1 A2 B1 B2", "clear")
    sensors.await_earlier_reports()
    panel.expect_replies("reset 2", "ok guarding")
  })
}

test "an unreadable break of 512 bytes trips the line, and one of 513 is only logged" {
  with_beating_line("beam9", (edit plant, sensors, panel) => {
    since = checkpoint()
    plant.expect_no_reply(sensors, "beam0 4 broken".pad_end(513))
    expect logged(since) == ["datagram too long"]
    sensors.expect_replies("status 11", "ok guarding")

    plant.expect_no_reply(sensors, "beam0 4 broken".pad_end(512))
    sensors.expect_replies("status 12", "ok tripped unreadable")
    panel.expect_replies("reset 28", "ok guarding")
  })
}

type Noise = List<u8> where it.size <= 20
type NearLimit = Int where 511 <= it <= 514

test "of all unreadable datagrams, just the breaks on the sensors' port trip, and a reset clears that" (
  before: Noise,
  after: Noise,
  has_word: Bool,
  padded_size: NearLimit?,
  is_at_panel: Bool,
  is_muted: Bool,
) {
  var datagram = concat([before, if has_word { "broken" } else { "clear" }, after])
  if padded_size is some(size) { datagram.grow_to(size, ' ') }
  if protocol.parse_request(datagram) is not none { return }

  is_break = datagram.contains("broken") and datagram.size <= 512 and not is_at_panel
  with_running_line((sensors, panel) => {
    if is_muted { sensors.mute(2) }
    since = checkpoint()
    sender = if is_at_panel { panel } else { sensors }
    expect sender.ask(datagram) == ""
    expect since.was_logged(`"reason":"unreadable"`) == (datagram.size <= 512)
    expect since.was_logged(`"msg":"tripped","cause":"unreadable"}`) == is_break

    // No sensor's level or number has changed.
    state = if is_break { "tripped unreadable" } else if is_muted { "muted" } else { "guarding" }
    sensors.expect_replies("beam1 2 clear, beam2 2 clear", "ok {state}")
    if is_muted {
      sensors.send_each("A1 3 clear, A2 3 clear, B1 3 clear, B2 3 clear")
    }

    panel.expect_replies("reset 2", "ok guarding")
  })
}
