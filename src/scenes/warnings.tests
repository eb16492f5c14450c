// The warnings of ignored datagrams and refused resets, and their pace.
import server/scenarios { checkpoint, wait }
import ./helpers/harness { with_running_line, with_server }
import ./helpers/log { log_times, logged }

with scenarios

test "a datagram that goes unheard is logged, but at most once a second" {
  (datagram, reason) =
    each(("beam1 broken", "unreadable"), ("reset 2", "wrong_port"), ("A1 0 broken", "older_number"))
  with_running_line((sensors, _) => {
    _ = sensors.ask("beam2 2 broken")  // The unreadable break mustn't add a trip to the log.
    since = checkpoint()
    _ = sensors.ask("A1 1 clear")
    for _ in 0..3 {
      sensors.post(datagram)
      wait(100ms)
    }

    expect logged(since) == ["datagram ignored reason:{reason} text:{datagram}"]

    // After a quiet second, a steady stream of them gets a warning at once, and one a second later.
    wait(1s)
    for count in 0..15 {
      sensors.post(datagram)
      wait(100ms)
      expect logged(since).size == if count < 10 { 2 } else { 3 }
    }

    times = log_times(since)
    expect times[2] - times[1] == 1s
  })
}

test "a panel that chatters gets every answer, but at most one line of the log a second" {
  with_running_line((sensors, panel) => {
    _ = sensors.ask("beam1 2 broken")
    since = checkpoint()
    for number in 2..500 {
      panel.expect_replies("reset {number}", "refused tripped beam_broken")
      wait(100ms)
    }

    lines = logged(since)
    expect lines.size >= 2 and lines.all(line => line == "reset refused sensor:beam1")
    times = log_times(since)
    for index in 1..times.size { expect times[index] - times[index - 1] == 1s }
  })
}

test "a warning of an unreadable datagram doesn't hide a refused reset" {
  with_server((_, panel) => {
    since = checkpoint()
    panel.post("hello")
    panel.expect_replies("reset 1", "refused tripped startup")
    expect logged(since)
      == ["datagram ignored reason:unreadable text:hello", "reset refused sensor:A1"]
  })
}

test "a datagram that's too long is seldom logged, and hides no other warning" {
  with_server((sensors, _) => {
    since = checkpoint()
    for datagram in ["".pad_end(513), "hello"] { sensors.post(datagram) }

    wait(2s)
    expect sensors.ask("".pad_end(9000)) == ""
    expect logged(since) == ["datagram too long", "datagram ignored reason:unreadable text:hello"]
  })
}
