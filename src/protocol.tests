expect parse_request("B1 12 broken\r\n")
  == :report(:lamp(:b1), Reading { number: 12, level: :broken })

expect parse_request("beam4096 0 clear")
  == :report(:beam(4096), Reading { number: 0, level: :clear })

expect parse_request("reset 9223372036854775807") == :reset(Int.max_value())

test "every request reads back, whatever its number" (request: Request) {
  datagram = match request {
    :report(sensor, reading) => "{sensor.label()} {reading.number} {reading.level.name}"
    :reset(number) => "reset {number}"
    :forget(number, sensor) => "forget {number} {sensor.label()}"
    :status(number) => "status {number}"
    :sensors(number) => "sensors {number}"
  }

  expect parse_request(datagram) == request
}

test "a malformed datagram is no request" {
  expect parse_request(
    each(
      "",
      "reset",
      "reset -1",
      "reset 9223372036854775808",
      "reset 1 clear",
      "forget 1",
      "forget beam9",
      "forget -1 beam9",
      "forget 1 beam0",
      "forget 1 beam4097",
      "forget 1 clear",
      "forget 1 beam8 beam9",
      "sensors",
      "sensors -1",
      "sensors 1 clear",
      "A1 1",
      "A1 x clear",
      "A1 1 open",
      "A1 1 clear now",
      "a1 1 clear",
      "A3 1 clear",
      "beam 1 clear",
      "beam0 1 clear",
      "beam4097 1 clear",
    )
  ) is none
}

test "no reply can be taken for a request" (request: Request, answer: Answer) {
  expect parse_request(format_reply(request, answer)) is none
}

test "a reply tells its sender which request it's for, and what became of it" (
  request: Request,
  answer: Answer,
) {
  reply = format_reply(request, answer)
  [name, digits, outcome, ..] = reply.words().list() else panic("the reply is too short")
  number = digits.to_int()
  sent = match request {
    :report(sensor, reading) => {
      expect Sensor.from_label(name) == sensor
      reading.number
    }
    :reset(asked) | :forget(asked, _) | :status(asked) | :sensors(asked) => {
      expect name == request.name
      asked
    }
  }

  match answer.outcome {
    :accepted | :entered(_) | :forgot(_) => expect outcome == "ok" and number == sent
    :refused(_) | :unforgettable => expect outcome == "refused" and number == sent
    :ignored(highest) => expect outcome == "ignored" and number == highest
  }
}

test "ten sensors are listed, and any others are counted" {
  (count, ending) = each(
    (0, "sensors 7 ok guarding"),
    (1, "sensors 7 ok guarding A1:broken"),
    (10, " beam5:broken beam6:broken"),
    (11, " beam5:broken beam6:broken more:1"),
    (4100, " beam5:broken beam6:broken more:4090"),
  )
  attention = List.filled_by(count, at => Attention { sensor: Sensor.at(at), problem: :broken })
  reply = format_reply(:sensors(7), Answer { outcome: :accepted, phase: :guarding, attention })
  expect reply.ends_with("{ending}\n")
}
