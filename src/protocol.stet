// The datagrams. Each is one line of ASCII words, as README.md describes.
import ./curtain { Attention, Outcome, Phase }
import ./sensors { Level, Reading, Sensor, SequenceNumber }

pub const max_datagram_size = 512
const max_listed_sensors = 10

// The panel has a port of its own, so that a firewall can keep resets from the sensors' network.
pub type Listener = sensors | panel

pub type Request =
  | report(Sensor, Reading)
  | reset(SequenceNumber)
  | status(SequenceNumber)  // The reply repeats the number, so that a late one can be told apart.
  | sensors(SequenceNumber)

pub fn Request.number(self) -> SequenceNumber {
  match self {
    :report(_, reading) => reading.number
    :reset(number) | :status(number) | :sensors(number) => number
  }
}

pub data Answer {
  outcome: Outcome,
  phase: Phase,
  attention: List<Attention> = [],  // Only `sensors` asks for this.
}

pub fn parse_request(datagram: [u8]) -> Request? {
  claim never panics

  match (try datagram.utf8()).words().list() {
    ["status", number] => :status(try number.parse_digits(10))
    ["sensors", number] => :sensors(try number.parse_digits(10))
    ["reset", number] => :reset(try number.parse_digits(10))
    [label, number, level] => {
      reading = Reading { number: try number.parse_digits(10), level: try Level.from_name(level) }
      :report(try Sensor.from_label(label), reading)
    }
    else => none
  }
}

// A reply never parses as a request, so two supervisors can't be set answering each other.
pub fn format_reply(request: Request, answer: Answer) -> Text {
  claim never panics

  // The line's controller acts on this word alone.
  claim result.words().get(3) == match answer.phase {
    :tripped(_) => "tripped"
    :muted(_) => "muted"
    :guarding | :entering(_, _) => "guarding"
  }

  // The cause ends the reply, unless a list of sensors follows it.
  claim if answer.phase is :tripped(cause) {
    if request is :sensors(_) and not answer.attention.is_empty() {
      result.words().get(4) == cause.name
    } else {
      result.ends_with(" tripped {cause.name}\n")
    }
  }

  // It also has to tell the reply to its latest poll from an earlier one.
  claim if (request, answer.outcome) is (:status(asked), :accepted) {
    result.starts_with("status {asked} ok ")
  }

  name: Text = match request {
    :report(sensor, _) => sensor.label()
    :reset(_) => "reset"
    :status(_) => "status"
    :sensors(_) => "sensors"
  }

  number = request.number()
  state = line_state(answer.phase)
  list: Text = if request is :sensors(_) { sensor_list(answer.attention) } else { "" }
  match answer.outcome {
    :accepted => "{name} {number} ok {state}{list}\n"
    :ignored(highest) => "{name} {highest} ignored {state}{list}\n"
    :refused(_) => "{name} {number} refused {state}{list}\n"
  }
}

fn sensor_list(attention: [Attention]) -> Text {
  var list = ""
  for item in attention.first_items(max_listed_sensors) {
    list.add(" {item.sensor.label()}:{item.problem.name}")
  }

  if attention.size > max_listed_sensors { list.add(" more:{attention.size - max_listed_sensors}") }
  list
}

fn line_state(phase: Phase) -> Text {
  match phase {
    :guarding | :entering(_, _) => "guarding"
    :muted(_) => "muted"
    :tripped(cause) => "tripped {cause.name}"
  }
}
