// The datagrams. Each is one line of ASCII words, as README.md describes.
import ./curtain { Attention, Outcome, Phase }
import ./sensors { Level, Reading, Sensor, SequenceNumber }

pub const max_datagram_size = 512
const max_listed_sensors = 10

// The panel has a port of its own, so that a firewall can keep resets from the sensors' network.
pub type Listener = sensors | panel

pub type Request =
  | report(Sensor, Reading)
  | reset(SequenceNumber)
  | forget(SequenceNumber, Sensor)
  | status(SequenceNumber)  // The reply repeats the number, so that a late one can be told apart.
  | sensors(SequenceNumber)

pub fn Request.number(self) -> SequenceNumber {
  match self {
    :report(_, reading) => reading.number
    :reset(number) | :forget(number, _) | :status(number) | :sensors(number) => number
  }
}

// What a listener passes on to the supervisor. Only a request gets a reply.
pub type Message = request(Request) | unreadable_break

pub data Answer {
  outcome: Outcome,
  phase: Phase,
  attention: List<Attention> = [],  // Only `sensors` asks for this.
}

pub fn parse_request(datagram: [u8]) -> Request? {
  claim never panics

  match (try datagram.utf8()).words().list() {
    ["status", number] => :status(try number.parse_digits(10))
    ["sensors", number] => :sensors(try number.parse_digits(10))
    ["reset", number] => :reset(try number.parse_digits(10))
    ["forget", number, label] => :forget(try number.parse_digits(10), try Sensor.from_label(label))
    [label, number, level] => {
      reading = Reading { number: try number.parse_digits(10), level: try Level.from_name(level) }
      :report(try Sensor.from_label(label), reading)
    }
    else => none
  }
}

// Whether a datagram that couldn't be parsed may have been meant to report a break.
pub fn mentions_break(datagram: [u8]) -> Bool {
  claim never panics

  datagram.contains("broken")
}

// A reply never parses as a request, so two supervisors can't be set answering each other.
pub fn format_reply(request: Request, answer: Answer) -> Text {
  claim never panics

  // The line's controller acts on this word alone.
  claim result.words().get(3) == match answer.phase {
    :tripped(_) => "tripped"
    :muted(_) => "muted"
    :guarding | :entering(_, _) => "guarding"
  }

  // The cause ends the reply, unless a list of sensors follows it.
  claim if answer.phase is :tripped(cause) {
    if (request, answer.outcome) is (:sensors(_), :accepted) and not answer.attention.is_empty() {
      result.words().get(4) == cause.name
    } else {
      result.ends_with(" tripped {cause.name}\n")
    }
  }

  // It also has to tell the reply to its latest poll from an earlier one.
  claim if (request, answer.outcome) is (:status(asked), :accepted) {
    result.starts_with("status {asked} ok ")
  }

  name: Text = match request {
    :report(sensor, _) => sensor.label()
    :reset(_) => "reset"
    :forget(_, _) => "forget"
    :status(_) => "status"
    :sensors(_) => "sensors"
  }

  number = request.number()
  state = line_state(answer.phase)
  match answer.outcome {
    :accepted if request is :sensors(_) and not answer.attention.is_empty() =>
      format_list_reply(number, answer.phase, sensor_list(answer.attention))
    :accepted | :entered(_) | :forgot(_) => "{name} {number} ok {state}\n"
    :ignored(highest) => "{name} {highest} ignored {state}\n"
    :refused(_) | :unforgettable => "{name} {number} refused {state}\n"
  }
}

// This is the only reply that goes on after the state, so it needs a proof of its own that the
// state is still the fourth word. It's apart from `format_reply` to keep that proof out of the way.
fn format_list_reply(number: SequenceNumber, phase: Phase, list: Str) -> Text {
  claim result.words().get(3) == line_state(phase).words().get(0)
  claim if phase is :tripped(cause) { result.words().get(4) == cause.name }

  // The prover can count the words of these two pieces, but not those of one long string.
  head = "sensors {number} ok"
  prove head.word_list().size == 3
  rest = "{line_state(phase)} {list}\n"
  "{head} {rest}"
}

fn sensor_list(attention: [Attention]) -> Text {
  listed = attention.first_items(max_listed_sensors)
  var words = listed.map(item => "{item.sensor.label()}:{item.problem.name}")
  if attention.size > listed.size { words.push("more:{attention.size - listed.size}") }
  words.join(" ")
}

fn line_state(phase: Phase) -> Text {
  claim match phase {
    :guarding | :entering(_, _) => result.words().get(0) == "guarding"
    :muted(_) => result.words().get(0) == "muted"
    :tripped(cause) => result.words().get(0) == "tripped" and result.words().get(1) == cause.name
  }

  match phase {
    :guarding | :entering(_, _) => "guarding"
    :muted(_) => "muted"
    :tripped(cause) => "tripped {cause.name}"
  }
}
