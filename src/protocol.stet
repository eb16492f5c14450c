// The datagrams. Each is one line of ASCII words, as README.md describes.
import ./curtain { Phase }

pub const max_datagram_size = 512

pub type Request = status(number: Int)

pub data Answer { number: Int, phase: Phase }

pub fn parse_request(datagram: [u8]) -> Request? {
  match (try datagram.utf8()).words().list() {
    ["status", number] => :status(try number.parse_digits(10))
    else => none
  }
}

// A reply never parses as a request, so two supervisors can't be set answering each other.
pub fn format_reply(request: Request, answer: Answer) -> Text {
  name = match request {
    :status(_) => "status"
  }

  "{name} {answer.number} ok {line_state(answer.phase)}\n"
}

fn line_state(phase: Phase) -> Text {
  match phase {
    :tripped(cause) => "tripped {cause.name}"
  }
}
