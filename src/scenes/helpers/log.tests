// Reads the server's log.
import time
import server/scenarios { Checkpoint }

// Returns the log's lines without their times and levels, as in `tripped cause:startup`.
pub fn logged(since: Checkpoint) -> List<Text> {
  since.log_lines().map(line => {
    (_, rest) = line.cut_text(`"msg":`)
    (rest else panic("not a log record: {line}")).replace(`"`, "").replace(",", " ").trim_chars("}")
  })
}

pub fn log_times(since: Checkpoint) -> List<Moment> {
  since.log_lines().filter_map(line => time.parse(try line.split('"').get(3)))
}

// The time from the log's first line to its second, by their timestamps.
pub fn first_gap(since: Checkpoint) -> Duration {
  times = log_times(since)
  times[1] - times[0]
}
