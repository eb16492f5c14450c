// Supervises the muting of a light curtain. README.md has the protocol.
import cli
import error
import logging
import net
import serving
import tasks
import server/mailbox
import ./backlog { Backlog }
import ./curtain { Settings, TimeLimit }
import ./journal
import ./listeners
import ./sensors { BeamNumber }
import ./supervisor { Requests }
import ./warnings

// Every request and every reply passes through `listeners.serve` and `supervisor.run`, and so meets
// their claims.
claim never uses Udp except [net.listen_udp, listeners.serve]
claim never uses mailbox.call except [listeners.serve]
claim never uses Requests.reply except [supervisor.run]

// Only a listener says that it has caught up, and only the supervisor takes those times.
claim never uses Backlog.note_catch_up except [listeners.receive_in_turn]
claim never uses Backlog.take_catch_ups except [supervisor.run]

// Lets pallets through a light curtain, and trips the line for anything else.
data Options is cli.Cli {
  sensors: net.Address,          // where the lamps and the beams send their events
  panel: net.Address,            // where the reset panel sends its resets
  beams: BeamNumber,             // how many beams the curtain has
  a2_window: TimeLimit,          // the longest time from A1's break to A2's
  b1_window: TimeLimit,          // the longest time from A2's break to B1's
  b2_window: TimeLimit,          // the longest time from B1's break to B2's
  max_muting: TimeLimit,         // the longest that the curtain may stay muted
  max_stall: TimeLimit = 200ms,  // the longest that the supervisor may be held up
  max_gap: TimeLimit = 300ms,    // the longest that one load may leave every beam clear
  max_silence: TimeLimit?,       // the longest that a sensor may go without a new number
}

fn Options.settings(self) -> Settings {
  Settings {
    beams: @beams,
    a2_window: @a2_window,
    b1_window: @b1_window,
    b2_window: @b2_window,
    max_muting: @max_muting,
    max_stall: @max_stall,
    max_gap: @max_gap,
    max_silence: @max_silence,
  }
}

// The exit code is 2 for a bad option, and 1 for any other failure.
fn main() {
  options = cli.read<Options>("muting-supervisor")
  _serving = serving.begin()

  // Datagrams can wait from the moment that a socket opens, so a hold-up counts from before then.
  began = Clock.monotonic()
  sensor_socket = net.listen_udp(options.sensors.host, options.sensors.port)
  panel_socket = net.listen_udp(options.panel.host, options.panel.port)
  Console.line("ready")

  with Log = logging.JsonLogger.new(), Requests = mailbox.new() {
    stopped = tasks.cancel_when(
      () => Signal.wait_for_term(),
      () => serve(options.settings(), began, sensor_socket, panel_socket),
    )
    if stopped is not :stop { fail error.other("a socket failed") }
  }
}

// If one task ends, so do the others. A supervisor that can't hear the beams mustn't go on saying
// that the line may run.
fn serve(
  settings: Settings,
  began: MonotonicTime,
  sensor_socket: net.Socket,
  panel_socket: net.Socket,
) {
  // A flood of datagrams mustn't crowd the trips out of the log. So each line is for the start, a
  // change of phase, a `curtain entered` or a forgotten beam, or is a warning whose pace is
  // limited.
  claim never uses Log except [
    journal.record_start,
    journal.record_change,
    journal.record_entry,
    journal.record_forgotten,
    warnings.Pacer.warn,
  ]

  tasks.cancel_when(
    () => supervisor.run(settings, began),
    () => {
      tasks.cancel_when(
        () => listeners.serve(:sensors, sensor_socket, settings),
        () => listeners.serve(:panel, panel_socket, settings),
      )
    },
  )
}
