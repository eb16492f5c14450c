// Supervises the muting of a light curtain. README.md has the protocol.
import cli
import error
import net
import serving
import tasks
import server/mailbox
import ./listeners
import ./supervisor { Requests }

// Lets pallets through a light curtain, and trips the line for anything else.
data Options is cli.Cli {
  sensors: net.Address,  // where the lamps and the beams send their events
}

// The exit code is 2 for a bad option, and 1 for any other failure.
fn main() {
  options = cli.read<Options>("muting-supervisor")
  _serving = serving.begin()
  sensors = net.listen_udp(options.sensors.host, options.sensors.port)
  Console.line("ready")

  // Whichever of these tasks ends first stops the others.
  with Requests = mailbox.new() {
    stopped = tasks.cancel_when(
      () => Signal.wait_for_term(),
      () => tasks.cancel_when(() => supervisor.run(), () => listeners.serve(sensors)),
    )
    if stopped is not :stop { fail error.other("a socket failed") }
  }
}
