// shelves --port PORT [--seed N]
//
// A UDP server that simulates a rack of bins on scales. README.md describes its protocol.
//
// It listens only on this machine. Nobody signs in, and on an open network a sender's address can
// be forged, so its replies could be used to flood someone else.
import cli
import codec
import io
import net
import serving
import tasks
import ./state { Shared }
import ./talk

data Options is cli.Cli {
  port: net.Port,  // where to listen, on this machine
  seed: Int = 1,   // decides the simulation's random numbers
}

// The exit code is 2 for a bad option, and 1 for any other failure.
fn main() -> u8 {
  options = cli.read<Options>("shelves") catch e { return cli.report(e) }
  _serving = serving.begin()
  socket = net.listen_udp("127.0.0.1", options.port) catch e { return io.report(1, "shelves: {e}") }
  Console.line("ready")
  with Shared = state.new(codec.hex(Random.bytes(8)), options.seed) {
    was_told_to_stop =
      tasks.cancel_when(() => talk.serve(socket), () => { _ = Signal.wait_for_term() })
    if was_told_to_stop { 0 } else { io.report(1, "shelves: the socket failed") }
  }
}
