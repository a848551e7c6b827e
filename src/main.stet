// shelves --port PORT [--seed N] [--manual-clock]
//
// A UDP server that simulates a rack of bins on scales. README.md describes its protocol.
//
// It listens only on this machine. Nobody signs in, and on an open network a sender's address can
// be forged, so its replies could be used to flood someone else.
import cli
import codec
import io
import net
import serving
import shared_state
import tasks
import ./datasheet { tick_ms }
import ./state { Shared }
import ./talk

data Options is cli.Cli {
  port: net.Port,      // where to listen, on this machine
  seed: Int = 1,       // decides the simulation's random numbers
  manual_clock: Bool,  // time passes only when a request makes it
}

// A tick that's late isn't made up for, since the rack measures time only in ticks.
fn keep_time() {
  while tasks.sleep(Duration.from_ms(tick_ms)) is :woke {
    shared_state.change(Shared, (state, _) => state.tick())
  }
}

// Returns true if it was canceled, and false if the socket failed.
fn serve(socket: net.Socket, manual_clock: Bool) -> Bool {
  if manual_clock {
    talk.serve(socket)
  } else {
    tasks.cancel_when(() => talk.serve(socket), keep_time)
  }
}

// The exit code is 2 for a bad option, and 1 for any other failure.
fn main() -> u8 {
  options = cli.read<Options>("shelves") catch e { return cli.report(e) }
  _serving = serving.begin()
  socket = net.listen_udp("127.0.0.1", options.port) catch e { return io.report(1, "shelves: {e}") }
  Console.line("ready")
  with Shared = state.new(codec.hex(Random.bytes(8)), options.seed) {
    was_told_to_stop = tasks.cancel_when(
      () => serve(socket, options.manual_clock),
      () => { _ = Signal.wait_for_term() },
    )
    if was_told_to_stop { 0 } else { io.report(1, "shelves: the socket failed") }
  }
}
