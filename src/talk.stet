// Receives datagrams, and answers each request with one datagram.
import json
import net
import shared_state
import tasks
import ./commands
import ./protocol
import ./receipts { Outcome }
import ./refusal { Refusal }
import ./state { Shared }
import ./units { Name }

const max_request_size = 1024

data Datagram { sender: net.Peer, bytes: List<u8> }

// Returns true if it was canceled, and false if the socket failed.
pub fn serve(socket: net.Socket) -> Bool {
  tasks.workers<Datagram>(
    limits: tasks.request_limits,
    () => next_datagram(socket),
    datagram => answer(socket, datagram),
  )
  tasks.is_canceled()
}

fn next_datagram(socket: net.Socket) -> tasks.Next<Datagram> {
  var bytes = List<u8>()
  match Udp.receive(socket, edit bytes, max_request_size) {
    :ok(_, sender) => :ok(Datagram { sender, bytes })
    :refused | :timed_out => :not_yet
    :closed | :canceled | :malformed => :done
  }
}

fn answer(socket: net.Socket, datagram: Datagram) {
  // Two servers that answered each other's errors would never stop.
  if not protocol.is_request(datagram.bytes) { return }

  reply = carry_out(protocol.parse(datagram.bytes)) catch e {
    match e {
      json.Error(why) => protocol.failure_reply(datagram.bytes, "bad_request", why.public_message())
      Refusal(why) => protocol.failure_reply(datagram.bytes, why.name, why.message)
    }
  }

  _ = Udp.reply(socket, datagram.sender, reply)  // If it's lost, the client asks again.
}

fn carry_out(request: protocol.Request) -> Text {
  op = request.op.value
  if not op.is_query() {
    match request.id {
      some(id) => if run_once(id, op) is :refused(why) { fail why }
      none => shared_state.change(Shared, (state, _) => commands.run(edit state, op))
    }
  }

  protocol.success_reply(
    request.id,
    shared_state.read(Shared, state => commands.result_of(state, op)),
  )
}

// Nothing here may wait, or a second copy of the datagram could get in before the receipt does.
fn run_once(id: Name, op: protocol.Op) -> Outcome {
  // **Retries.** A command runs only if it has no receipt, and then it gets one.
  claim before commands.run(_, _) { last receipts.Receipts.look_up(id: id) returned none }
  claim after commands.run(_, _) returned _ { receipts.Receipts.add(id: id, outcome: :done) called }

  now = Clock.monotonic()
  earlier = shared_state.change(Shared, (state, _) => state.receipts.look_up(id, op, now))
  if earlier is some(outcome) { return outcome }

  shared_state.change(Shared, (state, _) => {
    commands.run(edit state, op)
    state.receipts.add(id, op, :done, now)
  }) catch why {
    // Without a receipt, a late copy could succeed after the client was told that it hadn't.
    shared_state.change(Shared, (state, _) => state.receipts.add(id, op, :refused(why), now))
    return :refused(why)
  }

  :done
}
