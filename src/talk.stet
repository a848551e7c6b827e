// Receives datagrams, and answers each request with one datagram.
import json
import net
import shared_state
import tasks
import ./commands
import ./protocol
import ./refusal { Refusal }
import ./state { Shared }

const max_request_size = 1024

data Datagram { sender: net.Peer, bytes: List<u8> }

// Returns true if it was canceled, and false if the socket failed.
pub fn serve(socket: net.Socket) -> Bool {
  tasks.workers<Datagram>(
    limits: tasks.request_limits,
    () => next_datagram(socket),
    datagram => answer(socket, datagram),
  )
  tasks.is_canceled()
}

fn next_datagram(socket: net.Socket) -> tasks.Next<Datagram> {
  var bytes = List<u8>()
  match Udp.receive(socket, edit bytes, max_request_size) {
    :ok(_, sender) => :ok(Datagram { sender, bytes })
    :refused | :timed_out => :not_yet
    :closed | :canceled | :malformed => :done
  }
}

fn answer(socket: net.Socket, datagram: Datagram) {
  // Two servers that answered each other's errors would never stop.
  if not protocol.is_request(datagram.bytes) { return }

  reply = carry_out(protocol.parse(datagram.bytes)) catch e {
    match e {
      json.Error(why) => protocol.failure_reply(datagram.bytes, "bad_request", why.public_message())
      Refusal(why) => protocol.failure_reply(datagram.bytes, why.name, why.message)
    }
  }

  _ = Udp.reply(socket, datagram.sender, reply)  // If it's lost, the client asks again.
}

fn carry_out(request: protocol.Request) -> Text {
  body = shared_state.change(Shared, (state, _) => commands.run(edit state, request.op.value))
  protocol.success_reply(request.id, body)
}
