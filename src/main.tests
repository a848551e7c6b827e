// These tests run the real main on a simulated network and clock.
import server/scenarios { checkpoint, send_sigterm, udp_connect_to, write_bytes }

with scenarios

fn with_server(scenario: fn()) { scenarios.run(main, settings: ["--port", "8090"], scenario) }

// Sends a datagram from the named client, and returns the reply, which is empty if there's none.
fn send(client: Str, datagram: Str) -> Text {
  udp_connect_to(client, 8090)
  write_bytes(client, datagram, 1s).bytes().utf8_lossy().trim_end()
}

test "clients share one catalog, and each reply has its request's id" {
  with_server(() => {
    expect send("ann", `{"id":"1","op":"add_part","part":"screw","grams":2.5}`)
      == `{"id":"1","ok":true,"result":{}}`
    expect send("bob", `{"id":"2","op":"add_part","part":"screw","grams":3}`)
      == `{"id":"2","ok":false,"error":"name_taken","message":"that name is already in use"}`
  })
}

test "a bad request is told which field is wrong" {
  with_server(() => {
    for (request, field) in [
      (`{"id":"1","op":"dance"}`, "op"),
      (`{"id":"1","op":"add_part","part":"screw"}`, "grams"),
      (`{"id":"1","op":"add_part","part":"screw","grams":0}`, "grams"),
      (`{"id":"1","op":"add_part","part":"a b","grams":1}`, "part"),
      (`{"id":"1","op":"add_part","part":"screw","grams":1,"color":2}`, "color"),
    ] {
      reply = send("ann", request)
      expect reply.starts_with(`{"id":"1","ok":false,"error":"bad_request"`)
      expect reply.contains(field)
    }
  })
}

test "a datagram that isn't a request gets no reply" {
  with_server(() => {
    for datagram in ["hello", "[]", `{"ok":false,"error":"bad_request"}`] {
      expect send("ann", datagram) == ""
    }
  })
}

test "the server stops when it's told to" {
  with_server(() => {
    since = checkpoint()
    send_sigterm()
    expect since.exit_codes() == [0] and checkpoint().at - since.at < 1000
  })
}
