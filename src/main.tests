// These tests run the real main on a simulated network and clock.
import json
import tasks
import server/scenarios { checkpoint, send_sigterm, udp_connect_to, wait, write_bytes }

with scenarios

fn with_server(flags: [Str] = [], scenario: fn()) {
  scenarios.run(main, settings: ["--port", "8090"] + flags, scenario)
}

// Sends a datagram from the named client, and returns the reply, which is empty if there's none.
fn send(client: Str, datagram: Str) -> Text {
  udp_connect_to(client, 8090)
  write_bytes(client, datagram, 1s).bytes().utf8_lossy().trim_end()
}

test "clients share one catalog, and each reply has its request's id" {
  with_server(() => {
    expect send("ann", `{"id":"1","op":"add_part","part":"screw","grams":2.5}`)
      == `{"id":"1","ok":true,"result":{}}`
    expect send("bob", `{"id":"2","op":"add_part","part":"screw","grams":3}`)
      == `{"id":"2","ok":false,"error":"name_taken","message":"that name is already in use"}`
  })
}

test "a bad request is told which field is wrong" {
  with_server(() => {
    for (request, field) in [
      (`{"id":"1","op":"dance"}`, "op"),
      (`{"id":"1","op":"add_part","part":"screw"}`, "grams"),
      (`{"id":"1","op":"add_part","part":"screw","grams":0}`, "grams"),
      (`{"id":"1","op":"add_part","part":"a b","grams":1}`, "part"),
      (`{"id":"1","op":"add_part","part":"screw","grams":1,"color":2}`, "color"),
      (`{"id":"1","op":"order_up_to","bin":"A","count":30,"cautious":"yes"}`, "cautious"),
    ] {
      reply = send("ann", request)
      expect reply.starts_with(`{"id":"1","ok":false,"error":"bad_request"`)
      expect reply.contains(field)
    }
  })
}

test "a datagram that isn't a request gets no reply" {
  with_server(() => {
    for datagram in ["hello", "[]", `{"ok":false,"error":"bad_request"}`] {
      expect send("ann", datagram) == ""
    }
  })
}

test "a request of 1,024 bytes is answered, and a longer one gets no reply" {
  with_server(() => {
    request = `{"op":"bins"}`
    expect send("ann", request.pad_end(1024)) == `{"ok":true,"result":{"latest":0,"bins":[]}}`
    expect send("ann", request.pad_end(1025)) == ""
  })
}

test "the server stops when it's told to" {
  with_server(() => {
    since = checkpoint()
    send_sigterm()
    expect since.exit_codes() == [0] and checkpoint().at - since.at < 1000
  })
}

// ## Repeats and races

const done = `{"ok":true,"result":{}}`

// Bin A has ten screws, and the rack has learned them.
fn with_screws(flags: [Str] = [], scenario: fn()) {
  with_server(flags, () => {
    expect send("setup", `{"op":"add_part","part":"screw","grams":2.5}`) == done
    expect send("setup", `{"op":"add_bin","bin":"A","part":"screw"}`) == done
    expect send("setup", `{"op":"put","bin":"A","count":10}`) == done
    expect send("setup", `{"op":"advance","seconds":5}`) == done
    expect send("setup", `{"op":"learn","bin":"A","count":10}`) == done
    scenario()
  })
}

// With "peek" it's the real count, and with "bin" it's the rack's.
fn count_by(op: Str) -> Int {
  json.parse(send("reader", "\{\"op\":\"{op}\",\"bin\":\"A\"}")).at("result").at("count").int()
}

test "copies of a command that arrive together or late, from any socket, take parts once" {
  with_screws(["--manual-clock"], () => {
    request = `{"id":"t1","op":"take","bin":"A","count":3}`
    replies = simulate(only: [], () => tasks.map_index(3, i => send("socket-{i}", request)))
    expect replies.all(reply => reply == `{"id":"t1","ok":true,"result":{}}`)

    wait(55s)
    expect send("late", request) == replies[0]
    expect count_by("peek") == 7
  })
}

test "a refused command stays refused, and its id can't be used for another" {
  with_screws(() => {
    request = `{"id":"t1","op":"take","bin":"A","count":11}`
    expect send("ann", request).contains("not_enough")
    expect send("ann", `{"op":"put","bin":"A","count":1}`) == done
    expect send("ann", request).contains("not_enough")
    expect send("ann", `{"id":"t1","op":"take","bin":"A","count":1}`).contains("id_reused")
    expect count_by("peek") == 11
  })
}

test "an id is free again after a minute, and a later command's is still remembered" {
  with_screws(["--manual-clock"], () => {
    first = `{"id":"t1","op":"take","bin":"A","count":1}`
    second = `{"id":"t2","op":"take","bin":"A","count":3}`
    expect send("ann", first).contains(`"ok":true`)
    wait(40s)
    expect send("ann", second).contains(`"ok":true`)
    wait(40s)
    for request in [first, second, first] { expect send("ann", request).contains(`"ok":true`) }

    expect count_by("peek") == 5
  })
}

test "a query is answered afresh, even with an id that it has had before" {
  with_screws(["--manual-clock"], () => {
    query = `{"id":"q","op":"bin","bin":"A"}`
    for (move, count) in [
      (`{"op":"put","bin":"A","count":10}`, 20),
      (`{"op":"take","bin":"A","count":3}`, 17),
    ] {
      expect send("ann", move) == done
      expect send("ann", `{"op":"advance","seconds":5}`) == done
      expect json.parse(send("ann", query)).at("result").at("count").int() == count
    }
  })
}

test "when clients reach for the same parts at once, only as many as there are get taken" {
  with_screws(() => {
    replies = simulate(only: [], () => tasks.map_index(3, i => {
      send("client-{i}", "\{\"id\":\"t{i}\",\"op\":\"take\",\"bin\":\"A\",\"count\":4}")
    }))

    expect replies.count(reply => reply.contains(`"ok":true`)) == 2
    expect send("reader", `{"op":"advance","seconds":5}`) == done
    expect count_by("peek") == 2 and count_by("bin") == 2
  })
}

test "when clients receive or cancel at once, only one does, and retries order nothing" {
  with_screws(["--manual-clock"], () => {
    expect send("setup", `{"op":"put","bin":"A","count":2}`) == done
    expect send("setup", `{"op":"advance","seconds":5}`) == done
    expect send("setup", `{"op":"reorder_at","bin":"A","count":20}`) == done
    expect send("setup", `{"op":"order_up_to","bin":"A","count":30}`) == done
    for (op, fields, refusal) in [
      ("receive", `"event":2,"count":2,"order":1`, "already_received"),
      ("cancel_order", `"order":1`, "order_closed"),
    ] {
      // Two clients each send their request twice.
      replies = simulate(only: [], () => tasks.map_index(4, i => {
        send("socket-{i}", "\{\"id\":\"{op}{i % 2}\",\"op\":\"{op}\",{fields}}")
      }))

      expect replies[..2] == replies[2..]
      expect replies.count(reply => reply.contains(`"ok":true`)) == 2
      expect replies.count(reply => reply.contains(refusal)) == 2
    }

    orders = send("reader", `{"op":"orders"}`)
    expect orders.count("status") == 2
    expect orders.contains(`"quantity":18,"received":2,"outstanding":0,"status":"cancelled"`)
    expect orders.contains(`"quantity":18,"received":0,"outstanding":18,"status":"open"`)
  })
}

// ## The clock

test "readings settle by themselves, unless the clock is manual" {
  is_manual = each(false, true)
  flags: List<Str> = if is_manual { ["--manual-clock"] } else { [] }
  with_screws(flags, () => {
    expect send("ann", `{"op":"take","bin":"A","count":3}`) == done
    expect count_by("bin") == 10
    wait(3s)
    expect count_by("bin") == if is_manual { 10 } else { 7 }
  })
}
