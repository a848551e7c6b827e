// Helpers that drive the server's state with requests, and leave out the network.
import json
import ./commands
import ./protocol
import ./state { State }

pub data Bench { state: State }

// The catalog has a screw, a nut that weighs no whole number of screws, and a bolt that weighs two.
pub fn Bench.new(seed: Int = 1) -> Bench {
  var bench = Bench { state: State(seed) }
  bench.send("add_part", `"part":"screw","grams":2.5`)
  bench.send("add_part", `"part":"nut","grams":3.7`)
  bench.send("add_part", `"part":"bolt","grams":5`)
  bench
}

// Returns the reply's result. As in the server, a refused request changes nothing.
pub fn Bench.send(edit self, op: Str, fields: Str = "") -> ignorable Text {
  request = protocol.parse("\{\"op\":\"{op}\"{if fields == "" { "" } else { "," }}{fields}}")
  var draft = copy @state
  reply = commands.run(edit draft, request.op.value).json()
  @state = draft
  reply
}

// Sends a request about one bin.
pub fn Bench.on(edit self, bin: Str, op: Str, fields: Str = "") -> ignorable Text {
  @send(op, "\"bin\":\"{bin}\"{if fields == "" { "" } else { "," }}{fields}")
}

pub fn Bench.real_count(edit self, bin: Str) -> Int {
  json.parse(@on(bin, "peek")).at("count").int()
}

pub fn Bench.wait(edit self, seconds: Int = 5) { @send("advance", "\"seconds\":{seconds}") }
