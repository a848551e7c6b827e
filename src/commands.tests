// Requests that act on the simulated shelves, and those that poll the rack.
import ./bench { Bench, one_bin, three_bins }
import ./refusal { Refusal }

// ## The simulated shelves

test "parts are put into a bin and taken out" {
  var bench = Bench()
  bench.on("A", "add_bin", `"part":"screw"`)
  bench.on("A", "put", `"count":10`)
  bench.on("A", "put", `"count":2,"part":"nut"`)
  bench.on("A", "take", `"count":3`)
  expect bench.real_count("A") == 7
  expect bench.on("A", "peek", `"part":"nut"`) == `{"count":2}`
}

test "what couldn't happen on real shelves is refused" {
  var bench = Bench()
  bench.on("A", "add_bin", `"part":"screw"`)
  bench.on("A", "put", `"count":10`)
  expect bench.on("A", "add_bin", `"part":"nut"`) fails Refusal.name_taken
  expect bench.on("B", "add_bin", `"part":"rivet"`) fails Refusal.no_such_part
  expect bench.on("B", "put", `"count":1`) fails Refusal.no_such_bin
  expect bench.on("A", "take", `"count":11`) fails Refusal.not_enough
  expect bench.on("A", "take", `"count":1,"part":"nut"`) fails Refusal.not_enough
  expect bench.on("A", "put", `"count":41000`) fails Refusal.too_heavy
}

// ## Polling for events

test "withdrawals and additions are reported with numbers" {
  var bench = one_bin()
  bench.act("A", "take", 3)
  bench.act("A", "put", 1)
  expect bench.poll().map(event => (event.number, event.change)) == [(2, -3), (3, 1)]
  expect bench.bin("A").opening == 20 and bench.bin("A").count == 18
  expect bench.send("events", `"after":2`)
    == `{"run":"test","latest":3,"events":[{"number":3,"seconds":18.4,"bin":"A","part":"screw",`
      + `"change":1,"kind":"addition"}]}`
  expect bench.send("events", `"after":4`) fails Refusal.no_such_event
}

test "a long history comes in pages, with no gaps" {
  var bench = one_bin()
  for _ in 0..45 { bench.act("A", "put", 1) }

  expect bench.send("events").count(`"number"`) == 20
  expect bench.poll().map(event => event.number) == List.filled_by(45, index => index + 2)
}

test "a full history refuses commands, and still reports what was under way" {
  var bench = one_bin()
  bench.on("A", "take", `"count":3`)
  bench.state.max_events = 1
  expect bench.act("A", "take", 1) fails Refusal.history_full
  bench.wait()
  expect bench.news() == "A withdrawal -3"
}

// ## Listing bins

data Named { bin: Text }
data Listing is Json { bins: List<Named>, next: Text? }

fn Bench.list(edit self, fields: Str) -> (List<Text>, Text?) {
  listing = json.decode<Listing>(@send("bins", fields))
  (listing.bins.map(named => named.bin), listing.next)
}

test "bins are listed in pages, and the low ones can be listed alone" {
  var bench = Bench()
  names = List.filled_by(22, index => "B{index}")
  for name in names { bench.open(name, "screw", 5) }

  bench.act("B21", "take", 5)
  expect bench.list("") == (copy names[..20], some("B19"))
  expect bench.list(`"after":"B19"`) == (["B20", "B21"], none)
  expect bench.list(`"low_only":true`) == (["B21"], none)
}

test "a bin that isn't learned isn't listed as low, and a page can only follow a real bin" {
  var bench = three_bins()
  bench.on("D", "add_bin", `"part":"screw"`)
  bench.act("D", "put", 10)
  expect bench.list(each(`"low_only":true`, `"after":"D"`)) == ([], none)
  expect bench.list(`"after":"Z"`) fails Refusal.no_such_bin
}
