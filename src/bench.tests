// Helpers that drive the server's state with requests, and leave out the network.
import json
import ./commands
import ./protocol
import ./refusal { Refusal }
import ./state { State }

pub data Bench { state: State, last_seen: Int = 0 }

// The catalog has a screw, a nut that weighs no whole number of screws, and a bolt that weighs two.
pub fn Bench.new(seed: Int = 1) -> Bench {
  var bench = Bench { state: State("test", seed) }
  bench.send("add_part", `"part":"screw","grams":2.5`)
  bench.send("add_part", `"part":"nut","grams":3.7`)
  bench.send("add_part", `"part":"bolt","grams":5`)
  bench
}

// Returns the reply's result. As in the server, a refused request changes nothing.
pub fn Bench.send(edit self, op: Str, fields: Str = "") -> ignorable Text {
  request = protocol.parse("\{\"op\":\"{op}\"{if fields == "" { "" } else { "," }}{fields}}")
  var draft = copy @state
  commands.run(edit draft, request.op.value)
  @state = draft
  commands.result_of(@state, request.op.value).json()
}

// Sends a request about one bin.
pub fn Bench.on(edit self, bin: Str, op: Str, fields: Str = "") -> ignorable Text {
  @send(op, "\"bin\":\"{bin}\"{if fields == "" { "" } else { "," }}{fields}")
}

pub fn Bench.real_count(edit self, bin: Str) -> Int {
  json.parse(@on(bin, "peek")).at("count").int()
}

pub fn Bench.wait(edit self, seconds: Int = 5) { @send("advance", "\"seconds\":{seconds}") }

// Sends a request that has a bin and a count, and waits for the scale to settle.
pub fn Bench.act(edit self, bin: Str, op: Str, count: Int) {
  @on(bin, op, "\"count\":{count}")
  @wait()
}

// The same, for a part that may not be the bin's own.
pub fn Bench.move(edit self, bin: Str, op: Str, count: Int, part: Str) {
  @on(bin, op, "\"count\":{count},\"part\":\"{part}\"")
  @wait()
}

// Adds a bin, and teaches the rack its part from a sample of `count`.
pub fn Bench.open(edit self, bin: Str, part: Str, count: Int, drift: Int = 500) {
  @on(bin, "add_bin", "\"part\":\"{part}\",\"drift_mg_per_celsius\":{drift}")
  @act(bin, "put", count)
  @act(bin, "learn", count)
}

// Adds a bin, and zeroes it with one of a new part, "liner", in it.
pub fn Bench.add_lined_bin(edit self, bin: Str, part: Str, liner_grams: Int) {
  @send("add_part", "\"part\":\"liner\",\"grams\":{liner_grams}")
  @on(bin, "add_bin", "\"part\":\"{part}\"")
  @move(bin, "put", 1, "liner")
  expect @on(bin, "zero") fails Refusal.not_empty
  @on(bin, "zero", `"no_parts":true`)
}

pub fn Bench.order_cautiously(edit self, bin: Str, target: Int) {
  @on(bin, "order_up_to", "\"count\":{target},\"cautious\":true")
}

// Puts in some of a bin's own parts, and returns the number of their addition.
pub fn Bench.deliver(edit self, bin: Str, count: Int) -> Int {
  @act(bin, "put", count)
  @latest("addition")
}

pub fn Bench.receive(edit self, event: Int, count: Int, order: Int? = none) {
  for_order = if order is some(number) { ",\"order\":{number}" } else { "" }
  @send("receive", "\"event\":{event},\"count\":{count}{for_order}")
}

// ## Racks to start from
// Each has been polled, so there's no news.

// A has 20 screws.
pub fn one_bin(seed: Int = 1) -> Bench {
  var bench = Bench(seed)
  bench.open("A", "screw", 20)
  bench.poll()
  bench
}

// A has 20 screws, and B has bolts.
pub fn two_bins(bolts: Int = 20, seed: Int = 1) -> Bench {
  var bench = one_bin(seed)
  bench.open("B", "bolt", bolts)
  bench.poll()
  bench
}

// A has 20 screws, B has bolts, and C has 20 nuts.
pub fn three_bins(bolts: Int = 20, seed: Int = 1) -> Bench {
  var bench = two_bins(bolts, seed)
  bench.open("C", "nut", 20)
  bench.poll()
  bench
}

// ## Replies, as a client reads them

pub data Range { low: Int, high: Int, estimate: Int }

pub data SeenBin is json.Json {
  bin: Text,
  settled: Bool,
  grams: F64,
  part_grams: F64?,
  stray_grams: F64?,
  opening: Int?,
  count: Int?,
  range: Range?,
  reorder_at: Int?,
  level: Text?,
  order_up_to: Int?,
  pack: Int?,
  cautious: Bool?,
  on_order: Int?,
}

// The count as a range, even if it's exact.
pub fn SeenBin.counted(self) -> Range {
  match (@count, @range) {
    (some(count), none) => Range { low: count, high: count, estimate: count }
    (none, some(range)) if range.low < range.high => range
    else => panic("a learned bin has either a count or a range")
  }
}

pub fn Bench.bin(edit self, bin: Str) -> SeenBin { json.decode<SeenBin>(@on(bin, "bin")) }

data Listing is json.Json { bins: List<SeenBin>, next: Text? }

// Returns the bins on all of the pages.
pub fn Bench.bins(edit self, low_only: Bool = false) -> List<SeenBin> {
  var bins = List<SeenBin>(), after = ""
  loop {
    page = json.decode<Listing>(@send("bins", "\"low_only\":{low_only}{after}"))
    bins.extend(page.bins)
    next = page.next else return bins
    after = ",\"after\":\"{next}\""
  }
}

pub data SeenOrder {
  order: Int,
  bin: Text,
  part: Text,
  seconds: F64,
  quantity: Int,
  received: Int,
  outstanding: Int,
  status: Text,
}

data OrderListing is json.Json { orders: List<SeenOrder>, next: Int? }

// Returns the orders on all of the pages.
pub fn Bench.orders(edit self, open_only: Bool = false) -> List<SeenOrder> {
  var orders = List<SeenOrder>(), after = 0
  loop {
    page = json.decode<OrderListing>(@send("orders", "\"open_only\":{open_only},\"after\":{after}"))
    orders.extend(page.orders)
    after = page.next else return orders
  }
}

// Describes each order.
pub fn Bench.progress(edit self) -> List<Text> {
  @orders().map(order => "{order.status}, {order.received} in, {order.outstanding} to come")
}

pub data SeenEvent {
  number: Int,
  seconds: F64,
  bin: Text,
  part: Text,
  kind: Text,
  change: Int,
  change_range: Range?,
  count: Int?,
  level: Text?,
  grams: F64?,
  origin: SeenOrigin?,
  event: Int?,
  order: Int?,
  quantity: Int?,
}

pub data SeenOrigin { bin: Text, part: Text, count: Int?, evidence: Text }
data Page is json.Json { latest: Int, events: List<SeenEvent> }

// Returns the events on all of the pages, whether or not they've been polled.
pub fn Bench.events(edit self, after: Int = 0) -> List<SeenEvent> {
  var events = List<SeenEvent>()
  loop {
    page = json.decode<Page>(@send("events", "\"after\":{events.last()?.number else after}"))
    if page.events.is_empty() { return events }
    events.extend(page.events)
  }
}

// Returns the events since the last poll.
pub fn Bench.poll(edit self) -> ignorable List<SeenEvent> {
  events = @events(after: @last_seen)
  if events.last() is some(event) { @last_seen = event.number }
  events
}

// Polls, and returns the number of the latest event of this kind.
pub fn Bench.latest(edit self, kind: Str) -> Int {
  @poll().last_where(event => event.kind == kind)?.number else panic("expected such an event")
}

// Polls, and describes the events in one line.
pub fn Bench.news(edit self) -> Text { @poll().map(event => event.summary()).join(", ") }

fn SeenEvent.summary(self) -> Text {
  var summary = "{@bin} {@level else @kind}"
  if @change != 0 { summary.add(" {@change}") }
  if @origin is some(origin) { summary.add(" from {origin.bin} ({origin.evidence})") }
  if @order is some(order) { summary.add(" #{order}") }
  if @quantity is some(quantity) { summary.add(" for {quantity}") }
  summary
}
