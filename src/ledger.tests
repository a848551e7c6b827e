// A client that keeps its own books from the events alone, and checks them against the rack.
import ./bench { Bench, SeenBin, SeenEvent, SeenOrder }

// `last_low` is the bin's `low` when its stock was last seen to change. The fewest parts that it
// may have been left with is that, or no less than its `low` if its weight has moved without a
// report.
data Account {
  opening: Int,
  count: Int,
  last_low: Int,
  stray_grams: F64 = 0.0,
  level: Text = "stocked",
}

pub type Ledger {
  accounts: Map<Text, Account> = Map(),
  events_seen: Int = 0,
  orders: List<SeenOrder> = [],
  unreceived: Set<Int> = Set(),
}

pub fn Ledger.new() -> Ledger { Ledger {} }

// Returns the events since the last audit. Every bin has to have been learned.
pub fn Ledger.audit(edit self, edit bench: Bench) -> ignorable List<SeenEvent> {
  events = bench.events(after: @events_seen)
  bins = bench.bins()
  for event in events {
    bin = bins.first_where(seen => seen.bin == event.bin) else panic("every bin is listed")
    if event.kind == "ordered" { @check_need_for(event, bin) }
    @enter(event)
    @enter_in_orders(event)
    @note_low(event, bin.counted().low)
  }

  expect bins.size == @accounts.size
  for bin in bins { @compare(bin) }

  expect bench.bins(low_only: true) == bins.filter(bin => bin.level != "stocked")
  expect bench.orders() == @orders
  expect bench.orders(open_only: true) == @orders.filter(order => order.status == "open")
  events
}

fn Ledger.enter(edit self, event: SeenEvent) {
  @events_seen += 1
  expect event.number == @events_seen
  if event.kind == "opened" {
    opening = event.count else panic("a bin opens with an exact count")
    expect not @accounts.has(event.bin)
    @accounts[event.bin] = Account { opening, count: opening, last_low: opening }
  }

  edit account = @accounts.get(event.bin) else panic("a bin's first event opens it")
  account.count += event.change
  expect account.count >= 0
  if event.grams is some(grams) {
    account.stray_grams += if event.kind == "cleared" { -grams } else { grams }
  }

  if event.level is some(level) {
    expect level != account.level
    account.level = level
  }
}

fn Ledger.enter_in_orders(edit self, event: SeenEvent) {
  if event.kind is "addition" | "misplaced" { @unreceived.add(event.number) }
  if event.event is some(gain) {
    expect @unreceived.has(gain)
    @unreceived.swap_remove(gain)
  }

  number = event.order else return
  if event.kind == "ordered" {
    quantity = event.quantity else panic("an order has a quantity")
    expect number == @orders.size + 1
    @orders.push(SeenOrder {
      order: number,
      bin: event.bin,
      part: event.part,
      seconds: event.seconds,
      quantity,
      received: 0,
      outstanding: quantity,
      status: "open",
    })

    return
  }

  edit order = @orders[number - 1]
  expect order.status == "open" and order.bin == event.bin
  if event.kind == "cancelled" {
    expect event.quantity == order.outstanding
    order.outstanding = 0
    order.status = "cancelled"
  } else {
    count = event.count else panic("a delivery has a count")
    order.received += count
    order.outstanding = max(order.outstanding - count, 0)
    if order.outstanding == 0 { order.status = "filled" }
  }
}

fn Ledger.note_low(edit self, event: SeenEvent, low: Int) {
  edit account = @accounts.get(event.bin) else panic("every bin has been opened")
  match event.kind {
    "level" | "ordered" | "cancelled" => {}
    "received" => account.last_low = max(account.last_low, low)
    else => account.last_low = low
  }
}

fn Ledger.on_order(self, bin: Str) -> Int {
  @orders.sum(order => if order.bin == bin { order.outstanding } else { 0 })
}

// What the bin's position may be. Only a cautious bin whose range has widened unreported has
// several.
fn Ledger.positions(self, bin: SeenBin) -> List<Int> {
  account = @accounts.get(bin.bin) else panic("every bin has been opened")
  on_order = @on_order(bin.bin)
  if bin.cautious == false { return [account.count + on_order] }
  low = bin.counted().low
  List.filled_by(max(account.last_low - low, 0) + 1, more => low + more + on_order)
}

// The bin's settings mustn't have changed since it ordered.
fn Ledger.check_need_for(self, ordered: SeenEvent, bin: SeenBin) {
  (some(reorder_at), some(target), some(pack), some(quantity)) =
    (bin.reorder_at, bin.order_up_to, bin.pack, ordered.quantity) else panic("a field is missing")
  expect target > 0 and quantity % pack == 0
  expect @positions(bin).any(position => {
    position <= reorder_at and target <= position + quantity < target + pack
  })
}

fn Ledger.compare(self, bin: SeenBin) {
  account = @accounts.get(bin.bin) else panic("every bin has been opened")
  range = bin.counted()
  expect bin.opening == account.opening and range.estimate == account.count
  expect bin.level == account.level

  // They're whole milligrams.
  expect ((bin.stray_grams else 0.0) - account.stray_grams).abs() < 0.0005

  reorder_at = bin.reorder_at else panic("a learned bin has a reorder point")
  expect (account.level == "stocked") == (range.low > reorder_at)
  if range.high <= reorder_at { expect account.level == "low" }
  if range.estimate > reorder_at { expect account.level != "low" }

  expect bin.on_order == @on_order(bin.bin)
  expect bin.order_up_to == 0 or @positions(bin).any(position => position > reorder_at)
}
