// What clients are shown of the rack.
part proofs/books

import format { Flat }
import json { Json }
import ./rack/estimate { Estimate }
import ./rack/journal { Event }
import ./rack/level { Level }
import ./rack/orders { Order, Status }
import ./rack/origin { Evidence, Origin }
import ./rack/rack { Rack }
import ./refusal { Refusal }
import ./units { Grams, Name, Tenths }

const page_size = 20  // This keeps every reply under 8 KB.

type FineGrams = Decimal(6)

data Range { low: Int, high: Int, estimate: Int }

fn range_if_uncertain(count: Estimate) -> Range? {
  if count.low == count.high { return none }
  Range { low: count.low, high: count.high, estimate: count.best }
}

// An uncertain count has no `count`, so that a client can't mistake it for an exact one.
data CountView { count: Int? = none, range: Range? = none }

// **Ranges.** A single number is shown exactly when no other is possible.
spec fn CountView.shows(self, count: Estimate) -> Bool {
  if count.low == count.high {
    @count == count.best and @range is none
  } else {
    @count is none and @range == Range { low: count.low, high: count.high, estimate: count.best }
  }
}

fn of_count(count: Estimate) -> CountView {
  claim result.shows(count)

  range = range_if_uncertain(count) else return CountView { count: count.best }
  CountView { range }
}

// ## Bins

pub data BinView is Json {
  bin: Name,
  part: Name,
  settled: Bool,
  grams: Grams,
  part_grams: FineGrams? = none,
  opening: Int? = none,
  counted: Flat<CountView> = Flat(CountView {}),
  reorder_at: Int? = none,
  level: Level? = none,
  stray_grams: Grams? = none,
  order_up_to: Int? = none,
  pack: Int? = none,
  cautious: Bool? = none,
  on_order: Int? = none,
}

// Whether this has the bin's name and weight, and once it's learned, its opening count, its count,
// its level, how it orders and what's on order, and the weight of any strays.
spec fn BinView.shows(self, rack: Rack, index: Int) -> Bool {
  bin = rack.bins.get(index) else return false
  @bin == bin.name
    and @grams.units == bin.gauge.net_mg.best
    and (@stray_grams is not none) == bin.shows_strays()
    and (@stray_grams?.units else 0) == rack.journal.stray_mg_for(index)
    and if bin.stock is some(stock) {
      @opening == stock.opening
        and @counted.value.shows(stock.count)
        and @reorder_at == bin.reorder_at
        and @level == bin.level
        and @order_up_to == bin.target
        and @pack == bin.pack
        and @cautious == bin.is_cautious
        and @on_order == rack.journal.outstanding_for(index)
    } else {
      @opening is none and @counted.value == CountView {} and @level is none
    }
}

pub fn of_bin(rack: Rack, index: Int) -> BinView {
  require 0 <= index < rack.bins.size
  claim result.shows(rack, index)

  bin = rack.bins[index]
  var view = BinView {
    bin: bin.name,
    part: bin.part,
    settled: bin.gauge.is_settled(),
    grams: Grams.units(bin.gauge.net_mg.best),
  }

  if bin.stock is some(stock) {
    view.part_grams = FineGrams.units(stock.part_weight.ug.best)
    view.opening = stock.opening
    view.counted = Flat(of_count(stock.count))
    view.reorder_at = bin.reorder_at
    view.level = bin.level
    view.order_up_to = bin.target
    view.pack = bin.pack
    view.cautious = bin.is_cautious
    view.on_order = rack.journal.orders.on_order(index)
    if stock.strays.are_likely() { view.stray_grams = Grams.units(stock.strays.mg.best) }
  }

  view
}

// These counts include every event up to `latest`. `next` is the following page's `after`.
pub data BinPage is Json { latest: Int, bins: List<BinView>, next: Name? }

// The indexes in `from..to` of the bins that are asked for.
spec fn listed_bins(rack: Rack, from: Int, to: Int, low_only: Bool) -> List<Int> {
  range_list(from, to).filter(at => not low_only or rack.bins.get(at)?.level != :stocked)
}

pub fn bins_after(rack: Rack, after: Name?, low_only: Bool) -> BinPage {
  // **Low bins.** A page has the next bins in order, and `low_only` leaves out just the stocked
  // ones.
  claim succeeds == (after is none or rack.bins.any(bin => bin.name == after))
  claim if succeeds {
    first = rack.bins.find_where(bin => bin.name == after).map(at => at + 1) else 0
    rest = listed_bins(rack, first, rack.bins.size, low_only)
    result.latest == rack.journal.history.size
      and result.bins.size == min(rest.size, 20)
      and (every at, shown in result.bins { shown.shows(rack, rest[at]) })
      and if rest.size > 20 { result.next == result.bins[19].bin } else { result.next is none }
  }

  start = if after is some(name) { rack.index_of(name) + 1 } else { 0 }
  var wanted = List<Int>()
  for at in start..rack.bins.size {
    invariant wanted == listed_bins(rack, start, at, low_only)

    if not low_only or rack.bins[at].level is not :stocked { wanted.push(at) }
  }

  BinPage {
    latest: rack.journal.latest(),
    bins: wanted.first_items(page_size).map(at => of_bin(rack, at)),
    next: if wanted.size > page_size { rack.bins[wanted[page_size - 1]].name } else { none },
  }
}

// ## Events

type Kind =
  | opened
  | withdrawal
  | addition
  | correction
  | recount
  | level
  | misplaced
  | cleared
  | ordered
  | cancelled
  | received

data EventView {
  number: Int,
  seconds: Tenths,
  bin: Name,
  part: Name,
  change: Int,
  detail: Flat<Detail>,
}

data Detail {
  kind: Kind,
  change_range: Range? = none,
  level: Level? = none,
  counted: Flat<CountView> = Flat(CountView {}),
  grams: Grams? = none,
  origin: OriginView? = none,
  event: Int? = none,
  order: Int? = none,
  quantity: Int? = none,
}

data OriginView { bin: Name, part: Name, counted: Flat<CountView>, evidence: Evidence }

fn of_origin(rack: Rack, source: Origin) -> OriginView {
  OriginView {
    bin: rack.bins[source.bin].name,
    part: source.part,
    counted: Flat(of_count(source.count)),
    evidence: source.evidence,
  }
}

// Whether this names the event's bin, and has its change, and any level, count, grams or order.
spec fn EventView.tells_of(self, rack: Rack, event: Event) -> Bool {
  detail = @detail.value
  rack.bins.get(event.bin)?.name == @bin and match event.report {
    :opened(count) => @change == 0 and detail.kind is :opened and detail.counted.value.shows(count)
    :withdrawn(parts) | :added(parts, _) => {
      @change == parts.best and (detail.kind is :withdrawal) == (parts.best < 0)
    }
    :corrected(change) => @change == change and detail.kind is :correction
    :recounted(change) => @change == change and detail.kind is :recount
    :reached(level, _) => @change == 0 and detail.kind is :level and detail.level == level
    :misplaced(mg, _, _) => @change == 0 and detail.kind is :misplaced and detail.grams?.units == mg
    :cleared(mg) => @change == 0 and detail.kind is :cleared and detail.grams?.units == mg
    :ordered(order, quantity) => @change == 0
      and detail == Detail { kind: :ordered, order, quantity }
    :cancelled(order, quantity) => @change == 0
      and detail == Detail { kind: :cancelled, order, quantity }
    :received(delivery, change) => @change == change
      and detail.kind is :received
      and detail.event == delivery.event
      and detail.counted.value.count == delivery.count
      and detail.order == delivery.order
  }
}

fn of_event(rack: Rack, number: Int, event: Event) -> EventView {
  claim result.number == number and result.tells_of(rack, event)

  detail = match event.report {
    :opened(count) => Detail { kind: :opened, counted: Flat(of_count(count)) }
    :withdrawn(parts) | :added(parts, _) => Detail {
      kind: if parts.best < 0 { :withdrawal } else { :addition },
      change_range: range_if_uncertain(parts),
    }
    :corrected(_) => Detail { kind: :correction }
    :recounted(_) => Detail { kind: :recount }
    :reached(level, count) => Detail { kind: :level, level, counted: Flat(of_count(count)) }
    :misplaced(mg, source, _) => Detail {
      kind: :misplaced,
      grams: Grams.units(mg),
      origin: source.map(found => of_origin(rack, found)),
    }
    :cleared(mg) => Detail { kind: :cleared, grams: Grams.units(mg) }
    :ordered(order, quantity) => Detail { kind: :ordered, order, quantity }
    :cancelled(order, quantity) => Detail { kind: :cancelled, order, quantity }
    :received(delivery, _) => Detail {
      kind: :received,
      event: delivery.event,
      counted: Flat(CountView { count: delivery.count }),
      order: delivery.order,
    }
  }

  bin = rack.bins[event.bin]
  EventView {
    number,
    seconds: Tenths.units(event.tick),
    bin: bin.name,
    part: bin.part,
    change: event.report.change(),
    detail: Flat(detail),
  }
}

pub data EventPage is Json { run: Text, latest: Int, events: List<EventView> }

pub fn events_after(rack: Rack, run: Str, after: Size) -> EventPage {
  // **Polling.** A page has the next events in order, each under its own number.
  spec history = rack.journal.history
  claim succeeds == (after <= history.size)
  claim if succeeds {
    result.latest == history.size
      and result.events.size == min(history.size - after, 20)
      and every at, sent in result.events {
        sent.number == after + at + 1 and sent.tells_of(rack, history[after + at])
      }
  }

  latest = rack.journal.latest()
  if after > latest { fail Refusal.no_such_event }
  var events = List<EventView>()
  for number in after + 1..min(after + page_size, latest) + 1 {
    events.push(of_event(rack, number, rack.journal.event(number)))
  }

  EventPage { run, latest, events }
}

// ## Orders

data OrderView {
  order: Int,
  bin: Name,
  part: Name,
  seconds: Tenths,
  quantity: Int,
  received: Int,
  outstanding: Int,
  status: Status,
}

spec fn OrderView.shows(self, rack: Rack, number: Int) -> Bool {
  order = rack.journal.orders.all.get(number - 1) else return false
  @order == number
    and rack.bins.get(order.bin) is some(bin)
    and (@bin, @part) == (bin.name, bin.part)
    and @seconds.units == order.tick
    and @quantity == order.quantity
    and @received == order.received
    and @outstanding == order.still_to_come()
    and (@status is :cancelled) == order.is_cancelled
    and (@status is :open) == (@outstanding > 0)
}

fn of_order(rack: Rack, number: Int) -> OrderView {
  claim result.shows(rack, number)

  order = rack.journal.orders.get(number) else panic("the numbers have no gaps")
  bin = rack.bins[order.bin]
  OrderView {
    order: number,
    bin: bin.name,
    part: bin.part,
    seconds: Tenths.units(order.tick),
    quantity: order.quantity,
    received: order.received,
    outstanding: order.outstanding(),
    status: order.status(),
  }
}

// These orders include every event up to `latest`. `next` is the following page's `after`.
pub data OrderPage is Json { latest: Int, orders: List<OrderView>, next: Int? }

// The numbers in `from..to` of the orders that are asked for.
spec fn listed_orders(rack: Rack, from: Int, to: Int, open_only: Bool) -> List<Int> {
  range_list(from, to).filter(number => {
    not open_only or (rack.journal.orders.all.get(number - 1)?.still_to_come() else 0) > 0
  })
}

proof fn listing_only_grows(rack: Rack, from: Int, to: Int, further: Int, open_only: Bool) {
  require to <= further
  claim listed_orders(rack, from, to, open_only)
    .is_prefix_of(listed_orders(rack, from, further, open_only))
}

pub fn orders_after(rack: Rack, after: Size, open_only: Bool) -> OrderPage {
  // **Polling.** A page has the next orders by number, and `open_only` leaves out just the closed
  // ones.
  spec rest = listed_orders(rack, after + 1, rack.journal.orders.all.size + 1, open_only)
  claim result.latest == rack.journal.history.size
  claim result.orders.size == min(rest.size, 20)
  claim every at, shown in result.orders { shown.shows(rack, rest[at]) }
  claim if rest.size > 20 { result.next == rest[19] } else { result.next is none }

  var wanted = List<Int>()
  for number in after + 1..rack.journal.orders.latest() + 1 {
    invariant wanted == listed_orders(rack, after + 1, number, open_only)

    prove wanted.is_prefix_of(rest) by {
      listing_only_grows(rack, after + 1, number, rack.journal.orders.all.size + 1, open_only)
    }

    if wanted.size > page_size { break }
    if not open_only or rack.journal.orders.get(number)?.status() == :open { wanted.push(number) }
  }

  OrderPage {
    latest: rack.journal.latest(),
    orders: wanted.first_items(page_size).map(number => of_order(rack, number)),
    next: if wanted.size > page_size { wanted[page_size - 1] } else { none },
  }
}
