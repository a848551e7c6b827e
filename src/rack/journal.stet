// Every report that the rack has made, numbered from 1, and the orders that they add up to.
import shared_state { Table, Visitor }
import ./level { Level }
import ./orders { Order, Orders, outstanding_in }
import ./report { Delivery, Report, level_after, total_change, total_stray_mg }

// `bin` is an index in the rack.
pub data Event { tick: Size, bin: Size, report: Report }

spec fn Event.parts_for(self, order: Int) -> Int {
  if @report is :received(delivery, _) and delivery.order == order { delivery.count } else { 0 }
}

pub spec fn times_received(events: [Event], event_number: Int) -> Int {
  events.count(event => event.report.receives(event_number))
}

pub type Journal {
  events: Table<Int, Event> = Table(),                            // by number
  pub readonly history: ProofOnly<List<Event>> = proof_only([]),  // for claims to read
  pub readonly orders: Orders = Orders(),
  deliveries: Table<Int, Delivery> = Table(),  // by the numbers of their gains' events
}
  // **Polling.** The stored events are the history, numbered from 1 with no gaps.
  claim @events.size() == @history.size
  claim every number: Int { @events.get(number) == @history.get(number - 1) }

  // **Orders.** They can be rebuilt from the events alone. Each has one `ordered` event, has
  // received what its `received` events add up to, and is cancelled if an event says so.
  claim @history.count(event => event.report is :ordered(_, _)) == @orders.all.size
  claim every at, event in @history.filter(event => event.report is :ordered(_, _)) {
    @orders.all.get(at) is some(order)
      and event.report is :ordered(number, quantity)
      and (number, quantity, event.bin, event.tick)
        == (at + 1, order.quantity, order.bin, order.tick)
  }

  claim every number: Int {
    (@orders.all.get(number - 1)?.received else 0) == @history.sum(event => event.parts_for(number))
  }

  claim every number: Int {
    (@orders.all.get(number - 1)?.is_cancelled else false)
      == @history.any(event => event.report is :cancelled(order, _) and order == number)
  }

  claim every event_number: Int {
    @deliveries.has(event_number) == (times_received(@history, event_number) > 0)
  }

  // No event is ever changed, removed or given another number.
  claim every method { (old @history).is_prefix_of(@history) }

pub fn Journal.new() -> Journal {
  claim result.history.is_empty()

  Journal {}
}

// The sum of a bin's reported changes.
pub spec fn Journal.total_for(self, bin: Int) -> Int {
  @history.sum(event => if event.bin == bin { event.report.change() } else { 0 })
}

// The weight that a bin has reported as misplaced, less what it has reported as cleared.
pub spec fn Journal.stray_mg_for(self, bin: Int) -> Int {
  @history.sum(event => if event.bin == bin { event.report.stray_change_mg() } else { 0 })
}

// How many of a bin's events are about anything but its level.
pub spec fn Journal.stock_events_for(self, bin: Int) -> Int {
  @history.count(event => event.bin == bin and event.report is not :reached(_, _))
}

pub spec fn Journal.outstanding_for(self, bin: Int) -> Int { outstanding_in(@orders.all, bin) }

pub spec fn Journal.orders_since(self, was: Journal) -> Int {
  @orders.all.size - was.orders.all.size
}

// The level that was last reported for a bin. Until one is, it's stocked.
pub spec fn Journal.level_for(self, bin: Int) -> Level { last_level(@history, bin) }

pub spec fn Journal.says_the_same_of(self, bin: Int, was: Journal) -> Bool {
  @total_for(bin) == was.total_for(bin)
    and @stray_mg_for(bin) == was.stray_mg_for(bin)
    and @level_for(bin) == was.level_for(bin)
    and @stock_events_for(bin) == was.stock_events_for(bin)
    and @outstanding_for(bin) == was.outstanding_for(bin)
}

spec fn last_level(events: [Event], bin: Int) -> Level {
  last = events.last() else return :stocked
  if last.bin == bin and last.report is :reached(level, _) { return level }
  last_level(events[..events.size - 1], bin)
}

pub fn Journal.record(edit self, tick: Size, bin: Size, reports: [Report]) {
  proved require reports.all(report => report is not :ordered(_, _))
  claim @history == old @history + reports.map(report => Event { tick, bin, report })
  claim every other: Int {
    @total_for(other)
      == (old self).total_for(other) + if other == bin { total_change(reports) } else { 0 }
  }

  claim every other: Int {
    @stray_mg_for(other)
      == (old self).stray_mg_for(other) + if other == bin { total_stray_mg(reports) } else { 0 }
  }

  claim every other: Int {
    before = (old self).level_for(other)
    @level_for(other) == if other == bin { level_after(before, reports) } else { before }
  }

  claim every other: Int {
    if other != bin or reports.all(report => report is :reached(_, _)) {
      @stock_events_for(other) == (old self).stock_events_for(other)
    }
  }

  claim every event_number: Int {
    times_received(@history, event_number)
      == times_received(old @history, event_number)
        + reports.count(report => report.receives(event_number))
  }

  claim @orders.all.size == old @orders.all.size
  claim if reports.all(report => report.order() is none) { @orders.all == old @orders.all }
  claim every other: Int {
    other == bin or @outstanding_for(other) == (old self).outstanding_for(other)
  }

  for report in reports { @append(Event { tick, bin, report }) }
}

pub fn Journal.open_order(edit self, tick: Size, bin: Size, quantity: Size) {
  claim @orders.all == old @orders.all + [Order { bin, tick, quantity }]
  claim every other: Int {
    @total_for(other) == (old self).total_for(other)
      and @stray_mg_for(other) == (old self).stray_mg_for(other)
      and @level_for(other) == (old self).level_for(other)
      and @stock_events_for(other)
        == (old self).stock_events_for(other) + if other == bin { 1 } else { 0 }
  }

  claim every event_number: Int {
    times_received(@history, event_number) == times_received(old @history, event_number)
  }

  @append(Event { tick, bin, report: :ordered(@orders.latest() + 1, quantity) })
}

fn Journal.append(edit self, take event: Event) {
  claim @history == old @history + [old event]

  @orders.enter(event.tick, event.bin, event.report)
  if event.report is :received(delivery, _) { @deliveries.put(delivery.event, delivery) }
  @history = proof_only(@history + [event])
  @events.put(@events.size() + 1, event)
}

// The number of the latest event, or 0 if there's none.
pub fn Journal.latest(self) -> Size {
  claim result == @history.size

  @events.size()
}

pub fn Journal.event(self, number: Int) -> read Event {
  require 1 <= number <= @latest()
  claim result == @history[number - 1]

  @events.get(number) else panic("the numbers have no gaps")
}

pub fn Journal.is_received(self, event_number: Int) -> Bool {
  claim result == (times_received(@history, event_number) > 0)

  @deliveries.has(event_number)
}

pub fn Journal.visit_tables(edit self, edit visitor: Visitor) {
  claim @history == old @history

  @events.visit(edit visitor)
  @orders.visit_tables(edit visitor)
  @deliveries.visit(edit visitor)
}
