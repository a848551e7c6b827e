// The rack, which knows only its scales' readings and what its operators tell it.
import shared_state { Visitor }
import /src/refusal { Refusal }
import /src/units { HandCount, Name, Quantity, Tolerance }
import ./belief { Belief }
import ./bin { Bin }
import ./estimate { Estimate }
import ./journal { Journal, times_received }
import ./report { Delivery, Report, has_no_procurement, level_after, total_change, total_stray_mg }
import ./tracing/tracer { Step, Tracer }

pub type Rack {
  pub readonly bins: List<Bin> = [],
  pub readonly journal: Journal = Journal(),
  tick: Size = 0,

  // Every command and tick copies the rack, and most leave this alone, so the copies share it.
  tracer: Frozen<Tracer> = Frozen.of(Tracer()),
}
  // **The books balance.** A bin's opening count plus its reported changes is its current count.
  claim every index: Int {
    @journal.total_for(index)
      == if 0 <= index < @bins.size { @bins[index].change_since_opening() } else { 0 }
  }

  // **Strays.** A bin's misplaced weight less its cleared weight is the weight of its strays.
  claim every index: Int {
    @journal.stray_mg_for(index)
      == if 0 <= index < @bins.size { @bins[index].stray_mg() } else { 0 }
  }

  // **Low bins.** A bin's level is the one that was last reported, so no alert is missed.
  claim every index: Int {
    @journal.level_for(index) == if 0 <= index < @bins.size { @bins[index].level } else { :stocked }
  }

  // **Ordering.** With ordering on, a learned bin's position is always above its reorder point.
  claim every index, bin in @bins { not bin.is_short(@journal.outstanding_for(index)) }

  // No order opens while it's above, and each is for the fewest packs that reach the target.
  claim every method { @needed_its_orders_since(old self) }

  // **Receiving.** No gain is received twice.
  claim every event_number: Int { times_received(@journal.history, event_number) <= 1 }

  claim @tracer.trails.size == @bins.size

  // A client tells bins apart by name.
  claim every a in 0..@bins.size {
    every b in 0..a { @bins[a].name != @bins[b].name }
  }

  // **Polling.** What a client has been told stays true.
  claim every method {
    (old @journal.history).is_prefix_of(@journal.history)
      and old @bins.size <= @bins.size
      and every index, was in old @bins { @bins[index].continues(was) }
  }

pub fn Rack.new() -> Rack { Rack {} }

pub fn Rack.visit_tables(edit self, edit visitor: Visitor) { @journal.visit_tables(edit visitor) }

pub fn Rack.add_bin(edit self, take bin: Bin) {
  require bin.stock is none
  claim succeeds == (old @bins).all(other => other.name != old bin.name)
  claim @bins == if succeeds { old @bins + [old bin] } else { old @bins }
  claim (old @tracer.trails).is_prefix_of(@tracer.trails)

  if @bins.any(other => other.name == bin.name) { fail Refusal.name_taken }
  @bins.push(bin)
  @tracer.edit_value(tracer => tracer.add_bin())
}

pub fn Rack.index_of(self, name: Name) -> Size {
  claim succeeds == @bins.any(bin => bin.name == name)
  claim if succeeds { @bins.get(result)?.name == name }

  @bins.find_where(bin => bin.name == name) else fail Refusal.no_such_bin
}

spec fn Rack.belief(self, index: Int) -> Belief {
  require 0 <= index < @bins.size

  @bins[index].belief(@journal.stock_events_for(index))
}

spec fn Rack.needed_its_orders_since(self, was: Rack) -> Bool {
  every at in was.journal.orders.all.size..@journal.orders.all.size {
    order = @journal.orders.all[at]
    @bins.get(order.bin) is some(bin)
      and bin.needs(order.quantity, @journal.outstanding_for(order.bin) - order.quantity)
  }
}

// Whether any new orders are for this bin, and nothing has changed that another bin orders by.
spec fn Rack.reorders_only_for(self, index: Int, was: Rack) -> Bool {
  (before, now) = (was.journal.orders.all, @journal.orders.all)
  before.is_prefix_of(now)
    and (every at in before.size..now.size { now[at].bin == index })
    and @bins.size == was.bins.size
    and every at, bin in was.bins {
      at == index
        or (@bins[at] == bin and @journal.outstanding_for(at) == was.journal.outstanding_for(at))
    }
}

// Records a bin's reports, and then any order that it needs.
fn publish(edit journal: Journal, tick: Size, index: Size, bin: Bin, reports: [Report]) {
  proved require reports.all(report => report is not :ordered(_, _))
  spec was = old journal
  claim was.history.is_prefix_of(journal.history)
  claim journal.total_for(index) == was.total_for(index) + total_change(reports)
  claim journal.stray_mg_for(index) == was.stray_mg_for(index) + total_stray_mg(reports)
  claim journal.level_for(index) == level_after(was.level_for(index), reports)
  claim every other: Int { other == index or journal.says_the_same_of(other, was) }

  claim every event_number: Int {
    times_received(journal.history, event_number)
      == times_received(was.history, event_number)
        + reports.count(report => report.receives(event_number))
  }

  claim if has_no_procurement(reports) { was.orders.all.is_prefix_of(journal.orders.all) }
  claim not bin.is_short(journal.outstanding_for(index))
  claim if journal.orders_since(was) != 0 {
    journal.orders_since(was) == 1
      and journal.orders.all.last() is some(order)
      and order.bin == index
      and bin.needs(order.quantity, journal.outstanding_for(index) - order.quantity)
  }

  claim if reports.all(report => report is :reached(_, _)) {
    journal.stock_events_for(index) == was.stock_events_for(index) + journal.orders_since(was)
      and (journal.orders_since(was) == 0 or bin.is_short(was.outstanding_for(index)))
  }

  journal.record(tick, index, reports)
  if bin.quantity_to_order(journal.orders.on_order(index)) is some(quantity) {
    journal.open_order(tick, index, quantity)
  }
}

// ## What the scales say

// Takes one tick's readings, in the order that the bins were added.
pub fn Rack.observe(edit self, readings_mg: [Int]) {
  require readings_mg.size == @bins.size
  claim @bins.size == old @bins.size
  claim every index, mg in readings_mg {
    @belief(index).takes_reading((old self).belief(index), mg)
  }

  // **Caution.** With ordering on, no reported withdrawal, or other news of its stock, leaves a
  // cautious bin perhaps empty with nothing on order.
  claim every index, bin in @bins {
    has_news = @journal.stock_events_for(index) != (old @journal).stock_events_for(index)
    if has_news and bin.is_cautious and bin.target > 0 and bin.stock is some(stock) {
      not stock.count.includes(0) or @journal.outstanding_for(index) > 0
    }
  }

  @tick += 1
  for index, mg in readings_mg {
    invariant every at in 0..@bins.size {
      was = (old self).belief(at)
      if at < index { @belief(at).takes_reading(was, readings_mg[at]) } else { @belief(at) == was }
    }

    invariant @needed_its_orders_since(old self)
    invariant every at in old @journal.orders.all.size..@journal.orders.all.size {
      @journal.orders.all[at].bin < index
    }

    @observe_bin(index, mg)
  }
}

fn Rack.observe_bin(edit self, index: Size, reading_mg: Int) {
  require index < @bins.size
  claim @bins.size == old @bins.size
  claim every at in 0..@bins.size { at == index or @belief(at) == (old self).belief(at) }
  claim @reorders_only_for(index, old self)
  claim @belief(index).ignores_drift((old self).belief(index), reading_mg)
  claim @belief(index).ignores_disturbances((old self).belief(index), reading_mg)
  claim @belief(index).stays_true((old self).belief(index), reading_mg)
  claim @belief(index).is_left_with_its_low((old self).belief(index))

  unsettled_ticks = @bins[index].gauge.unsettled_ticks
  if @bins[index].observe(reading_mg) is some(step_mg) {
    @weigh(index, step_mg, @tick - unsettled_ticks)
  }
}

fn Rack.weigh(edit self, index: Size, step_mg: Estimate, disturbed_at: Size) {
  require index < @bins.size
  claim @bins.size == old @bins.size
  claim every at in 0..@bins.size { at == index or @belief(at) == (old self).belief(at) }
  claim @reorders_only_for(index, old self)
  claim @belief(index).takes_step((old self).belief(index), step_mg)
  claim @belief(index).is_left_with_its_low((old self).belief(index))

  step = Step { bin: index, mg: step_mg, disturbed_at, settled_at: @tick }
  suspects = @tracer.suspects_for(@bins, step)
  reports = @bins[index].weigh(step_mg, suspects, @tick)
  publish(edit @journal, @tick, index, @bins[index], reports)
  @tracer.edit_value(tracer => tracer.note_step(@bins, step, suspects, reports))
}

// ## What operators say

pub fn Rack.learn(edit self, name: Name, count: Quantity, tolerance: Tolerance, no_strays: Bool) {
  // **Learning.** A bin that shows strays is never taken for a sample, unless someone vouches.
  claim if not no_strays and (old @bins).any(was => was.name == name and was.shows_strays()) {
    fails
  }

  claim every at, was in old @bins {
    if succeeds and was.name == name {
      @belief(at).learns((old self).belief(at), count, tolerance)
    } else {
      @bins[at] == was
    }
  }

  claim @tracer == old @tracer

  index = @index_of(name)
  reports = @bins[index].learn(count, tolerance, no_strays)
  publish(edit @journal, @tick, index, @bins[index], reports)
}

pub fn Rack.recount(edit self, name: Name, count: HandCount, no_strays: Bool) {
  claim every at, was in old @bins {
    if succeeds and was.name == name {
      @belief(at).takes_recount((old self).belief(at), count, no_strays)
    } else {
      @bins[at] == was
    }
  }

  claim @tracer == old @tracer

  index = @index_of(name)
  reports = @bins[index].recount(count, no_strays)
  publish(edit @journal, @tick, index, @bins[index], reports)
}

pub fn Rack.zero(edit self, name: Name, no_parts: Bool) {
  // **Zeroing.** It never moves a bin's weight by more than a gram, unless someone vouches.
  claim every at, was in old @bins {
    no_parts or (@bins[at].gauge.net_mg.best - was.gauge.net_mg.best).abs() <= 1000
  }

  claim succeeds == (old @bins).any(was => was.name == name and was.can_be_zeroed(no_parts))
  claim every at, was in old @bins {
    if succeeds and was.name == name {
      @belief(at).is_zeroed((old self).belief(at))
    } else {
      @bins[at] == was
    }
  }

  claim @tracer == old @tracer

  @bins[@index_of(name)].zero(no_parts)
}

// Whether a bin is believed to be as it was, and has reported nothing but levels and new orders.
spec fn Rack.only_ordered(self, was: Rack, index: Int) -> Bool {
  require 0 <= index < @bins.size and index < was.bins.size

  before = was.belief(index)
  new_orders = @journal.orders_since(was.journal)
  @belief(index) == Belief { ..before, stock_events: before.stock_events + new_orders }
}

pub fn Rack.set_reorder_point(edit self, name: Name, count: HandCount) {
  claim succeeds
    == (old @bins).any(was => was.name == name and (was.target == 0 or count < was.target))
  claim every at, was in old @bins {
    if succeeds and was.name == name {
      @bins[at].reorder_at == count and @only_ordered(old self, at)
    } else {
      @bins[at] == was
    }
  }

  claim @tracer == old @tracer

  index = @index_of(name)
  reports = @bins[index].set_reorder_point(count)
  publish(edit @journal, @tick, index, @bins[index], reports)
}

pub fn Rack.set_target(edit self, name: Name, count: HandCount, pack: Quantity, is_cautious: Bool) {
  claim succeeds
    == (old @bins).any(was => was.name == name and (count == 0 or count > was.reorder_at))
  claim every at, was in old @bins {
    if succeeds and was.name == name {
      (@bins[at].target, @bins[at].pack, @bins[at].is_cautious) == (count, pack, is_cautious)
        and @bins[at].level == was.level
        and @only_ordered(old self, at)
    } else {
      @bins[at] == was
    }
  }

  claim @tracer == old @tracer

  index = @index_of(name)
  @bins[index].set_target(count, pack, is_cautious)
  publish(edit @journal, @tick, index, @bins[index], [])
}

pub fn Rack.receive(edit self, delivery: Delivery) {
  spec named = (old @journal.history).get(delivery.event - 1)
  claim every at, was in old @bins {
    if succeeds and named is some(event) and event.bin == at {
      before = was.stock_before(event.tick)
      @belief(at).takes_delivery((old self).belief(at), before, delivery.count)
    } else {
      @bins[at] == was
    }
  }

  claim @tracer == old @tracer or (succeeds and named?.report is some(:misplaced(_, _, _)))

  // Only a gain that could weigh that much is received, and only for its bin's open order.
  claim if succeeds {
    named is some(event)
      and event.report is :added(_, gain) | :misplaced(_, _, some(gain))
      and gain.part_weight.could_weigh(delivery.count, gain.mg)
      and if delivery.order is some(number) {
        (old @journal.orders.all).get(number - 1) is some(order)
          and order.bin == event.bin
          and order.still_to_come() > 0
      }
  }

  if not 1 <= delivery.event <= @journal.latest() { fail Refusal.no_such_event }
  arrival = copy @journal.event(delivery.event)
  index = arrival.bin
  gain = arrival.report.receivable_gain() else fail Refusal.not_an_addition
  if @journal.is_received(delivery.event) { fail Refusal.already_received }
  if delivery.order is some(number) {
    order = @journal.orders.get(number) else fail Refusal.no_such_order
    if order.bin != index { fail Refusal.wrong_bin }
    if order.status() is not :open { fail Refusal.order_closed }
  }

  if not gain.could_be(delivery.count) { fail Refusal.weight_disagrees }
  reports = @bins[index].receive(delivery, arrival.tick)
  publish(edit @journal, @tick, index, @bins[index], reports)
  if arrival.report is :misplaced(_, _, _) and reports.any(report => report is :cleared(_)) {
    @tracer.edit_value(tracer => tracer.note_strays_gone(@bins, index, gain.mg))
  }
}

pub fn Rack.cancel_order(edit self, number: Size) {
  order = @journal.orders.get(number) else fail Refusal.no_such_order
  if order.status() is not :open { fail Refusal.order_closed }
  cancelled = Report.cancelled(number, order.outstanding())
  publish(edit @journal, @tick, order.bin, @bins[order.bin], [cancelled])
}
