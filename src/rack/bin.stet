// What the rack believes about one bin, and how it orders. A method that can change its count, its
// strays or its level returns reports, which the rack has to publish.
import /src/refusal { Refusal }
import /src/units { HandCount, Name, Quantity, Tolerance }
import ./belief { Belief }
import ./contents { Contents }
import ./estimate { Estimate }
import ./gauge { Gauge }
import ./level { Level }
import ./origin { Suspects }
import ./part_weight
import ./report { Delivery, Report, has_no_procurement, level_after, total_change, total_stray_mg }
import ./stock { Stock }

const max_empty_mg = 1000

// When a bin settled after a disturbance, and the stock that it had until then.
data Weighing { tick: Size, before: Stock }

pub type Bin {
  pub readonly name: Name,
  pub readonly part: Name,
  pub readonly gauge: Gauge,
  pub readonly stock: Stock? = none,  // none until its part's weight has been learned
  pub readonly reorder_at: HandCount = 0,
  pub readonly target: HandCount = 0,  // 0 turns ordering off.
  pub readonly pack: Quantity = 1,
  pub readonly is_cautious: Bool = false,
  pub readonly level: Level = :stocked,
  last_weighing: Weighing? = none,  // none if it has been learned, recounted or zeroed since
}
  // **Low bins.** The level always agrees with the count and the reorder point.
  claim if @stock is some(stock) {
    @level.agrees_with(stock.count, @reorder_at)
  } else {
    @level is :stocked
  }

  claim @target == 0 or @target > @reorder_at

pub fn Bin.new(name: Name, part: Name, reading_mg: Int) -> Bin {
  claim result.name == name and result.gauge == Gauge(reading_mg) and result.stock is none

  Bin { name, part, gauge: Gauge(reading_mg) }
}

// How far the count is from the opening count.
pub spec fn Bin.change_since_opening(self) -> Int {
  if @stock is some(stock) { stock.count.best - stock.opening } else { 0 }
}

pub spec fn Bin.belief(self, stock_events: Int) -> Belief {
  Belief { gauge: @gauge, stock: @stock, stock_events }
}

pub spec fn Bin.stray_mg(self) -> Int { @stock?.strays.mg.best else 0 }

// Whether it has the same name as it had, and if it had an opening count, the same one.
pub spec fn Bin.continues(self, was: Bin) -> Bool {
  @name == was.name and (was.stock is none or @stock?.opening == was.stock?.opening)
}

// Takes the next reading. If that completes a step, pass it to `weigh`.
pub fn Bin.observe(edit self, reading_mg: Int) -> Estimate? { @gauge.observe(reading_mg) }

// Without `inline`, Rack.weigh is small enough to be built into the loop over every tick's
// readings, which slows that loop.
pub inline fn Bin.weigh(
  edit self,
  step_mg: Estimate,
  suspects: Suspects,
  now: Size,
) -> List<Report> {
  claim @change_since_opening() == (old self).change_since_opening() + total_change(result)
  claim @stray_mg() == (old self).stray_mg() + total_stray_mg(result)
  claim @level == level_after(old @level, result)
  claim has_no_procurement(result)
  claim if @stock is not none and @gauge.is_settled() { @stock_before(now) == old @stock }

  edit stock = @stock else return []
  @last_weighing = Weighing { tick: now, before: stock }
  reports = stock.weigh(step_mg, @gauge.net_mg, suspects)
  with_level(reports, edit @level, stock.count, @reorder_at)
}

pub spec fn Bin.shows_strays(self) -> Bool { @stock is some(held) and held.strays.mg.best > 0 }

// Takes all that's on the scale to be `count` of the bin's parts. `no_strays` vouches for that.
pub fn Bin.learn(
  edit self,
  count: Quantity,
  tolerance: Tolerance,
  no_strays: Bool,
) -> List<Report> {
  claim @change_since_opening()
    == (old self).change_since_opening() + if succeeds { total_change(result) } else { 0 }
  claim @stray_mg() == (old self).stray_mg() + if succeeds { total_stray_mg(result) } else { 0 }
  claim @level == if succeeds { level_after(old @level, result) } else { old @level }
  claim if old @gauge.is_settled()
      and (no_strays or not (old self).shows_strays())
      and old @gauge.net_mg.low * 10 >= count {
    succeeds
  }

  claim if succeeds { has_no_procurement(result) }
  claim every real: Contents {
    if succeeds and real.is_sample_of(count, tolerance) and @gauge.net_mg.includes(real.own_mg) {
      @stock is some(stock) and stock.is_true_to(real)
    }
  }

  if not @gauge.is_settled() { fail Refusal.unsettled }
  if @stock is some(held) and held.strays.are_likely() and not no_strays {
    fail Refusal.holds_strays
  }

  weight = part_weight.learn(@gauge.net_mg, count, tolerance) else fail Refusal.sample_too_light
  @last_weighing = none
  if edit @stock is some(stock) {
    reports = stock.relearn(weight, count)
    return with_level(reports, edit @level, stock.count, @reorder_at)
  }

  stock = Stock(weight, count)
  @stock = stock
  with_level([:opened(stock.count)], edit @level, stock.count, @reorder_at)
}

pub fn Bin.recount(edit self, count: HandCount, no_strays: Bool) -> List<Report> {
  claim @change_since_opening()
    == (old self).change_since_opening() + if succeeds { total_change(result) } else { 0 }
  claim @stray_mg() == (old self).stray_mg() + if succeeds { total_stray_mg(result) } else { 0 }
  claim @level == if succeeds { level_after(old @level, result) } else { old @level }
  claim if succeeds { has_no_procurement(result) }
  claim every real: Contents {
    if old @stock is some(held)
        and held.is_true_to(real)
        and real.is_counted_as(count, no_strays)
        and @gauge.net_mg.includes(real.total_mg()) {
      succeeds == @gauge.is_settled()
    }
  }

  // **Emptying.** Whatever the rack believes of a bin that may weigh nothing, or less, it can be
  // recounted as 0. With `no_strays`, it can then be zeroed.
  claim if count == 0 and @gauge.is_settled() and @stock is not none and @gauge.net_mg.low <= 0 {
    succeeds and @stock?.count.high == 0 and (not no_strays or @can_be_zeroed(no_parts: true))
  }

  if not @gauge.is_settled() { fail Refusal.unsettled }
  edit stock = @stock else fail Refusal.not_learned
  reports = stock.recount(count, no_strays, @gauge.net_mg)
  @last_weighing = none
  with_level(reports, edit @level, stock.count, @reorder_at)
}

// **Zeroing.** It's refused if the bin may hold even one of its own parts, or is believed to hold
// another bin's. Any other bin that has settled is zeroed, if it's within a gram of empty or
// `no_parts` vouches for it.
pub spec fn Bin.can_be_zeroed(self, no_parts: Bool) -> Bool {
  may_hold_stock = @stock is some(held) and (held.count.high > 0 or held.strays.mg.best > 0)
  @gauge.is_settled() and not may_hold_stock and (no_parts or -1000 <= @gauge.net_mg.best <= 1000)
}

pub fn Bin.zero(edit self, no_parts: Bool) {
  claim succeeds == (old self).can_be_zeroed(no_parts)
  claim if fails { self == old self } else { @gauge.net_mg.best == 0 }

  if @stock is some(stock) and (stock.count.high > 0 or stock.strays.are_likely()) {
    fail Refusal.holds_stock
  }

  if not @gauge.is_settled() { fail Refusal.unsettled }
  if @gauge.net_mg.best.abs() > max_empty_mg and not no_parts { fail Refusal.not_empty }
  @gauge.zero()
  if edit @stock is some(stock) { stock.forget_hidden_drift() }
  @last_weighing = none
}

// What it held before it was weighed at this tick. Returns none if it has been disturbed, learned,
// recounted or zeroed since.
pub fn Bin.stock_before(self, tick: Size) -> Stock? {
  weighing = try @last_weighing
  if weighing.tick == tick and @gauge.is_settled() { weighing.before } else { none }
}

// `gained_at` is the tick at which the delivery was weighed.
pub fn Bin.receive(edit self, delivery: Delivery, gained_at: Size) -> List<Report> {
  claim @change_since_opening()
    == (old self).change_since_opening() + if succeeds { total_change(result) } else { 0 }
  claim @stray_mg() == (old self).stray_mg() + if succeeds { total_stray_mg(result) } else { 0 }
  claim if succeeds { @level == level_after(old @level, result) } else { self == old self }
  claim if succeeds {
    result.first() is some(:received(told, _))
      and told == delivery
      and result.size <= 3
      and every at in 1..result.size {
        result[at] is :misplaced(_, _, none) | :cleared(_) | :reached(_, _)
      }
  }

  // A belief includes how many events the bin has had, which only the rack knows. This rule doesn't
  // look at that, so any number will do.
  spec any_events = 0
  claim if succeeds {
    was = (old self).belief(any_events)
    @belief(any_events).takes_delivery(was, (old self).stock_before(gained_at), delivery.count)
  }

  before = @stock_before(gained_at) else return [:received(delivery, 0)]
  edit stock = @stock else panic("only a learned bin is weighed")
  reports = stock.confirm_gain(before, delivery)
  with_level(reports, edit @level, stock.count, @reorder_at)
}

pub fn Bin.set_reorder_point(edit self, count: HandCount) -> List<Report> {
  claim succeeds == (old @target == 0 or count < old @target)
  claim if succeeds { @reorder_at == count and @stock == old @stock } else { self == old self }
  claim if succeeds { @level == level_after(old @level, result) }
  claim if succeeds { result.all(report => report is :reached(_, _)) }

  check_target(@target, count)
  @reorder_at = count
  stock = @stock else return []
  with_level([], edit @level, stock.count, count)
}

pub fn Bin.set_target(edit self, target: HandCount, pack: Quantity, is_cautious: Bool) {
  check_target(target, @reorder_at)
  @target = target
  @pack = pack
  @is_cautious = is_cautious
}

fn check_target(target: HandCount, reorder_at: HandCount) {
  if 0 < target <= reorder_at { fail Refusal.target_too_low }
}

// A bin orders by its position, which is these parts plus those on order.
spec fn Bin.on_hand(self) -> Int {
  stock = @stock else return 0
  if @is_cautious { stock.fewest_left } else { stock.count.best }
}

// Whether ordering is on, and with this much on order, the position is at or below the reorder
// point.
pub spec fn Bin.is_short(self, on_order: Int) -> Bool {
  @target > 0 and @stock is not none and @on_hand() + on_order <= @reorder_at
}

// Whether it's short, and this is the fewest whole packs that bring the position to the target.
pub spec fn Bin.needs(self, quantity: Int, on_order: Int) -> Bool {
  reached = @on_hand() + on_order + quantity
  @is_short(on_order) and quantity % @pack == 0 and @target <= reached < @target + @pack
}

// Returns none unless the bin has to order now, with `on_order` parts already on their way.
pub fn Bin.quantity_to_order(self, on_order: Int) -> Size? {
  claim if result is some(quantity) { @needs(quantity, on_order) } else { not @is_short(on_order) }

  stock = try @stock
  position = on_order + if @is_cautious { stock.fewest_left } else { stock.count.best }
  if @target == 0 or position > @reorder_at { return none }
  (@target - position).round_up(@pack)
}

// Updates the level, and if it has changed, adds a report of that to the others.
fn with_level(
  take reports: List<Report>,
  edit level: Level,
  count: Estimate,
  reorder_at: HandCount,
) -> List<Report> {
  claim total_change(result) == total_change(old reports)
  claim total_stray_mg(result) == total_stray_mg(old reports)
  claim if (old reports).all(report => report is not :reached(_, _)) {
    level == level_after(old level, result)
  }

  updated = level.updated(count, reorder_at)
  if updated != level { reports.push(:reached(updated, count)) }
  level = updated
  reports
}
