// Every order that the rack has opened, numbered from 1. Only the journal's events change them.
import shared_state { Table, Visitor }
import ./report { Report }

// `bin` is an index in the rack, and `tick` is when the order was opened.
pub data Order {
  bin: Size,
  tick: Size,
  quantity: Size,
  received: Size = 0,
  is_cancelled: Bool = false,
}

pub type Status = open | filled | cancelled

pub fn Order.status(self) -> Status {
  if @is_cancelled { :cancelled } else if @received >= @quantity { :filled } else { :open }
}

pub spec fn Order.still_to_come(self) -> Int {
  if @is_cancelled { 0 } else { max(@quantity - @received, 0) }
}

pub fn Order.outstanding(self) -> Size {
  claim result == @still_to_come()

  if @status() is :open { @quantity - @received } else { 0 }
}

pub type Orders {
  by_number: Table<Int, Order> = Table(),
  outstanding_by_bin: Table<Int, Int> = Table(),
  pub readonly all: ProofOnly<List<Order>> = proof_only([]),  // for claims to read
}
  claim @by_number.size() == @all.size
  claim every number: Int { @by_number.get(number) == @all.get(number - 1) }
  claim every bin: Int {
    (@outstanding_by_bin.get(bin) else 0) == outstanding_in(@all, bin)
  }

pub spec fn outstanding_in(orders: [Order], bin: Int) -> Int {
  orders.sum(order => if order.bin == bin { order.still_to_come() } else { 0 })
}

pub fn Orders.new() -> Orders {
  claim result.all.is_empty()

  Orders {}
}

pub fn Orders.visit_tables(edit self, edit visitor: Visitor) {
  claim @all == old @all

  @by_number.visit(edit visitor)
  @outstanding_by_bin.visit(edit visitor)
}

// The number of the latest order, or 0 if there's none.
pub fn Orders.latest(self) -> Size {
  claim result == @all.size

  @by_number.size()
}

pub fn Orders.get(self, number: Int) -> Order? {
  claim result == @all.get(number - 1)

  @by_number.get(number)
}

pub fn Orders.on_order(self, bin: Int) -> Int {
  claim result == outstanding_in(@all, bin)

  @outstanding_by_bin.get(bin) else 0
}

// Brings the orders up to date with one of a bin's reports.
pub fn Orders.enter(edit self, tick: Size, bin: Size, report: Report) {
  require if report.order() is some(number) {
    if report is :ordered(_, _) { number == @latest() + 1 } else { @get(number)?.bin == bin }
  }

  claim every other: Int {
    other == bin or outstanding_in(@all, other) == outstanding_in(old @all, other)
  }

  match report {
    :ordered(number, quantity) => @put(number, Order { bin, tick, quantity })
    :cancelled(number, _) => @put(number, Order { ..@by_number.at(number), is_cancelled: true })
    :received(delivery, _) => if delivery.order is some(number) {
      order = @by_number.at(number)
      @put(number, Order { ..order, received: order.received + delivery.count })
    }
    else => {}
  }
}

spec fn with_order(orders: [Order], number: Int, order: Order) -> List<Order> {
  if 1 <= number <= orders.size { orders.with_item_at(number - 1, order) } else { orders + [order] }
}

fn Orders.put(edit self, number: Size, order: Order) {
  proved require number == @all.size + 1 or @all.get(number - 1)?.bin == order.bin
  claim @all == with_order(old @all, number, order)

  before = @get(number)?.outstanding() else 0
  @outstanding_by_bin.put(order.bin, @on_order(order.bin) - before + order.outstanding())
  @by_number.put(number, order)
  @all = proof_only(with_order(@all, number, order))
}
