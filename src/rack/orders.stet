// Every order that the rack has opened, numbered from 1. Only the journal's events change them.
import shared_state { Table, Visitor }
import ./report { Report }

// `bin` is a position in the rack, and `tick` is when the order was opened.
pub data Order {
  bin: Size,
  tick: Size,
  quantity: Size,
  received: Size = 0,
  is_cancelled: Bool = false,
}

pub type Status = open | filled | cancelled

pub fn Order.status(self) -> Status {
  if @is_cancelled { :cancelled } else if @received >= @quantity { :filled } else { :open }
}

pub fn Order.outstanding(self) -> Size {
  if @status() is :open { @quantity - @received } else { 0 }
}

pub type Orders {
  by_number: Table<Int, Order> = Table(),
  outstanding_by_bin: Table<Int, Int> = Table(),
}

pub fn Orders.new() -> Orders { Orders {} }

pub fn Orders.visit_tables(edit self, edit visitor: Visitor) {
  @by_number.visit(edit visitor)
  @outstanding_by_bin.visit(edit visitor)
}

// The number of the latest order, or 0 if there's none.
pub fn Orders.latest(self) -> Size { @by_number.size() }

pub fn Orders.get(self, number: Int) -> Order? { @by_number.get(number) }

pub fn Orders.on_order(self, bin: Int) -> Int { @outstanding_by_bin.get(bin) else 0 }

// Brings the orders up to date with one of a bin's reports.
pub fn Orders.enter(edit self, tick: Size, bin: Size, report: Report) {
  match report {
    :ordered(number, quantity) => @put(number, Order { bin, tick, quantity })
    :cancelled(number, _) => @put(number, Order { ..@by_number.at(number), is_cancelled: true })
    :received(delivery, _) => if delivery.order is some(number) {
      order = @by_number.at(number)
      @put(number, Order { ..order, received: order.received + delivery.count })
    }
    else => {}
  }
}

fn Orders.put(edit self, number: Size, order: Order) {
  before = @get(number)?.outstanding() else 0
  @outstanding_by_bin.put(order.bin, @on_order(order.bin) - before + order.outstanding())
  @by_number.put(number, order)
}
