// The rack, which knows only its scales' readings and what its operators tell it.
import shared_state { Visitor }
import /src/refusal { Refusal }
import /src/units { HandCount, Name, Quantity, Tolerance }
import ./bin { Bin }
import ./estimate { Estimate }
import ./journal { Journal }

pub type Rack {
  pub readonly bins: List<Bin> = [],
  pub readonly journal: Journal = Journal(),
  tick: Size = 0,
}
  // **The books balance.** A bin's opening count plus its reported changes is its current count.
  claim every position: Int {
    @journal.total_for(position)
      == if 0 <= position < @bins.size { @bins[position].change_since_opening() } else { 0 }
  }

pub fn Rack.new() -> Rack { Rack {} }

pub fn Rack.visit_tables(edit self, edit visitor: Visitor) { @journal.visit_tables(edit visitor) }

pub fn Rack.add_bin(edit self, take bin: Bin) {
  require bin.stock is none and not @bins.any(other => other.name == bin.name)

  @bins.push(bin)
}

pub fn Rack.bin(self, name: Name) -> Bin { @bins[@position_of(name)] }

pub fn Rack.position_of(self, name: Name) -> Size {
  @bins.find_where(bin => bin.name == name) else fail Refusal.no_such_bin
}

// ## What the scales say

// Takes one tick's readings, in the order that the bins were added.
pub fn Rack.observe(edit self, readings_mg: [Int]) {
  require readings_mg.size == @bins.size

  @tick += 1
  for position, mg in readings_mg {
    if @bins[position].observe(mg) is some(step_mg) { @weigh(position, step_mg) }
  }
}

fn Rack.weigh(edit self, position: Size, step_mg: Estimate) {
  reports = @bins[position].weigh(step_mg)
  @journal.record(@tick, position, reports)
}

// ## What operators say

pub fn Rack.learn(edit self, name: Name, count: Quantity, tolerance: Tolerance) {
  position = @position_of(name)
  reports = @bins[position].learn(count, tolerance)
  @journal.record(@tick, position, reports)
}

pub fn Rack.recount(edit self, name: Name, count: HandCount) {
  position = @position_of(name)
  reports = @bins[position].recount(count)
  @journal.record(@tick, position, reports)
}

pub fn Rack.zero(edit self, name: Name) { @bins[@position_of(name)].zero() }

pub fn Rack.set_reorder_point(edit self, name: Name, count: HandCount) {
  position = @position_of(name)
  reports = @bins[position].set_reorder_point(count)
  @journal.record(@tick, position, reports)
}
