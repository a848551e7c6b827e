// The rack, which knows only its scales' readings and what its operators tell it.
import /src/refusal { Refusal }
import /src/units { Name }
import ./bin { Bin }

pub type Rack { pub readonly bins: List<Bin> = [] }

pub fn Rack.new() -> Rack { Rack {} }

pub fn Rack.add_bin(edit self, take bin: Bin) {
  require not @bins.any(other => other.name == bin.name)

  @bins.push(bin)
}

pub fn Rack.bin(self, name: Name) -> Bin { @bins[@position_of(name)] }

fn Rack.position_of(self, name: Name) -> Int {
  @bins.find_where(bin => bin.name == name) else fail Refusal.no_such_bin
}

// Takes one tick's readings, in the order that the bins were added.
pub fn Rack.observe(edit self, readings_mg: [Int]) {
  require readings_mg.size == @bins.size

  for position, mg in readings_mg { @bins[position].observe(mg) }
}
