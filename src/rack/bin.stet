// What the rack believes about one bin.
import /src/units { Name }
import ./gauge { Gauge }

pub type Bin { pub readonly name: Name, pub readonly part: Name, pub readonly gauge: Gauge }

pub fn Bin.new(name: Name, part: Name, reading_mg: Int) -> Bin {
  Bin { name, part, gauge: Gauge(reading_mg) }
}

pub fn Bin.observe(edit self, reading_mg: Int) { _ = @gauge.observe(reading_mg) }
