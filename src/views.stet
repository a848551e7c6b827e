// What clients are shown of the rack.
import json { Json }
import ./rack/bin { Bin }
import ./units { Grams, Name }

pub data BinView is Json { bin: Name, part: Name, settled: Bool, grams: Grams }

pub fn of_bin(bin: Bin) -> BinView {
  BinView {
    bin: bin.name,
    part: bin.part,
    settled: bin.gauge.is_settled,
    grams: Grams.units(bin.gauge.net_mg.best),
  }
}
