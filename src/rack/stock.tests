import ./estimate { around }

fn grams(amount: Int) -> Estimate { around(amount * 1000, 150) }

// Ten parts of 5 g each.
fn ten_bolts() -> Stock {
  Stock(part_weight.learn(grams(50), 10, 1) else panic("50 g is enough"), 10)
}

test "a small step is an exact change" {
  var stock = ten_bolts()
  expect stock.weigh(grams(-15), grams(35)) == [:withdrawn(exactly(-3))]
  expect stock.count == exactly(7)
}

test "a large step makes the count a range, which narrows as the bin empties" {
  var stock = ten_bolts()
  _ = stock.weigh(grams(2510), grams(2560))
  expect stock.count == Estimate { low: 501, best: 512, high: 523 }

  expect stock.weigh(grams(-2542), grams(20)).map(report => report.change()) == [-508]
  expect stock.count == exactly(4)
}

test "an estimate that turns out to be off is corrected apart from the withdrawal" {
  var stock = ten_bolts()
  _ = stock.weigh(grams(2500), grams(2550))
  var other = copy stock
  expect stock.weigh(grams(-2500), grams(40))[..] is [:withdrawn(_), :corrected(-2)]
  expect other.weigh(grams(-2560), grams(0))[..] is [:corrected(2), :withdrawn(_)]
}

test "a step that may be drift widens the count, and reports nothing" {
  var stock = ten_bolts()
  expect stock.weigh(around(-6000, 6100), around(44_000, 6250)).is_empty()
  expect stock.count == Estimate { low: 8, best: 10, high: 10 }
}

test "strays that are weighed in and out on a drifting scale leave none behind" {
  var stock = ten_bolts()
  expect stock.weigh(around(3760, 150), around(53_760, 300))[..]
    is [:misplaced(3760, none, some(_))]
  expect stock.weigh(around(-3640, 150), around(50_120, 450)) == [:cleared(3760)]
}

fn delivery_of(count: Quantity) -> Delivery { Delivery { event: 1, count, order: none } }

test "a confirmed gain is cut to fit the present range, and its estimate is the nearest in it" {
  var stock = ten_bolts()
  _ = stock.weigh(around(-10_000, 10_100), around(40_000, 10_250))
  before = copy stock
  expect before.count == Estimate { low: 6, best: 10, high: 10 }
  _ = stock.weigh(grams(25), around(60_000, 6000))
  expect stock.count == Estimate { low: 11, best: 13, high: 13 }

  var fewer = copy stock
  expect fewer.confirm_gain(before, delivery_of(2)) == [:received(delivery_of(2), -1)]
  expect fewer.count == Estimate { low: 11, best: 12, high: 12 }
  expect stock.confirm_gain(before, delivery_of(8)) fails Refusal.weight_disagrees
  expect stock.confirm_gain(before, delivery_of(6)) == [:received(delivery_of(6), 0)]
  expect stock.count == Estimate { low: 12, best: 13, high: 13 }
}
