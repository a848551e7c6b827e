fn Gauge.feed(edit self, readings: [Int]) -> List<Estimate> {
  var steps = List<Estimate>()
  for mg in readings {
    if @observe(mg) is some(step) { steps.push(step) }
  }

  steps
}

test "a step is reported once, when the readings have settled" {
  var gauge = Gauge(9000)
  expect gauge.feed(List.filled(each(0..20), 9000)).is_empty()
  expect gauge.feed([2000, 8000, 6000]).is_empty()
  expect gauge.feed(List.filled(13, 6500)).is_empty() and not gauge.is_settled()
  expect gauge.feed([6500]).map(step => step.best) == [-2500] and gauge.is_settled()
  expect gauge.feed(List.filled(100, 6500)).is_empty()
}

test "the worst noise on top of the fastest drift is no step" {
  direction = each(-1, 1)
  var gauge = Gauge(0)
  readings = List.filled_by(50_000, tick => direction * tick + if tick % 2 == 0 { 50 } else { -50 })
  expect gauge.feed(readings).is_empty()
  expect gauge.is_settled() and gauge.net_mg == exactly(0)
}

test "a step allows for the drift that a long disturbance hid" {
  var gauge = Gauge(0)
  expect gauge.feed(List.filled_by(6000, tick => 50_000 + tick % 2 * 1000)).is_empty()
  [step] = gauge.feed(List.filled(14, -6000))[..] else panic("expected one step")
  expect step.best == -6000 and step.allows(0)
}

test "the last of the ringing doesn't make a step late" {
  var gauge = Gauge(9000)
  readings = [2000, 6600, 6520, 6520, 6520] + List.filled(4, 6500) + List.filled(6, 6450)
  expect gauge.feed(readings).size == 1
}
