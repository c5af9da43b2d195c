// The factor after these excesses, with a steady capacity.
fn factor_after(excesses: [F64], patience: Patience = 2) -> F64 {
  var pace = Pace.new(patience)
  for excess in excesses { pace.observe(excess, excess, patience) }
  pace.factor
}

test "each overshoot halves the pace, down to a floor" {
  expect factor_after([0.2, 0.1]) == 1.0
  expect factor_after([0.2, -0.2]) == 0.5
  expect factor_after([0.2, -0.2, 0.2]) == 0.25
  expect factor_after(List.filled_by(50, i => if i % 2 == 0 { 0.2 } else { -0.2 })) == 1.0 / 64.0
}

test "more patience lowers the floor, but never to a stop" {
  swings = List.filled_by(50, i => if i % 2 == 0 { 0.2 } else { -0.2 })
  expect factor_after(swings, 64) == 1.0 / 64.0
  expect factor_after(swings, 400) == 1.0 / 400.0
  expect factor_after(swings, Int.max_value()) == 1e-6
}

test "patience beyond 16 lowers the full pace in proportion, and a shock only goes back to that" {
  (patience, full) = each((1, 1.0), (16, 1.0), (32, 0.5), (160, 0.1), (Int.max_value(), 1e-6))
  expect factor_after([], patience) == full
  expect factor_after([0.1, -0.1, 0.1, 0.5], patience) == full
}

test "a moment of balance doesn't hide an overshoot" {
  expect factor_after([0.2, 0.0, -0.2]) == 0.5
}

test "rounding error isn't an overshoot" {
  expect factor_after([0.2, -1e-12, 1e-12, -1e-12]) == 1.0
  expect factor_after([0.2, -1e-8]) == 0.5
}

test "a turn that the capacity caused isn't an overshoot" {
  var pace = Pace.new(2)
  pace.observe(0.2, 0.2, 2)
  pace.observe(-0.2, 0.1, 2)
  expect pace.factor == 1.0
}

test "the pace picks up once the patience runs out" {
  expect factor_after([0.2, -0.2, -0.2, -0.2]) == 0.5
  expect factor_after([0.2, -0.2, -0.2, -0.2, -0.2]) == 0.875
}

test "a wait is cut short when the patience drops" {
  var pace = Pace.new(2)
  for excess in [0.2, -0.2] { pace.observe(excess, excess, 1000) }
  for _ in 0..3 { pace.observe(-0.2, -0.2, 2) }
  expect pace.factor == 0.875
}

test "an excess far beyond the recent ones ends the damping at once" {
  expect factor_after([0.1, -0.1, 0.1, each(0.5, -0.5)]) == 1.0
  expect factor_after([0.1, -0.1, 0.1, 0.31]) == 1.0
  expect factor_after([0.1, -0.1, 0.1, 0.29]) == 0.25
}

test "the pace doesn't pick up while the excess is shrinking quickly" {
  expect factor_after([0.8, 0.4, 0.2, 0.1, 0.05, 0.025]) == 1.0
  expect factor_after([0.5, 0.5, 0.5, 0.44]) == 1.0
  expect factor_after([0.5, 0.5, 0.5, 0.46]) == 1.75
}

test "a stalled price speeds up to a limit, and loses that speed as soon as it overshoots" {
  stalled = List.filled(50, 0.01)
  expect factor_after(stalled) == 256.0
  expect factor_after(stalled + [-0.01]) == 0.5
}
