// Makes swings of this many reports, in which the excess is 0.1 either way and the total rate moves
// by this fraction at each report. The settings' patience is 2, and this returns the one in use.
fn Swings.swing(edit self, swings: Int, length: Int = 20, move: F64 = 0.2) -> Patience {
  var patience: Patience = 2
  for _ in 0..swings {
    excess = if @last_excess > 0.0 { -0.1 } else { 0.1 }
    for _ in 0..length {
      patience = @observe(excess, excess, if @last_total_rate == 1.0 { 1.0 - move } else { 1.0 }, 2)
    }
  }

  patience
}

// Its last swing was an overload.
fn having_learned() -> Swings {
  var swings = Swings.new()
  expect swings.swing(21) == 32
  swings
}

test "after six long swings each one doubles the patience, until they no longer outlast it" {
  var swings = Swings.new()
  expect swings.swing(7) == 2
  expect swings.swing(1) == 4
  expect swings.swing(1) == 8
  expect swings.swing(50) == 32
}

test "a swing is long once the pace could pick up during it" {
  var short = Swings.new(), long = Swings.new()
  expect short.swing(50, length: 3) == 2
  expect long.swing(50, length: 4) == 4
}

test "swings that the rates moved too little to cause teach nothing" {
  var swings = Swings.new()
  expect swings.swing(50, move: 0.15) == 2
}

test "the learned patience outlasts a time of balance" {
  var swings = having_learned()
  for excess in [0.0, -1e-12, 1e-12, -1e-12] { expect swings.observe(excess, excess, 1.0, 2) == 32 }
}

test "it's forgotten at a turn that the capacity caused, and takes as long to learn again" {
  var swings = having_learned()
  expect swings.observe(-0.1, 0.1, 1.0, 2) == 2
  expect swings.swing(7) == 2
  expect swings.swing(1) == 4
}

test "it's forgotten when the excess gets much worse than it was" {
  var swings = having_learned()
  expect swings.observe(0.14, 0.14, 0.8, 2) == 32
  expect swings.observe(0.16, 0.16, 1.0, 2) == 2
}

test "an excess from long before the learning doesn't hide that it has got worse" {
  var swings = Swings.new()
  _ = swings.swing(5)
  _ = swings.observe(0.9, 0.9, 1.0, 2)
  _ = swings.observe(0.1, 0.1, 1.0, 2)
  _ = swings.swing(20, length: 2)
  expect swings.swing(16) == 32
  expect swings.observe(0.16, 0.16, 0.8, 2) == 2
}

test "a large excess late in a swing only sets the standard if the rates were still moving" {
  (move, patience) = each((0.1, 32), (0.0, 2))
  var swings = Swings.new()
  _ = swings.swing(7)
  _ = swings.observe(0.9, 0.9, swings.last_total_rate + move, 2)
  _ = swings.observe(0.1, 0.1, 1.0, 2)
  expect swings.swing(14) == 32
  expect swings.observe(0.3, 0.3, 0.8, 2) == patience
}

test "under a lag, the move that causes a turn may come in the swing before" {
  var swings = having_learned()
  expect swings.observe(-0.01, -0.01, 1.0, 2) == 32
  expect swings.observe(0.01, 0.01, 1.0, 2) == 32
}
