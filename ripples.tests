// How far each of these reports lowers the price, with a steady capacity.
fn Ripples.falls(edit self, excesses: [Excess], patience: Patience = 16) -> ignorable List<F64> {
  var falls = List<F64>()
  for excess in excesses { falls.push(@observe(excess, excess, patience)) }
  falls
}

// Sixteen reports that have this much room on average.
fn stretch(room: F64) -> List<Excess> {
  List.filled_by(16, i => if i % 2 == 0 { 0.25 - room } else { -0.25 - room })
}

fn after(stretches: Int, room: F64, patience: Patience = 16) -> Ripples {
  var ripples = Ripples.new()
  for _ in 0..stretches { ripples.falls(stretch(room), patience) }
  ripples
}

test "room that lasts doubles the hurry with each stretch, up to a limit" {
  (stretches, hurry) = each((2, 0.0), (3, 1.0 / 256.0), (4, 1.0 / 128.0), (12, 1.5), (99, 1.5))
  expect after(stretches, 0.125).hurry == hurry
}

test "room that's small beside the ripple takes longer stretches, which have to be alike" {
  expect after(6, 0.015625).hurry == 0.0
  expect after(7, 0.015625).hurry == 1.0 / 256.0

  var ripples = after(3, 0.0078125)
  for _ in 0..4 { ripples.falls(stretch(0.015625)) }
  expect ripples.hurry == 0.0
}

test "the limit is higher where there's less room, and lower with more patience" {
  expect after(99, 0.03125).hurry == 6.0
  expect after(99, 0.125, patience: 64).hurry == 0.375
  expect after(99, 0.125, patience: 1).hurry == 1.5
}

test "a ripple with next to no room brings no hurry" {
  expect after(99, each(0.004, 0.0, -0.125)).hurry == 0.0
}

test "only spare capacity that's left after the overloads lowers the price" {
  var ripples = after(99, 0.125)
  expect ripples.falls([0.25, -0.125, -0.25, -0.25, 0.125]) == [0.0, 0.0, 0.1875, 0.375, 0.0]
}

test "the hurry drops once the room is being taken up" {
  (room, hurry) = each((0.03125, 0.75), (0.0, 0.1875))
  var ripples = after(99, 0.125)
  for _ in 0..3 { ripples.falls(stretch(room)) }
  ripples.falls([0.25])
  expect ripples.hurry == hurry
}

test "it fades once the ripple is over" {
  var ripples = after(99, 0.125)
  ripples.falls(List.filled(300, 0.0))
  expect ripples.hurry < 1e-6
}

test "overloads that the capacity caused aren't a ripple" {
  var ripples = Ripples.new()
  for _ in 0..999 {
    expect ripples.observe(0.125, -0.375, 16) == 0.0
    expect ripples.observe(-0.375, 0.125, 16) == 0.0
  }
}
