import ./bursts/window { Ratio }

// The net excess of each of these reports, with a steady capacity.
fn Bursts.nets(edit self, ratios: [Ratio]) -> ignorable List<Net?> {
  var nets = List<Net?>()
  for ratio in ratios { nets.push(@observe(ratio, 1.0).net) }

  nets
}

// What's known after this many turns of a cycle.
fn after(turns: Int, cycle: [Ratio]) -> Bursts {
  var bursts = Bursts.new()
  for _ in 0..turns { bursts.nets(cycle) }
  bursts
}

fn lull_and_burst(period: Size) -> List<Ratio> {
  List.filled_by(period, i => if i == period - 1 { 2.0 } else { 0.0 })
}

test "a load is bursty from its third burst, if they're at most 16 reports apart" {
  expect not after(2, lull_and_burst(each(2, 16))).is_bursty()
  expect after(3, lull_and_burst(each(2, 16))).is_bursty()
  expect not after(9, lull_and_burst(17)).is_bursty()
}

test "a burst is an overload that's well above a lull, or that follows a deep one" {
  expect after(9, [0.87, 1.01]).is_bursty()
  expect after(9, [0.875, 1.13]).is_bursty()
  expect not after(9, [0.875, 1.125]).is_bursty()
  expect not after(9, [0.0, 1.0]).is_bursty()
  expect not after(9, [1.0, 9.0]).is_bursty()
}

test "an overload that the capacity caused isn't a burst" {
  var bursts = Bursts.new()
  for _ in 0..9 {
    expect bursts.observe(1.0, 2.0).net is none
    expect bursts.observe(1.0, 0.5).net is none
  }
}

test "but it doesn't hide a burst that comes next" {
  var bursts = Bursts.new()
  for _ in 0..3 {
    for (load, capacity) in [(1.5, 2.0), (1.5, 1.0), (2.25, 1.0)] {
      _ = bursts.observe(load, capacity)
    }
  }

  expect bursts.is_bursty()
}

test "a load stays bursty for 32 reports after its last burst" {
  var bursts = after(3, [0.0, 2.0])
  bursts.nets(List.filled(32, 1.0))
  expect bursts.is_bursty()
  bursts.nets([1.0])
  expect not bursts.is_bursty()
}

test "two reports far beyond the recent ones show a change of level, but one doesn't" {
  far = each(0.5, 2.0, 64.0)
  var bursts = after(9, [0.8, 1.2])
  bursts.nets([far, 0.8, 1.2])
  expect bursts.is_bursty()

  bursts = after(9, [0.8, 1.2])
  bursts.nets([far, far])
  expect not bursts.is_bursty()
}

test "a report only counts for what the ones before it don't make up for" {
  (burst, nets) =
    each((4.0, [0.0, 0.0, 0.0, 0.0]), (6.0, [0.0, 0.0, 0.0, 2.0]), (2.5, [0.0, -0.5, -1.0, 0.0]))
  var bursts = after(9, [0.0, 0.0, 0.0, burst])
  expect bursts.nets([0.0, 0.0, 0.0, burst]).filter_map(net => net) == nets
}

test "a wild report counts as a plain overload, until it's repeated" {
  var bursts = after(9, [0.0, 2.0])
  expect bursts.nets([64.0, 64.0]).filter_map(net => net) == [1.0, 63.0]
}

test "spare capacity that builds up brings haste, and an overload takes it away twice as fast" {
  // From the third burst on, each turn leaves half of a report's worth spare.
  cycle: List<Ratio> = [0.0, 1.5]
  (turns, haste) = each((50, 1.0), (90, 12.0), (500, 32.0))
  var bursts = after(turns - 1, cycle)
  bursts.nets([0.0])
  expect bursts.observe(1.5, 1.0).haste == 1.0
  expect bursts.observe(0.0, 1.0).haste == haste

  bursts.nets([9.0, 9.0, 9.0])
  expect bursts.observe(0.0, 1.0).haste == 1.0
}

test "an outage may have hidden a burst, so the next one is neither late nor wild" {
  var bursts = after(2, lull_and_burst(16))
  bursts.nets(List.filled(15, 0.0))
  bursts.resume(was_long: false)
  bursts.nets(lull_and_burst(16))
  expect bursts.is_bursty()

  (burst, net) = each((16.0, 2.0), (64.0, 50.0))
  bursts.resume(was_long: false)
  expect bursts.nets([burst])[0] == net
}

test "after a long outage, lulls count for nothing until a burst or a whole window has come" {
  var bursts = after(9, [0.0, 2.0])
  bursts.resume(was_long: true)
  before = each(lull_and_burst(2), List<Ratio>.filled(16, 0.0))
  expect bursts.nets(before).all(net => net == 0.0)
  expect bursts.nets([0.0, 0.0])[1] == -1.0
}

test "but not after two long outages running" {
  var bursts = after(9, [0.0, 2.0])
  bursts.resume(was_long: true)
  bursts.resume(was_long: true)
  expect bursts.nets([0.0, 0.0])[1] == -1.0
}

type Eighths = Int where 0 <= it <= 64
type Cycle = List<Eighths> where it.size <= 14

test "the nets of any cycle come to its total excess, and none goes against its report" (
  rest: Cycle,
) {
  var cycle: List<Ratio> = [0.0, 2.0]
  for eighths in rest { cycle.push(F64(eighths) / 8.0) }

  var bursts = after(20, cycle)
  nets = bursts.nets(cycle).filter_map(net => net)
  expect nets.size == cycle.size
  expect nets.sum() == cycle.sum(ratio => ratio - 1.0)
  for at, net in nets { expect net * (cycle[at] - 1.0) >= 0.0 }
}
