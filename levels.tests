fn demand(
  weight: Positive = 1.0,
  min_rate: NonNegative = 0.0,
  max_rate: NonNegative = 1e3,
) -> Demand {
  Demand { weight, min_rate, max_rate }
}

fn shares(demands: [Demand], limit: NonNegative) -> List<F64> {
  level = full_level(demands, limit)
  demands.map(each => level.rate_for(each))
}

fn are_near(rates: [F64], expected: [F64]) -> Bool {
  every at in 0..rates.size { rates[at].is_near(expected[at], 1e-9 * expected[at]) }
}

test "a limit is shared by weight, in any units" {
  rate = each(1e-300, 1.0, 1e300)
  weight = each(5e-324, 1e-9, 1.0, 5e307)
  demands = [1.0, 3.0].map(share => demand(share * weight, max_rate: 1e3 * rate))
  expect are_near(shares(demands, 120.0 * rate), [30.0 * rate, 90.0 * rate])
}

test "what one flow can't use goes to the rest, and minimums win" {
  demands = [demand(max_rate: 5.0), demand(min_rate: 60.0), demand(), demand(4.0)]
  expect shares(demands, 120.0) == [5.0, 60.0, 11.0, 44.0]
  expect shares(demands, each(60.0, 50.0, 0.0)) == [0.0, 60.0, 0.0, 0.0]
}

test "a limit that has room for every maximum holds nothing back" {
  expect full_level([demand(), demand(49.0)], 2000.0) == Level.endless()
  expect full_level([], 0.0) == Level.endless()
}

test "light flows share what a far heavier one leaves" {
  ratio = each(1e9, 1e300)
  demands = [demand(ratio, max_rate: 20.0), demand(1.0 / ratio), demand(3.0 / ratio)]
  expect are_near(shares(demands, 120.0), [20.0, 25.0, 75.0])
}

test "a flow whose share is just its maximum gets all of it" {
  weight = F64(each(1..100))
  demands = [demand(weight, max_rate: 1.0), demand(weight), demand(3.0 * weight)]
  expect shares(demands, 5.0)[0] == 1.0
}

test "the level stops as soon as the limit is reached, though no rate would rise for a while" {
  level = full_level([demand(max_rate: 5.0), demand(min_rate: 60.0)], 65.0)
  expect level.times(1.0) == 5.0
}

test "any flows stay within the limit or their minimums" (
  demands: List<Demand>,
  limit: NonNegative,
) {
  most = max(limit, demands.sum(each => each.min_rate))
  expect shares(demands, limit).sum(rate => rate / 2.0) <= most * 0.5000001
}
