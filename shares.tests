// The rate that each pool's level gives a weight of 1, where flows of these weights ask for 1,000.
fn levels_of(pools: [Pool], weights: [F64]) -> List<F64> {
  demands = weights.map(weight => Demand { weight, min_rate: 0.0, max_rate: 1e3 })
  stopping_levels(pools, demands).map(level => level.times(1.0))
}

test "what a flow can't use because of one pool goes to the others in its next" {
  pools = [Pool { limit: 100.0, members: [0, 1] }, Pool { limit: 30.0, members: [0, 2] }]
  expect levels_of(pools, [1.0, 1.0, 2.0]) == [90.0, 10.0]
}

test "that carries on down a chain of pools" {
  pools = [
    Pool { limit: 50.0, members: [2, 3] },
    Pool { limit: 30.0, members: [1, 2] },
    Pool { limit: 20.0, members: [0, 1] },
  ]

  expect levels_of(pools, [1.0, 1.0, 1.0, 1.0]) == [30.0, 20.0, 10.0]
}

test "a pool that's empty, or whose flows were all stopped sooner, stops nothing" {
  pools = [
    Pool { limit: 0.0 },
    Pool { limit: 31.0, members: [0] },
    Pool { limit: 30.0, members: [0] },
  ]
  expect levels_of(pools, [1.0]) == [F64.infinity(), F64.infinity(), 30.0]
}

test "pools that tie each stop their flows, even if rounding parts them" {
  limits = [0.3, 0.1 + 0.2, 0.3]
  expect levels_of(limits.map(limit => Pool { limit, members: [0] }), [1.0]) == limits
}
