// One step of a price, up or down.

import ./flows { NonNegative }
import ./readings { Reading, is_clearly_over, is_moderate }

// No update moves a price by more than this fraction of its scale, so one wild measurement can't do
// much harm.
pub const max_step = 0.5

pub type Step = F64 where 0.0 <= it <= max_step

pub fn raised(
  price: NonNegative,
  step: Step,
  scale: NonNegative,
  ceiling: NonNegative,
) -> NonNegative {
  proved require scale >= price

  claim price <= result <= half_again(scale)
  claim if step >= 1e-13 and price < ceiling and scale >= F64.smallest_normal() {
    if price == 0.0 or is_moderate(price) { result > price }
  }

  prove step * scale >= step * price
  prove price + step * scale >= price + step * price
  prove if step >= 1e-13 and is_moderate(price) { price + step * price > price }
  prove if step >= 1e-13 and scale >= F64.smallest_normal() { step * scale > 0.0 } by {
    product_keeps_order(1e-13, step, F64.smallest_normal(), scale)
  }

  prove step * scale <= 0.5 * scale
  prove price + step * scale <= scale + step * scale
  prove scale + step * scale <= scale + 0.5 * scale
  max(price, min(price + step * scale, ceiling))
}

pub fn lowered(price: NonNegative, step: Step, scale: NonNegative) -> NonNegative {
  proved require scale >= price

  claim result <= price
  claim if step >= 1e-13 and is_moderate(price) { result < price }

  prove step * scale >= step * price
  prove price - step * scale <= price - step * price
  prove if step >= 1e-13 and is_moderate(price) { price - step * price < price }
  max(price - step * scale, 0.0)
}

proof fn product_keeps_order(a: F64, above_a: F64, b: F64, above_b: F64) {
  require 0.0 < a <= above_a, 0.0 < b <= above_b

  claim a * b <= above_a * above_b

  prove a * b <= above_a * b
  prove above_a * b <= above_a * above_b
}

pub proof fn half_again_keeps_order(low: F64, high: F64) {
  require 0.0 <= low <= high

  claim half_again(low) <= half_again(high)

  prove 0.5 * low <= 0.5 * high
  prove low + 0.5 * low <= high + 0.5 * low
}

// Whether a price went to no more than half again what it was, or half again a flow's mean price.
pub spec fn rises_gently(before: F64, after: F64, mean_price: F64) -> Bool {
  after <= half_again(max(before, mean_price))
}

pub spec fn half_again(price: F64) -> F64 { price + 0.5 * price }

// However damped a price is, spare capacity has to lower it.
pub spec fn answers_spare_capacity(before: F64, after: F64, used: Reading, gain: F64) -> Bool {
  if can_move(before, gain) and is_clearly_over(used.capacity, used.load) and before > 0.0 {
    after < before
  }
}

// And an overload has to raise it, if it's below this ceiling.
pub spec fn answers_overload(
  before: F64,
  after: F64,
  used: Reading,
  ceiling: F64,
  gain: F64,
) -> Bool {
  if can_move(before, gain) and is_clearly_over(used.load, used.capacity) and before < ceiling {
    after > before
  }
}

// Whether a step is sure to survive rounding.
spec fn can_move(price: F64, gain: F64) -> Bool {
  gain >= 0.001 and (price == 0.0 or is_moderate(price))
}
