// The settings, once they've been checked.

import ./flows { Positive }
import ./pace { Patience }

pub type Gain = F64 where 0.0 < it <= 1.0

pub data Tuning { max_age: Duration, gain: Gain, patience: Patience, negligible_rate: Positive }
  where max_age >= 0s
