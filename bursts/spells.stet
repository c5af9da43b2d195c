// Whether bursts have been coming often enough for the load to count as bursty.

import ./window { window_size }

// A load is bursty after this many bursts that each came within a window of the last. A steady
// load can overshoot too, but its swings die away or are longer.
pub const bursts_needed = 3

// It stays bursty until it has gone this long without one, since random bursts can be far apart.
const longest_calm = 2 * window_size

type BurstCount = Int where 0 <= it <= bursts_needed
type Calm = Int where 0 <= it <= longest_calm

pub type Spell {
  count: BurstCount = 0,
  // How many reports have come since the last burst.
  calm: Calm = 0,
}

pub fn Spell.new() -> Spell { Spell {} }

pub fn Spell.is_bursty(self) -> Bool { @count == bursts_needed }

pub fn Spell.note_report(edit self) {
  most_calm = if @is_bursty() { longest_calm } else { window_size }
  if @calm >= most_calm { @end() }
  @calm = min(@calm + 1, longest_calm)
}

pub fn Spell.note_burst(edit self) {
  @count = min(@count + 1, bursts_needed)
  @prolong()
}

// Starts the wait for the next burst over.
pub fn Spell.prolong(edit self) { @calm = 0 }

pub fn Spell.end(edit self) { @count = 0 }
