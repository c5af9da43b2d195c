// A gap is a time whose true load is missing from the window. Either the resource was down, or an
// outage elsewhere had stopped one of its flows.

import ./window { window_size }

// A gap can hide a burst, or leave the price a little too high. That shows for this many reports.
const aftermath = 4 * window_size

type Age = Int where 0 <= it <= aftermath

pub type Gap {
  // How many reports have come since.
  age: Age = aftermath,
  // Whether the lulls just after it are put down to a burst that it hid.
  is_awaiting_burst: Bool = false,
}

pub fn Gap.long_ago() -> Gap { Gap {} }

// The resource's own outage has just ended. A long one is sure to have hidden a burst.
pub fn Gap.note_outage(edit self, was_long: Bool) {
  @age = 0

  // It doesn't wait twice running, or a load with room to spare might never be heard.
  @is_awaiting_burst = was_long and not @is_awaiting_burst
}

// The resource is up, but its latest report lacks the load of a flow that's stopped.
pub fn Gap.note_missing_load(edit self) { @age = 0 }

pub fn Gap.note_burst(edit self) { @is_awaiting_burst = false }

// Moves one report further into the past.
pub fn Gap.recede(edit self) { @age = min(@age + 1, aftermath) }

// A window with a gap in it may lack the usual bursts or lulls, so the next would seem wild, or
// like a change of level.
pub fn Gap.is_in_window(self) -> Bool { @age < window_size }

pub fn Gap.is_recent(self) -> Bool { @age < aftermath }

pub fn Gap.excuses_lulls(self) -> Bool { @is_in_window() and @is_awaiting_burst }
