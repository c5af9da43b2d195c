// The reports that are waiting for an update, and which of them it uses.

import ./readings { Reading, is_among, is_recent }

// A resource holds a few reports, since only an update knows which clock was right. There's a
// limit, so that they don't pile up if the updates stop.
const max_pending = 8

pub type Inbox {
  // The next update will use the latest of these that's fresh. There are usually one or two.
  pub readonly pending: List<Reading> = [],
  // The last report that an update used.
  pub readonly applied: Reading? = none,
}
  claim @pending.size <= max_pending

  // So no measurement is used twice, or after a later one.
  claim if @applied is some(applied) {
    every reading in @pending { reading.measured_at > applied.measured_at }
  }

pub fn Inbox.new() -> Inbox { Inbox {} }

pub fn Inbox.has_fresh_report(self, now: MonotonicTime, max_age: Duration) -> Bool {
  (@applied is some(applied) and applied.is_fresh(now, max_age))
    or @pending.any(reading => reading.is_fresh(now, max_age))
}

// Whether the resource is in an outage at this update, which may be the one that starts or ends it.
pub fn Inbox.is_out(self, now: MonotonicTime, max_age: Duration) -> Bool {
  @applied?.capacity == 0.0 or latest_fresh(@pending, now, max_age)?.capacity == 0.0
}

// Keeps the reading for the next update, unless it's a repeat or a newer one got here first.
pub fn Inbox.receive(edit self, reading: Reading, max_age: Duration) -> Bool {
  if @applied is some(applied) and reading.measured_at <= applied.measured_at { return false }
  if @pending.any(other => other.supersedes(reading, max_age)) { return false }

  if @place_for(reading, max_age) is some(at) {
    @pending[at] = reading
  } else {
    @pending.push(reading)
  }

  true
}

// The position of the waiting report that this reading should replace, if any.
fn Inbox.place_for(self, reading: Reading, max_age: Duration) -> Int? {
  // Of those that it supersedes, the earliest stays. Otherwise a run of readings, each a little
  // later than the last, could take the place of a true one and end too far ahead to be used.
  between = @pending.find_where(other => @pending.any(earlier => {
    earlier.measured_at < other.measured_at < reading.measured_at
      and reading.supersedes(earlier, max_age)
  }))

  if between is not none or @pending.size < max_pending { return between }

  // There's no room, so the earliest goes, of those that are superseded if there are any.
  @pending.find_min_by(other => {
    is_superseded = reading.supersedes(other, max_age) or @pending.any(later => {
      later.measured_at > other.measured_at and later.supersedes(other, max_age)
    })

    (not is_superseded, other.measured_at)
  })
}

// Returns the latest fresh report that's waiting, which then counts as used, and drops the rest.
pub fn Inbox.use_latest(edit self, now: MonotonicTime, max_age: Duration) -> Reading? {
  claim @pending.is_empty() and identical(@applied, result else old @applied)

  latest = latest_fresh(@pending, now, max_age)
  @pending.clear()
  if latest is not none { @applied = latest }
  latest
}

fn latest_fresh(readings: [Reading], now: MonotonicTime, max_age: Duration) -> Reading? {
  claim if result is some(found) {
    is_among(found, readings) and is_recent(found.measured_at, now, max_age)
  }

  claim every other in readings {
    if is_recent(other.measured_at, now, max_age) {
      result is some(found) and other.measured_at <= found.measured_at
    }
  }

  latest = try readings.max_by(reading => (reading.is_fresh(now, max_age), reading.measured_at))
  if latest.is_fresh(now, max_age) { latest } else { none }
}

pub spec fn Inbox.has_new_report(self, now: MonotonicTime, max_age: Duration) -> Bool {
  any reading in @pending { is_recent(reading.measured_at, now, max_age) }
}
