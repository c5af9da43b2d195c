// Finds spare capacity that a ripple hides. If a load's peaks go over the capacity whatever the
// price is, each one passes for an overshoot or a burst, and keeps the price slow. That price may
// be many powers of ten too high. So this compares whole stretches of the ripple, and hurries the
// price down for as long as they show room that isn't being taken up.

import ./pace { Excess, Patience }

// A stretch runs from the start of one overload to the start of another. It's at least a span long,
// which is the patience or this many reports, whichever is more.
const shortest_span = 16

// Unless its spare capacity is this many times its worst setback, that could be down to just where
// it started and ended. Then it goes on for more spans.
const clear_ratio = 4.0
const unclear_spans = 3.0

// After this many spans the ripple seems to be over. The pace has had time to pick up by itself.
const most_spans = 5.0

// A stretch has room if this much of the capacity is spare on average. A price that's following a
// slow drift leaves less.
const least_room = 0.005

// The hurry grows while the room is at least this fraction of what's usual. Below half, the flows
// are taking it up, and the hurry halves too.
const like_ratio = 2.0 / 3.0

// The hurry starts at this over the span. That's well below any damped pace, so a random load has
// to show room in many stretches running before it makes a difference.
const first_hurry = 1.0 / 16.0

// A longer stretch adds more, until the hurry is this over the span. From there a clear one only
// doubles it, since that may be a steady load, which a larger jump could set swinging.
const brisk_hurry = 4.0

// The steps in one span add up to about this many times the gain at most. With more, the flows
// would be far past the room before a stretch could show it.
const most_fall_per_span = 3.0

// What's left of the hurry after a stretch that has no room.
const kept_if_full = 0.125

// The spare capacity is in reports' worth, less the overloads. A setback is a fall from its most.
data Stretch {
  reports: F64 = 0.0,
  spare: F64 = 0.0,
  most_spare: F64 = 0.0,
  worst_setback: F64 = 0.0,
}

// Takes in one report, and returns how much of its spare capacity is left once the stretch's
// overloads have been made up for.
fn Stretch.add(edit self, excess: F64) -> F64 {
  @reports += 1.0
  @spare -= excess
  before = replace(edit @most_spare, max(@most_spare, @spare))
  @worst_setback = max(@worst_setback, @most_spare - @spare)
  @most_spare - before
}

fn Stretch.is_clear(self) -> Bool { @spare >= clear_ratio * @worst_setback }

fn Stretch.is_long_enough(self, span: F64) -> Bool {
  if @is_clear() { return @reports >= span }

  // A cycle has made up for its overloads at the same point each time, so that's the best end.
  if @spare == @most_spare { return @reports >= unclear_spans * span }
  @reports >= (unclear_spans + 1.0) * span
}

pub type Ripples {
  // How fast spare capacity lowers the price, as a multiple of the gain.
  hurry: F64 = 0.0,
  stretch: Stretch = Stretch {},
  // An average of the room in the latest stretches. It's none if the last one had no room.
  usual_room: F64? = none,
  was_overloaded: Bool = false,
}

pub fn Ripples.new() -> Ripples { Ripples {} }

// Takes in one report, and returns how far it should lower the price, as a multiple of the gain.
// The first excess is as a multiple of the capacity, and the second is as for `Pace.observe`.
pub fn Ripples.observe(
  edit self,
  excess: F64,
  excess_at_last_capacity: Excess,
  patience: Patience,
) -> F64 {
  span = F64(max(patience, shortest_span))
  starts_peak = excess > 0.0 and excess_at_last_capacity > 0.0 and not @was_overloaded
  if starts_peak and @stretch.is_long_enough(span) { @end_stretch(span) }
  @was_overloaded = excess > 0.0

  if @stretch.reports > most_spans * span { @hurry -= @hurry / span }
  @hurry * @stretch.add(excess)
}

fn Ripples.end_stretch(edit self, span: F64) {
  ended = replace(edit @stretch, Stretch {})
  room = ended.spare / ended.reports
  if room < least_room {
    @hurry *= kept_if_full
    @usual_room = none
    return
  }

  if @usual_room is some(usual) {
    // A random load's unclear stretches often have room by chance, but seldom the same amount.
    is_alike = room >= like_ratio * usual and (ended.is_clear() or usual >= like_ratio * room)
    if is_alike {
      is_brisk = ended.is_clear() and @hurry >= brisk_hurry / span
      growth = if is_brisk { 2.0 } else { 1.0 + ended.reports / span }
      grown = max(growth * @hurry, first_hurry / span)
      @hurry = min(grown, most_fall_per_span / (span * max(room, usual)))
    } else if room < usual / 2.0 {
      @hurry /= 2.0
    }
  }

  @usual_room = (room + (@usual_room else room)) / 2.0
}
