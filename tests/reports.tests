// Gives one controller a mess of reports: late, repeated, stale and from wrong clocks. Its twin
// only gets those that should count, as picked by a plain search, and the two have to agree.
import congestion { Controller, Flow, Report, Settings }

const max_age = 5s

type Name = disk | link
type Load = idle | light | full | heavy
type Seconds = Int where 0 <= it <= 12
type Hours = Int where 1 <= it <= 4
type Event = measured_ago(Name, Load, Seconds) | dated_ahead(Name, Load, Hours)

// The reports that have come in since the last update, and how long ago that was.
data Round { seconds: Seconds, events: List<Event> }

fn two_resources() -> Controller {
  var controller = Controller.new(Settings { max_age, patience: 1 })
  for name in Name.all { controller.add_resource(name.name, 1.0) }
  controller.set_flow("job", Flow { resources: ["disk", "link"], max_rate: 100.0 })
  controller
}

fn report_of(load: Load, measured_at: MonotonicTime) -> Report {
  Report { load: F64(Int(load)), capacity: 2.0, measured_at }
}

// Of the true reports that are fresh, finds the latest, and of those the first to arrive.
fn report_that_counts(events: [Event], name: Name, now: MonotonicTime) -> Report? {
  for age in 0..=max_age.seconds() {
    for event in events {
      if event is :measured_ago(which, load, seconds) and which == name and seconds == age {
        return report_of(load, now - 1s * age)
      }
    }
  }

  none
}

test "only the latest fresh report counts, whatever else comes in" (rounds: List<Round>) {
  var controller = two_resources(), twin = two_resources()
  var now = MonotonicTime.distant_past() + 24h, last_used = Map<Name, MonotonicTime>()
  for round in rounds {
    now += 1s * round.seconds
    for event in round.events {
      match event {
        :measured_ago(name, load, seconds) =>
          controller.report(name.name, report_of(load, now - 1s * seconds))
        :dated_ahead(name, load, hours) =>
          controller.report(name.name, report_of(load, now + 1h * hours))
      }
    }

    for name in Name.all {
      report = report_that_counts(round.events, name, now) else continue
      if last_used.get(name) is some(time) and report.measured_at <= time { continue }
      last_used[name] = report.measured_at
      expect twin.report(name.name, report)
    }

    stale_before = Name.all.map(name => controller.is_stale(name.name, now))
    controller.update(now)
    twin.update(now)
    for at, name in Name.all {
      is_fresh = last_used.get(name) is some(time) and now - time <= max_age
      expect controller.price(name.name) == twin.price(name.name)
      expect stale_before[at] == not is_fresh
      expect controller.is_stale(name.name, now) == not is_fresh
    }
  }
}
