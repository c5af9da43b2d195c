// Checks the price after any run of outages against the rule, worked out from a list of the reports
// that were used. A twin shows what the usual step would give. It's given the report that ends an
// outage in a tiny unit, so the price that it would go back to is far too high to count.
import congestion { Controller, Flow, Report, Settings }

const tiny = 0.5.powi(500)

// Half of these are zero, so that outages are common.
table Capacity | amount: F64 {
  down         | 0.0
  still_down   | 0.0
  minus_zero   | -0.0
  small        | 50.0
  usual        | 100.0
  large        | 400.0
}

type Load = idle | light | full | heavy | as_granted
type Weight = Int where 1 <= it <= 9

// What else happens before an update. None of these reports is ever used.
type Extra =
  | replaced_report(Capacity)
  | stale_report(Capacity)
  | report_from_wrong_clock(Capacity)
  | new_weight(Weight)
  | limit(Capacity)

data Round { extra: Extra?, load: Load, capacity: Capacity }

// A report that was used, and the price that it left.
data Used { capacity: F64, price: F64 }

fn Load.amount(self, capacity: F64, granted: F64) -> F64 {
  match self {
    :idle => 0.0
    :light => 20.0
    :full => capacity
    :heavy => 500.0
    :as_granted => max(granted, 1.0)
  }
}

fn Extra.happen(self, edit controller: Controller, now: MonotonicTime) {
  unused = Report { load: 70.0, capacity: 0.0, measured_at: now - 1s }
  match self {
    :replaced_report(capacity) =>
      controller.report("disk", Report { ..unused, capacity: capacity.amount })
    :stale_report(capacity) => {
      controller.report("disk", Report {
        ..unused,
        capacity: capacity.amount,
        measured_at: now - 9s,
      })

      controller.update(now)
    }
    :report_from_wrong_clock(capacity) => controller.report("disk", Report {
      ..unused,
      capacity: capacity.amount,
      measured_at: now + 1h,
    })
    :new_weight(weight) =>
      controller.set_flow("job", Flow { resources: ["disk"], weight: F64(weight), max_rate: 1e3 })
    :limit(most) => controller.set_limit("disk", most.amount)
  }
}

fn expected_price(history: [Used], report: Report, usual_price: F64) -> F64 {
  last = history.last() else return usual_price
  if last.capacity > 0.0 or report.capacity == 0.0 { return usual_price }
  start = history.last_where(used => used.capacity > 0.0) else return usual_price

  price = start.price * max(start.capacity / report.capacity, 1.0)
  if report.load > report.capacity and price <= last.price { return usual_price }
  min(price, usual_price)
}

test "every outage ends at the price that the rule gives" (rounds: List<Round>, is_free: Bool) {
  var controller = Controller.new(Settings { max_age: 5s })
  controller.add_resource("disk", if is_free { 0.0 } else { 0.04 })
  controller.set_flow("job", Flow { resources: ["disk"], weight: 4.0, max_rate: 1e3 })
  var history = List<Used>(), now = MonotonicTime.distant_past() + 24h
  for round in rounds {
    now += 10s
    if round.extra is some(extra) { extra.happen(edit controller, now) }

    capacity = round.capacity.amount
    load = round.load.amount(capacity, controller.granted("disk"))
    report = Report { load, capacity, measured_at: now }
    unit = if history.last()?.capacity == 0.0 { tiny } else { 1.0 }
    var twin = copy controller
    twin.report("disk", Report { ..report, load: unit * load, capacity: unit * capacity })
    twin.update(now)
    controller.report("disk", report)
    controller.update(now)

    price = controller.price("disk")
    expect price == expected_price(history, report, twin.price("disk"))
    history.push(Used { capacity, price })
  }
}
