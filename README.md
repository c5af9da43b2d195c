# congestion
Shares disks, links and services among background jobs when their capacities keep changing. Each resource has a price, which rises while it's overloaded and falls while it has room. Each flow's rate is its weight divided by the sum of its resources' prices, kept within its bounds. The rates settle where they're *proportionally fair*: flows on one resource share it by weight, and a flow that needs several busy resources pays for each.

The package only does the arithmetic. You measure the loads, pass in the time, and hold each job to its rate.

## Using it
Add it with `stet add PATH/TO/THIS/FOLDER local/congestion`.

```stet
import local/congestion { Controller, Flow, Report, Settings }

fn main() {
  var controller = Controller.new(Settings { max_age: 5s })
  controller.add_resource("disk")
  controller.add_resource("uplink")
  controller.set_flow("backup", Flow { resources: ["disk", "uplink"], weight: 2.0, max_rate: 200.0 })
  controller.set_flow("scrub", Flow { resources: ["disk"], max_rate: 200.0 })

  // A real program would do this once a second or so, with loads that it had measured.
  var now = Clock.monotonic()
  for _ in 0..60 {
    now += 1s
    backup = controller.rate("backup")
    scrub = controller.rate("scrub")
    controller.report("disk", Report { load: backup + scrub, capacity: 120.0, measured_at: now })
    controller.report("uplink", Report { load: backup, capacity: 30.0, measured_at: now })
    controller.update(now)
  }

  for flow in ["backup", "scrub"] {
    bottleneck = controller.bottleneck(flow) else "nothing"
    Console.print("{flow} gets {controller.rate(flow).to_fixed(1)}, limited by {bottleneck}")
  }
}
```
```text
backup gets 30.0, limited by uplink
scrub gets 90.0, limited by disk
```
demo/main.stet goes on to a capacity that drops and a resource that stops reporting. Build it with `stet build demo/main.stet -o tmp/demo`, and run tmp/demo.

| Call | What it does |
|-|-|
| `add_resource(name, price = 0.0)` | Declares a resource. Pass a price from an earlier run to carry on from there. |
| `set_flow(name, flow)` | Declares or replaces a flow: its `resources`, `weight` (1), `min_rate` (0) and `max_rate`. |
| `remove_flow(name)`, `remove_resource(name)` | Forget one. A resource can't be removed while a flow uses it. |
| `report(resource, report)` | Records a `load` and a `capacity`. It's ignored, and returns false, unless it was measured later than the resource's other reports. One that's still waiting and is dated more than `max_age` after it doesn't count, since that may be from a wrong clock. |
| `update(now)` | Moves the price of each resource that has a new report that isn't stale. |
| `rate(flow)`, `price(resource)` | Return the current ones. |
| `bottleneck(flow)` | Names the flow's most expensive resource, or none if they're all free. |
| `is_stale(resource, now)` | Says whether the resource's reports are stale, or it has none. |
| `flow_names()`, `resource_names()` | List what's declared. |

An unknown name or a number out of range fails with a `Problem`, and changes nothing. With 100,000 flows of five resources each, among 10,000 resources, a round of reports and an update takes about 15 ms.

| Setting | Default | Meaning |
|-|-|-|
| `max_age` | None | A report that was measured longer ago than this is stale. |
| `gain` | 0.5 | The fraction of the excess demand that one update tries to remove, above 0 and at most 1. |
| `patience` | 16 | How many reports in a row have to point the same way before a damped price picks up speed. |
| `negligible_rate` | 1e-9 | A price stops rising once it alone would hold each of its flows to this rate, or to the flow's minimum. |

## Getting good results
- **Make sure that an overload can show.** Only the ratio of load to capacity matters, so each resource can have its own unit. Throughput never exceeds the true capacity, so report the demand, or use a target below the limit, as in `load: fraction_busy, capacity: 0.8`.
- **Give each flow a realistic `max_rate`.** Resources start out free, so flows start at their maximums, and it takes about six updates to cut a rate to a tenth.
- **Set `patience` to at least four times your lag,** which is the number of updates that a new rate takes to show in the reports. A price that overshoots moves half as fast afterward, which is what damps it, and with too little patience it speeds up again and keeps swinging. Don't set it much higher, though. A load or a capacity that drifts up and down again within about `3 * patience` reports looks like a swing too, so the price holds near its average and doesn't follow it.
- **Minimum rates win over capacity.** If they add up to more than a resource can do, it stays overloaded.

## What's proved
- A price is never negative, infinite or NaN.
- Only `update` moves a price. It lowers one only if that resource's latest report is new and shows spare capacity, so an overloaded resource's price never falls. It raises one only if that report shows an overload.
- A resource keeps its price if its report is stale, or it has no new one.
- Flows with the same weight, bounds and resources get exactly the same rate, in whatever order they listed the resources.
- A rate is always within its flow's bounds. The formula for a rate never gives more for a higher total price, or less for a higher weight.
- A flow's bottleneck is one of its own resources, has a price, and costs at least as much as the others. It has none only if they're all free.
- No call panics.

## What's only tested
- That prices do move, and by how much, and that a flow's total price is the sum of its resources'.
- That rates settle within 1% of the fair ones. This is tested on generated networks of up to 6 resources and 10 flows, with a lag of up to 4 updates, against a separate solver. Nine in ten settle within 100 updates, and a few whose capacities nearly tie take thousands.
- Damping, under lags of up to 40 updates and under noisy reports, and recovery from an outage.
- That late and repeated reports are ignored, and what `is_stale` returns.
