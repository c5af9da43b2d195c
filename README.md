# congestion
This package decides how fast each of your background jobs may run, when they share disks, links or services whose capacities keep changing.

You declare each job as a *flow*, with the *resources* that it uses and a *weight* that says how important it is. Each resource has a *price*, which rises while it's overloaded and falls while it has room. A flow's *priced rate* is its weight divided by the sum of its resources' prices, kept between its minimum and maximum. So flows on one resource come to share it by weight, and a flow that needs several busy resources pays for each.

The package only does the arithmetic. You measure the loads, pass in the time, and hold each job to its rate.

## Using it
In your own project, run `stet add PATH/TO/THIS/FOLDER local/congestion`. Save this as src/main.stet, and run it with `stet run src/main.stet`.

```stet
import local/congestion { Controller, Flow, Report, Settings }

fn main() {
  var controller = Controller.new(Settings { max_age: 5s })
  controller.add_resource("disk")
  controller.add_resource("uplink")
  controller.set_flow("backup", Flow { resources: ["disk", "uplink"], weight: 2.0, max_rate: 200.0 })
  controller.set_flow("scrub", Flow { resources: ["disk"], max_rate: 200.0 })

  // A real program would do this once a second or so, with loads that it had measured.
  var now = Clock.monotonic()
  for _ in 0..60 {
    now += 1s
    backup = controller.rate("backup")
    scrub = controller.rate("scrub")
    controller.report("disk", Report { load: backup + scrub, capacity: 120.0, measured_at: now })
    controller.report("uplink", Report { load: backup, capacity: 30.0, measured_at: now })
    controller.update(now)
  }

  for flow in ["backup", "scrub"] {
    rate = controller.rate(flow).to_fixed(1)
    bottleneck = controller.bottleneck(flow) else "none"
    Console.print("{flow} gets {rate}, and its bottleneck is {bottleneck}")
  }
}
```
```text
backup gets 30.0, and its bottleneck is uplink
scrub gets 90.0, and its bottleneck is disk
```
To see a capacity drop and a resource stop reporting, run `stet run demo/main.stet` in this folder.

| Call | What it does |
|-|-|
| `add_resource(name, price = 0.0)` | Declares a resource. Pass a price from an earlier run to carry on from there. |
| `set_flow(name, flow)` | Declares or replaces a flow: its `resources`, `weight` (1), `min_rate` (0) and `max_rate`. |
| `remove_flow(name)`, `remove_resource(name)` | Forget one. A resource can't be removed while a flow uses it. |
| `report(resource, report)` | Records a `load` and a `capacity`. It ignores a late or repeated report, and returns false. |
| `update(now)` | Moves the price of each resource that has a new report that isn't stale, and then shares out the limits. |
| `rate(flow)`, `price(resource)` | Return the current ones. |
| `bottleneck(flow)` | Names the flow's most expensive resource, or none if they're all free. |
| `set_limit(resource, limit)`, `clear_limit(resource)`, `limit(resource)` | Set, take away or read a [limit](#limits). Zero is allowed, and a new resource has none. |
| `granted(resource)` | Returns the sum of its flows' rates, with or without a limit. |
| `held_by(flow)` | Names the resource whose limit holds the flow below its priced rate, if any does. |
| `is_stale(resource, now)` | Says whether the resource's reports are stale, or it has none. |
| `flow_names()`, `resource_names()` | List what's declared. |

An unknown name or a number out of range fails with a `Problem`, and changes nothing.

| Setting | Default | Meaning |
|-|-|-|
| `max_age` | You choose | A report is *fresh* if it's dated within this of the update, and is otherwise stale. |
| `gain` | 0.5 | One update tries to remove this fraction of the excess demand. It's above 0 and at most 1. |
| `patience` | 16 | A price slows down when it overshoots, and speeds up after this many reports in a row point the same way. |
| `negligible_rate` | 1e-9 | A price stops rising once it alone would hold each of its flows to this rate, or to the flow's minimum. |

At *full size*, which is 100,000 flows of five resources each among 10,000 resources, a round of reports and an update takes about 16 ms. It takes 40 ms during an outage, and 0.4 s with a limit on every resource.

## Getting good results
- **Report the demand, so that an overload can show.** Throughput never exceeds the true capacity. If that's all you can measure, aim below it, as in `load: fraction_busy, capacity: 0.8`. Each resource can have its own unit, but has to keep to it.
- **Report bursts just as you measure them.** A load that bursts at least once in 16 reports is judged by its average. Its price moves more slowly, and can take 800 updates to settle.
- **Give each flow a realistic `max_rate`.** Flows start at their maximums, and it takes about six updates to cut a rate to a tenth.
- **Set `patience` to about four times your *lag*,** which is the number of updates that a new rate takes to show in the reports. Rates then usually settle in 10 to 25 times the lag. With less they may keep swinging, and much more slows every price down.
- **Date your reports by the clock that you give `update`.**
- **Keep the minimums within the capacity.** They're always granted, even if that overloads the resource.

### Limits
A price only rises after an overload. To stop flows from surging before then, call `set_limit` with the most that their rates may add up to. The flows share a limit by weight, and what one can't use goes to the rest. So under a limit of 120, flows of weights 3 and 1 get 90 and 30 if both want more.

Choose 1.2 to 2 times the most that the resource could really do, in the unit of the flows' rates. The prices still find the true capacity below that. A limit holds at once, with or without reports, but after a change the flows may be short of their shares until you call `update`.

### Outages
While a resource is down, keep reporting it, with a `capacity` of zero and whatever load its jobs still ask for. Its price climbs until its flows all but stop. Their other resources keep their prices meanwhile, unless another flow could use the room.

When you report a capacity again, the price goes back to what it was, or higher for a smaller capacity. In that report, give the load that the jobs' rates allow, and not a backlog. An overloaded price never falls, so a backlog would leave it to come down step by step.

## Known weaknesses
The figures are for the default settings and a disk of capacity 100.
- **Bursts more than 16 reports apart aren't held,** unless you measure over longer intervals. Like jobs that write in chunks can spread their bursts that far.
- **Each report needs its own update,** or bursts can be hidden altogether. Lost reports can hide them too.
- **A random load needs a fresh, wide draw in each report.** Draws that last 4 or 8 reports average 124 or 179, and a load that's only idle in one report of 20 averages 112.
- **A bursty overload is answered slowly.** It lasts through each short dip in capacity, and for about 250 updates after a drop to a tenth. A very light flow can take it past 800 updates.
- **A changing capacity's mean can be missed.** A mild ripple, which never drops by half in one report, missed it by up to 17% in 3 cases of 2,000. Another got 77% of a slowly cycling capacity. With slow, deep changes, rare bursts can miss by several times.
- **A job recovers slowly beside a large ripple.** That can take 1,000 updates or more with 5% spare or less, and far longer under 0.5%. Beside fixed random bursts that take over 70% of the disk, it can take over 800, and overshoot.
- **Under a lag, any large rise in capacity overshoots.** After an outage, the rates can reach twice the capacity at a lag of 1, and 16 times at a lag of 4. Recurring outages can keep the average at twice the capacity. A limit bounds this.
- **The price that's put back doesn't allow for flows that were declared during the outage.** A returning flow can also overload a resource whose room others took. A limit bounds both.
- **Short outages that keep ending in an overload leave a disk underused.** About 1 generated case in 90 averaged under 80, and the worst was 49.
- **A small upset can cut the rates deeply for a while.** A slight overload after an idle time can take 40%. Under a lag, a wild report on a rippling load can take 45%.
- **No `patience` suits everything.** With too little, noisy or uneven reports can keep the rates swinging for good, from a lag of about 12. But a drift that turns within about `6 * patience` reports is followed poorly.
- **Settling can take over 100 times the lag** if most of the load doesn't respond, the maximums barely exceed the capacity, or two capacities nearly tie.
- **An idle job still takes up its share of a limit,** so remove its flow or lower its `max_rate`.
- **A tight limit can keep flows from their fair rates,** by preventing the overloads that would price their other resources. Leave more room where flows cross several busy ones.
- **Wrong clocks can hide an overload.** A report dated up to `max_age` ahead is taken as true, and shuts out earlier ones. Eight that are further ahead can push out a true one.
- **Some calls are slow at full size.** Removing a resource, or `granted` without limits, takes milliseconds each time. Limits that are barely above the minimums, all under one hub, can make an update take many seconds.

## What's proved
The proofs cover which way a price moves, and how rates follow from prices. A rule marked † is proved for the ranges in the table below.
- A price is never negative, infinite or NaN. Only `update` moves it, by the latest fresh report that's waiting, so a stale resource keeps its price.
- A price only rises after an overload, and an overloaded resource's price never falls.
- † An overload does raise a price, up to where `negligible_rate` stops it. Spare capacity does lower it, unless it's zero or the room is kept for a stopped flow. The move may be tiny.
- The end of an outage puts the price back, unless the usual step gives a lower one. † The old price is scaled up for a smaller capacity. It isn't put back if no report was used before the outage, or if there's an overload and going back wouldn't raise it.
- While room is kept for a stopped flow, the price doesn't fall, except to go back after its own outage. This isn't proved for the update just after a limit, or a flow under one, has changed. How much a limit lets another flow use is only tested.
- No report is used twice, or after a later one. If at most 8 arrive between updates, and one is new, fresh and not dated ahead, the update uses that or a later fresh one. `is_stale` is true exactly when neither a waiting report nor the last one used is fresh.
- A flow with no limit gets its priced rate. A limit never takes it above that or below its minimum, and `held_by` names one of its limits exactly when it gets less.
- Flows with the same weight, bounds and resources get exactly the same rate. If only the weight differs, the heavier is never slower. Higher prices never raise a priced rate.
- † One update cuts a rate by at most a third, give or take a millionth, if the flow has one resource and no limit. Under a limit, any further cut comes from its share, provided that share was above its minimum and no limit, or flow under one, has just changed.
- A flow's bottleneck is the most expensive of its own resources, and a tie goes to the name that sorts first.
- A call is refused exactly when a number is out of range, a name is unknown, a resource's name is taken, or a resource to be removed is in use. A refused call changes nothing, and what you declared stays until you change it. Declaring, removing or reporting on one flow or resource leaves the others alone, apart from their shares of a limit. No call panics.

| The rule marked † | Is proved where |
|-|-|
| A price moves | The load and the capacity differ by at least 0.1%, and the gain is at least 0.001. The larger of the load and the capacity is between 1e-30 and 1e30, and the price is zero or in that range too. |
| A price is scaled after an outage | The ratio of the two capacities is between 1e-30 and 1e30. |
| A rate is cut by at most a third | The flow's weight and maximum are between 1e-15 and 1e15, and the price is at most 1e30. Its maximum, and what any limit allows it, are above both `negligible_rate` and 1e-15. |

## What's only tested
- Rates settle within 1% of the fair ones. This is tested against a separate solver, on networks of up to 6 resources and 10 flows, with one fixed lag of up to 40. A single resource is also tested with noise, drifts, small upsets and lags of up to 1,000.
- The rates on a resource add up to no more than its limit, or its flows' minimums, and `granted` is their sum. The shares, and which limit `held_by` names, are checked against a slow model.
- With the default settings and a lag of up to 4, a bursty load averages within 10% of the capacity, or of a changing capacity's mean. A job beside a rippling load recovers from an overload.
- With no lag, rates return to the fair ones after an outage, and loads average 80% to 110% of the capacity between short, recurring ones.
- With no lag, a steady rate is back within 12 updates of one wild report. A bursty one takes up to 150 after a wrong report.
- Tests alone check how far a price moves, where it stops rising, which `Problem` a refusal gives, and the speed at full size under limits.

Nothing is left to a check at run time, apart from refusing bad input.

## Working on it
[NOTES.md](NOTES.md) has the finer rules. Check a change with `stet prove --thorough`, and then `stet test --thorough --scripts`.

The public calls are in congestion.stet. An update sums up each resource's flows (routes.stet) and finds whose room is kept (kept_room.stet). Each resource (resources.stet) then picks a report (inboxes.stet), sizes its step (damping.stet), and may end an outage (outages.stet). Last, the limits are shared out (limits.stet). The simulations in tests/ all run on tests/world.tests.
