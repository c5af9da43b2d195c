# congestion
Shares disks, links and services among background jobs when their capacities keep changing. Each resource has a price, which rises while it's overloaded and falls while it has room. Each flow's rate is its weight divided by the sum of its resources' prices, kept within its bounds. The rates settle where they're *proportionally fair*: flows on one resource share it by weight, and a flow that needs several busy resources pays for each.

A price only rises after an overload. To stop flows from surging before then, give the resource a hard [limit](#limits).

The package only does the arithmetic. You measure the loads, pass in the time, and hold each job to its rate.

## Using it
Add it with `stet add PATH/TO/THIS/FOLDER local/congestion`.

```stet
import local/congestion { Controller, Flow, Report, Settings }

fn main() {
  var controller = Controller.new(Settings { max_age: 5s })
  controller.add_resource("disk")
  controller.add_resource("uplink")
  controller.set_flow("backup", Flow { resources: ["disk", "uplink"], weight: 2.0, max_rate: 200.0 })
  controller.set_flow("scrub", Flow { resources: ["disk"], max_rate: 200.0 })

  // A real program would do this once a second or so, with loads that it had measured.
  var now = Clock.monotonic()
  for _ in 0..60 {
    now += 1s
    backup = controller.rate("backup")
    scrub = controller.rate("scrub")
    controller.report("disk", Report { load: backup + scrub, capacity: 120.0, measured_at: now })
    controller.report("uplink", Report { load: backup, capacity: 30.0, measured_at: now })
    controller.update(now)
  }

  for flow in ["backup", "scrub"] {
    bottleneck = controller.bottleneck(flow) else "nothing"
    Console.print("{flow} gets {controller.rate(flow).to_fixed(1)}, limited by {bottleneck}")
  }
}
```
```text
backup gets 30.0, limited by uplink
scrub gets 90.0, limited by disk
```
demo/main.stet goes on to a capacity that drops and a resource that stops reporting. Build it with `stet build demo/main.stet -o tmp/demo`, and run tmp/demo.

| Call | What it does |
|-|-|
| `add_resource(name, price = 0.0)` | Declares a resource. Pass a price from an earlier run to carry on from there. |
| `set_flow(name, flow)` | Declares or replaces a flow: its `resources`, `weight` (1), `min_rate` (0) and `max_rate`. |
| `remove_flow(name)`, `remove_resource(name)` | Forget one. A resource can't be removed while a flow uses it. |
| `report(resource, report)` | Records a `load` and a `capacity`. It's ignored, and returns false, unless it was measured later than the resource's other reports. One that's still waiting and is dated more than `max_age` after it doesn't count, since that may be from a wrong clock. |
| `update(now)` | Moves the price of each resource that has a new report that isn't stale, and then shares out the limits. |
| `rate(flow)`, `price(resource)` | Return the current ones. |
| `bottleneck(flow)` | Names the flow's most expensive resource, or none if they're all free. |
| `set_limit(resource, limit)`, `clear_limit(resource)` | Set, change or take away the most that the resource's rates may add up to. Zero is allowed. |
| `limit(resource)` | Returns the limit, or none. A new resource has none. |
| `granted(resource)` | Returns the sum of its flows' rates, with or without a limit. |
| `held_by(flow)` | Names the resource whose limit holds the flow below its priced rate, or none if it has that rate. |
| `is_stale(resource, now)` | Says whether the resource's reports are stale, or it has none. |
| `flow_names()`, `resource_names()` | List what's declared. |

An unknown name or a number out of range fails with a `Problem`, and changes nothing. With 100,000 flows of five resources each, among 10,000 resources, a round of reports and an update takes about 16 ms without limits, or 40 ms while any resource is in an outage.

| Setting | Default | Meaning |
|-|-|-|
| `max_age` | You choose | A report that was measured longer ago than this is stale. |
| `gain` | 0.5 | The fraction of the excess demand that one update tries to remove, above 0 and at most 1. |
| `patience` | 16 | How many reports in a row have to point the same way before a damped price picks up speed. Above 16, it also scales the gain down by `16 / patience`, to suit the longer lag. A price that keeps swinging learns to wait longer. |
| `negligible_rate` | 1e-9 | A price stops rising once it alone would hold each of its flows to this rate, or to the flow's minimum. |

## Limits
A limit is the most that you'd ever hand out on a resource. It's in the unit of the flows' rates, whatever unit the reports use, and it applies even if there are no reports.

```stet
import local/congestion { Controller, Flow, Settings }

fn main() {
  var controller = Controller.new(Settings { max_age: 5s })
  controller.add_resource("disk")
  controller.set_limit("disk", 120.0)
  controller.set_flow("backup", Flow { resources: ["disk"], weight: 3.0, max_rate: 1000.0 })
  controller.set_flow("scrub", Flow { resources: ["disk"], max_rate: 1000.0 })
  controller.set_flow("trim", Flow { resources: ["disk"], max_rate: 20.0 })
  controller.update(Clock.monotonic())

  for flow in ["backup", "scrub", "trim"] {
    holder = controller.held_by(flow) else "nothing"
    Console.print("{flow} gets {controller.rate(flow).to_fixed(1)}, held by {holder}")
  }

  Console.print("the disk has granted {controller.granted("disk").to_fixed(1)}")
}
```
```text
backup gets 75.0, held by disk
scrub gets 25.0, held by disk
trim gets 20.0, held by nothing
the disk has granted 120.0
```
A flow's *priced rate* is what the prices alone would give it. After each update, the rates are as if one level had risen from zero. Each flow gets its weight times the level, but at least its minimum and at most its priced rate. When the rates on a resource add up to its limit, its flows stop there, and the others go on. If the minimums alone reach a limit, its flows get just those. `held_by` names the limit that stopped a flow, and a tie goes to the name that sorts first.

- **Choose a limit somewhat above the most that the resource could really do,** such as 1.2 to 2 times that. The prices still find the true capacity below it, and the limit bounds the surge when jobs start together or come back from idling.
- **An idle job still takes up its share,** since a limit counts rates and not loads. If nine of ten like jobs are idle, the busy one gets a tenth of the limit, however much room the reports show. So remove a job's flow while it idles, or lower its `max_rate`. Otherwise divide the limit that you'd choose by the fraction of the weight that's usually busy, and accept the larger surge.
- **Leave more room where flows cross several busy resources.** A limit that's only a little above the fair rates' total can prevent the overloads that would price the other resources. Its flows then stay at their shares of it, and not at the fair rates. In tests/networks.tests, fair rates of 70, 30 and 30 settle at 58, 38 and 38 under a limit of 135, but are reached under one of 150.
- **Call `update` after a batch of changes.** It needs no new report. Limits hold from the moment of each change, and a new flow starts at once if the minimums leave room. But until the update, flows may be far short of their shares, since what one can't use isn't passed on.

With 100,000 flows of five resources each, among 10,000 limited resources, declaring them all takes under a second, and an update and a reading of every rate about 0.4 s. Declaring a flow or reading its rate takes no more work as flows are added. `set_limit` and `granted` visit the resource's own flows, or every flow if there are no limits yet.

## Outages
While a resource is down, keep reporting it, with a `capacity` of zero and whatever load its jobs still ask for. Any load is then an overload, so the price climbs until its flows all but stop. When it's back, report its capacity again.

An outage starts when an update uses a report with a capacity of zero, and ends when one uses a report with more. A time without reports does neither, and nor does a report that's stale or replaced by a later one.

The update that ends an outage puts the price back to what it was just before that outage. If the new capacity is smaller than the one in the last report used before it, that price is scaled up to suit, but it's never scaled down. So a disk that cost 0.04 at a capacity of 100 costs 0.04 again at 100 or 200, and 0.08 if it comes back at 50. If the update's usual step gives a lower price, that one stands.

From there the price follows the reports as usual, and a load that was bursty is still judged by its average. Even if short outages keep recurring, the reports between them move the price toward the fair one.

- **An overloaded price still never falls.** If the report that ends the outage shows an overload, the price only goes back if that raises it. Otherwise it takes its usual step up, and later comes down step by step. So in that first report, give the load that the jobs' rates allow, and not a backlog. A burst counts too, so a bursty job gets less if outages of a few reports keep ending in its bursts.
- **A resource whose very first report starts an outage has nothing to go back to,** even if it was declared with a price. It comes down step by step too.
- **Under a lag, the rates can overshoot afterward.** The next reports still show the outage's low load, and each can halve a steady load's price. The rates can reach twice the capacity at a lag of 1, and 14 times at a lag of 4. A [limit](#limits) bounds that.

### A stopped flow's other resources
A flow that an outage has stopped leaves room on its other resources, and needs it when it comes back. So while one of a resource's flows also uses another resource that's in an outage, spare capacity doesn't lower the first one's price, unless it has a flow that could use the room. That's a flow which uses no resource that's in an outage, and which a lower price would speed up. One that's at its maximum, held by a limit, or kept at its minimum by its other prices doesn't count.

An outage counts for this from the update that starts it through the update that ends it. An overload still raises the price, and the end of the resource's own outage still puts it back.

**Where other flows did take the room, a returning flow can overload the resource for a while,** as a new flow would. A [limit](#limits) bounds that too.

## Getting good results
- **Make sure that an overload can show.** A price goes by the ratio of load to capacity, so each resource can have its own unit. Keep to that unit: report amounts per second, and not totals over intervals of varying length. Throughput never exceeds the true capacity, so report the demand, or use a target below the limit, as in `load: fraction_busy, capacity: 0.8`.
- **Bursts need to come at least once in 16 reports.** A load that keeps bursting is judged by its average, so report just what you measure. At the default settings, with a lag of up to 4, that holds for a load that repeats every 16 reports or fewer, and for one that varies at random, as widely as the exponential distribution. Within 800 updates its average comes within 10% of the capacity, and stays there. The price moves more slowly meanwhile. A slower cycle can't be told from a load that comes and goes, and can leave the resource far over its capacity on average. For one of those, measure over longer intervals.
- **A bursty load follows a changing capacity by its average.** Its mean comes within 10% of the mean capacity, if that varies at random or repeats every 16 reports or fewer. So it overloads the resource during each dip, and takes about 250 updates to come down to a lasting drop to a tenth. Slower changes are usually followed about as well, but deep ones can miss either way, and by several times for a job that's only busy in one report of 16. A load that never drops by half from one report to the next can pass for a steady one, and miss too.
- **A job beside a rippling load takes a few hundred updates to recover from an overload.** If that load's peaks go over the capacity by themselves, the price first has to make sure of the room between them. At the default settings, the job has half of that room within 800 updates, and usually 400. It can take 1,000 or more where the room is only a few percent of the capacity and the ripple is much larger, and far longer where it's under 0.5%.
- **Give each flow a realistic `max_rate`.** Resources start out free, so flows start at their maximums, and at the default settings it takes about six updates to cut a rate to a tenth.
- **Set `patience` to about four times your lag,** which is the number of updates that a new rate takes to show in the reports, including any time before the job looks it up. Rates are only promised to settle with at least that much. A price that overshoots moves half as fast afterward, which is what damps it, and rates then usually settle in 10 to 25 times the lag. With too little patience it speeds up again, and has to learn to wait. That takes 30 to 80 times the lag, and the swings are wide until then. Don't count on the learning, which only works if the load follows the rates smoothly and in proportion. With noisy or rounded reports, a lag that varies, jobs that look up their rates now and then, a load that grows faster than the rates, or a capacity that keeps changing, too little patience can let the swings go on for good. At the default, that shows from a lag of about 12. Settling can take over 100 times the lag, whatever the patience, if most of the load doesn't respond or the flows' maximums barely exceed the capacity. A price never slows below a millionth of the gain, which is too fast for a lag of more than about a million updates.
- **Don't set `patience` much higher than that.** It slows every price down: coming down step by step from a long [outage](#outages) takes about 40 updates at the default, and 300 at a patience of 160. A load or a capacity that drifts up and down again within about `6 * patience` reports looks like a swing too, so the price follows it poorly or holds near its average. Slower drifts are followed, though the error can double or triple for a while as the price tries out more patience.
- **Date your reports by the clock that you give `update`.** `report` isn't given the time, so it can't refuse one that's dated ahead, and that sets two limits. Eight reports from wrong clocks between two updates can push out a true one. And a report that's dated up to `max_age` ahead is taken as true: it can lower the price of a resource that's really overloaded, and it shuts out reports with earlier dates, while `is_stale` says false.
- **Minimum rates win over capacity.** If they add up to more than a resource can do, it stays overloaded.

## What's proved
The proofs cover which way a price moves, and how rates follow from prices. That rates settle, and that they add up to no more than a limit, is [only tested](#whats-only-tested).

Here a report is *fresh* if it's dated within `max_age` of the update, before or after. It's *waiting* from when it's kept until the next update. A rule marked † is proved for the [ranges below](#ranges).

Prices:
- A price is never negative, infinite or NaN. A new resource has the price that it was given.
- Only `update` moves a price, and it goes by the latest fresh report that's waiting.
- A price only rises if that report shows an overload. It only falls if the report shows spare capacity, or ends an outage with a load equal to the capacity. So an overloaded resource's price never falls.
- † Spare capacity lowers a price that's above zero, unless the room is kept for a stopped flow, as below. An overload raises a price until it alone would hold each of the resource's flows to its minimum, or to `negligible_rate` or less. It's only proved that the price moves at all, and the move can be too small to matter.

Outages:
- The update that ends an outage puts the price back to what it was just before, unless its usual step gives a lower one. So putting a price back never leaves it higher than it would have been, or below both that and the old price.
- The price that it goes back to is exactly the old one if the capacity is the same or larger. † Otherwise it's that times the old capacity, divided by the new one.
- There are two exceptions, which take just the usual step: no report was used before the outage, or the report that ends it shows an overload and going back wouldn't raise the price.
- Every other update that uses a report takes just the usual step, so a resource that has never had an outage always does.
- Where one of a resource's flows uses another resource that's in an outage, and none could use the room, the price doesn't fall, except to go back at the end of its own outage. A flow could use the room if it has no resource in an outage, and would gain over a millionth from this one being free, within its share of any limits. Working out that share is only tested. If a limit, or a flow under one, has changed since the last update, it's only proved that room isn't kept without a stopped flow.

Reports:
- `is_stale` is true exactly when neither a waiting report nor the last one used is fresh.
- An update leaves a resource's price, damping and record of bursts alone if it's stale, or has no new report. So updating more often than reports come in doesn't undo any of them.
- A late or repeated report is ignored, as the table of calls says, and any other valid one is kept. No report is used twice, or after a later one.
- Before an update, a waiting report is only dropped in favor of one that's up to `max_age` later, or if it's the earliest of 8 that are waiting.
- A few wrong clocks can't crowd out a true report, meaning one that's new, fresh and not dated after the update. If at most 8 reports arrive between updates, the update uses the true one or a later fresh one. If the only other is dated more than `max_age` ahead, it uses the true one, whichever came first.

Rates:
- A flow's priced rate is its weight over the sum of its resources' prices, kept within its bounds. `rate` returns just that if none of its resources has a limit.
- A limit never takes a flow below its minimum or above its priced rate, so a flow is always within its bounds.
- `held_by` is none exactly when the flow has its priced rate. Otherwise it names one of the flow's own resources, which has a limit.
- Flows with the same weight, bounds and resources get exactly the same rate, with or without limits, whenever they were declared, and in whatever order they listed the resources. If only the weight differs, the heavier flow is never slower.
- † Whatever was reported, one update cuts a flow's rate by at most a third, give or take a millionth, if the flow has just one resource and that has no limit. A flow with several resources can lose more, and later updates can cut again.
- † If that one resource has a limit, the flow's priced rate stays at two thirds or more of the rate that it had, so any further cut comes from its share. This is proved if no limit, and no flow under one, has changed since the last update, and the limit allowed the flow more than its minimum.
- A flow's priced rate never rises unless one of its resources got cheaper, or the flow was replaced. Otherwise a flow can only speed up if it was under a limit.
- A flow's bottleneck is one of its own resources, has a price, and costs at least as much as the others. A tie goes to the name that sorts first. It has none only if they're all free.

Calls:
- A call is refused exactly when a number is out of range, a name is unknown, a resource's name is taken, or a resource to be removed is in use. A refused call changes nothing.
- A flow stays as it was declared until it's replaced or removed, and a resource stays until it's removed. Declaring, removing or reporting on one leaves all of the others alone, apart from their shares of a limit. The two lists of names are exact.
- A limit reads back as it was set, until it's changed or cleared, or its resource is removed. A new resource has none.
- No call panics.

### Ranges
| The rule marked † | Is proved where |
|-|-|
| A price moves | The load and the capacity differ by at least 0.1%, and the gain is at least 0.001. The larger of the load and the capacity is between 1e-30 and 1e30, and the price is zero or in that range too. |
| A price is scaled after an outage | The ratio of the two capacities is between 1e-30 and 1e30. |
| A rate is cut by at most a third | The flow's weight and maximum are between 1e-15 and 1e15, and the price is at most 1e30. Its maximum, and what any limit allows it, are above both `negligible_rate` and 1e-15. |

## What's only tested
- That after every call, the rates on a limited resource add up to no more than its limit, or its flows' minimums, give or take a millionth, and that `granted` is their sum. This is tested on generated runs of calls, with numbers from the smallest float to the largest.
- That each update gives the shares described above, and `held_by` the right name, against a slow model. That a new flow starts at once. The speed at full size, by test/full_size.sh.
- That under a limit an overload is answered promptly, whatever the maximums, and that generated networks and bursty loads settle at their fair rates.
- That rates stay at the fair ones after an outage with no lag, and that a bursty load is still held to its capacity on average. Both are tested on one resource, and on a route of two. Scaling a price by a more extreme ratio of capacities. Generated runs of outages, with limits and unused reports among them, are also checked against a plain model, and so is keeping room on generated networks.
- That steady, noisy and bursty loads average 80% to 110% of the capacity between outages of up to 3 reports that take up a tenth of the time or less, with no lag. That a job recovers beside generated ripples, and that generated bursty loads come close to a changing capacity's mean. Longer searches have found rare misses, which [REVIEWS.md](REVIEWS.md) lists.
- Just how far a price moves, that it stops rising at the limit that `negligible_rate` and the minimums set, and which `Problem` a refusal gives.
- That rates settle within 1% of the fair ones, and stay there. This is tested on generated networks of up to 6 resources and 10 flows, with the default settings and a lag of up to 40 updates, against a separate solver. With a lag of up to 4, nine in ten settle within 100 updates, and a few whose capacities nearly tie take thousands. In each test the lag is fixed, and is the same for every resource.
- Damping on one resource: under lags of up to 200 updates with the default patience, and up to 1,000 with a patience to suit, and with a drifting load or an outage. Noisy reports are only tested with a patience that suits the lag.
- With the default gain, a lag of up to 100, jobs that look up their rates every 1 to 40 updates, and a patience to suit: that a change of up to 5% in a settled resource's load or capacity moves its rates by at most three times that, and that they settle again. A slight overload after an idle time can cut them by up to 40% for a while.
- Bursts on one resource, with the default settings and a lag of up to 4: that generated cycles and random loads average within 10% of the capacity, also beside a steady flow, from a `max_rate` of ten million times the capacity, and after a change of capacity or an outage, and that a resource which goes idle is free within 100 updates. In one outage test, a bursty job keeps a fixed rate of up to 70% of the capacity. With more than that in random bursts, the recovery can take over 800 updates, and overshoot.
- That a steady rate is back within 12 updates of one wild report, if there's no lag, and that a bursty job's rate barely moves for one. A wrong report that's small enough to pass for a burst takes up to 150 updates to wear off. Where a load only ripples, by 10% or so, a wild report also ends its damping. Under a lag, the true overloads that follow can then take the whole cut to about 45%.
- Longer mixes of late and repeated reports, and ones dated hours ahead, against a plain search for the one that should count.

Nothing is left to a check at run time, apart from refusing bad input.
