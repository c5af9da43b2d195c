# Notes

## Open questions about the spec
None.

## Rules that must always hold
1. No price is ever negative, infinite or NaN.
2. An overloaded resource's price never falls, whatever its average, and even if the report ends an outage. No price rises without an overload.
3. A resource with a stale report, or with none, keeps its last price.
4. Flows with the same weight, bounds and resources get exactly the same rate, whenever each was declared.
5. No flow goes below its minimum, or above its maximum or its priced rate, with or without limits. A limit is named as holding it exactly when it has less than its priced rate.
6. A flow's bottleneck is one of its own resources, and none of the others costs more.
7. While capacities hold still, and `patience` is at least four times the lag, rates settle at the fair ones, and don't keep swinging. That holds under limits that are above the fair totals too, unless a limit prevents the overloads that would lead there.
8. Within 800 updates, a bursty load's mean comes within 10% of the mean capacity, and stays there. That's at the default settings and a lag of up to 4, apart from README.md's known weaknesses. The load and the capacity may each repeat every 16 reports or fewer, or vary at random, the load as widely as the exponential distribution.
9. A load that ripples doesn't keep the other flows from the room that it leaves. At the default settings they have half of it within 800 updates of an overload, apart from README.md's known weaknesses.
10. No single report cuts a rate by more than a third, where the flow's one resource has settled. Under a limit, that's a third of what the flow was really getting, apart from any change in its share. It only covers the update that uses the report.
11. After every call, the rates on a limited resource add up to no more than its limit, or its flows' minimums if those are more, give or take a millionth of that.
12. After every update, the flows share each limit by weight, and what one can't use goes to the rest. A new flow starts without waiting for one, if the minimums leave room.
13. An overload under a limit is answered promptly, whatever the flows' maximums. A bursty one is answered at its usual slower pace.
14. Declaring a flow or reading its rate doesn't get slower as flows are added.
15. The update that ends an outage puts the price back to what it was just before that outage, unless its usual step gives a lower one. If the new capacity is smaller than the last one before the outage, that's times the old capacity, divided by the new one. If the report shows an overload, the price only goes back if that raises it.
16. Short outages that keep recurring don't stop the reports between them from moving the price toward the fair one.
17. While one of a resource's flows uses another resource that's in an outage, spare capacity doesn't lower its price, unless it has a flow that could use the room. An overload still raises the price, and the end of its own outage still puts it back.

## Other rules that a user would notice
- A report is ignored unless it was measured later than the resource's other reports. One that's still waiting and is dated more than `max_age` after it doesn't count, since that may be from a wrong clock.
- An update with no new, fresh report for a resource leaves its damping and its record of bursts alone, as well as its price.
- A load that equals the capacity leaves the price alone, even if both are zero, unless the report ends an outage. A capacity of zero with any load is an overload.
- A report that's exactly `max_age` old is still fresh. One dated more than `max_age` ahead of the update counts as stale, and is dropped. Even before then, it doesn't shut out a report that was measured by the time of that update, and only replaces one if there's no room.
- Of the reports that are waiting at an update, only the latest fresh one counts. Of two that were measured at the same time, the first to arrive counts.
- Reports wait side by side, since only an update knows which clock was right. One is dropped early if it's between two that are within `max_age` of each other. A resource holds 8, and then each new one replaces the earliest that has another up to `max_age` after it, or else the earliest of all.
- A resource's price doesn't rise if it has no flows, or only paused ones, whose `max_rate` is at most `negligible_rate`. It can still fall.
- A flow whose rate is fixed counts toward how far an overloaded price rises, though no price can slow it, so that its bottleneck is still named. A tiny one therefore delays the others' recovery.
- A resource that a flow lists twice is paid for once. A flow with no resources gets its maximum rate.
- A flow that's at one of its bounds still has a bottleneck, if any of its resources has a price.
- A price that overshoots moves half as fast afterward, but never at less than a millionth of the gain. A `patience` above 16 also scales the gain down by `16 / patience`.
- With a patience to suit the lag, a change of up to 5% in a settled resource's load or capacity moves its rates by at most three times that.
- Unless the load is bursty, an excess that's over three times any recent one ends the damping at once, though the gain is still scaled down for a `patience` above 16. A turn that a jump in the reported capacity explains isn't counted as an overshoot.
- Where a slow swing could be a lag or a drift, settling wins over following the drift.
- A price whose swings keep outlasting its patience doubles that patience at each one after the sixth. It forgets what it learned at a turn that the rates didn't cause, or when its excess gets 1.5 times as bad as it was before.
- A price whose excess is barely shrinking speeds up, once its patience has run out.
- Where a load's peaks keep going over the capacity, but at least 0.5% of it stays spare on average, the price falls faster and faster, up to about a tenth per update at the default settings. It slows again as the flows take up the room. That goes for bursty loads too, but not for peaks that a drop in the reported capacity explains.
- A burst is an overload that follows a lull, and is either more than a quarter of the capacity above it, or follows one with more than an eighth of the capacity spare. One that a drop in the reported capacity since the lull explains doesn't count, unless the load has itself dropped by over 40% in one of the last 15 reports. After three such drops, a swing across the usual capacity counts too.
- A load is bursty after three bursts that each came within 16 reports of the last. It stops being so after 32 reports without one, or when two excesses in a row point the same way and are over 1.5 times any in the 15 reports before them.
- An outage starts when an update uses a report with a capacity of zero, and ends when one uses a report with more. Both of those updates count as in it. A time without reports does neither, and nor does a report that's stale or replaced.
- If a resource's very first report starts an outage, it has nothing to go back to, even if it was declared with a price.
- The end of an outage also puts the damping and the record of bursts back, so the outage counts as neither an overshoot nor a burst. The report that ends it is only remembered if its usual step stands. The damping isn't put back if there's nothing to go back to, or if an overload keeps the price from going back after an outage of 16 reports or more.
- An outage restarts the count of reports since the last burst. None of the next 16 reports is taken as wild, or stops the load from being bursty. For the next 64, built-up spare capacity makes its price fall at most 8 times as fast. After an outage of 16 reports or more, its lulls in that time count for nothing until the first burst, unless it waited in vain after the outage before.
- For rule 17, a flow could use the room if none of its resources is in an outage, and making that one free would speed it up by more than a millionth, within its share of any limits. A paused flow that uses a resource in an outage counts like any other.
- Spare capacity that rule 17 keeps from lowering a price doesn't speed that price up, or start or end a bursty spell. It can still make up for a bursty load's bursts.
- While a load is bursty, a report only counts for what the 15 before it don't make up for, and moves the price at 1/32 of the gain, or of 0.5 if that's less. One that's wholly made up for still moves the price its own way, at a millionth of the gain.
- A bursty load's price falls up to 32 times as fast once it has built up more than 32 reports' worth of spare capacity that no burst made up for. An overload that nothing made up for takes twice its size off that.
- A bursty load's bursts and excesses are measured by the usual capacity. That goes 1/64 of the way to each report's, at most doubling, and is never more than 4 times the largest in the last 17 reports. During an outage, any load is the largest burst.
- No burst counts for more than 64 times the usual capacity. A load or a capacity that's more than 8 times that above each of the last 16 is taken as wild, and its excess counts for no more than the usual capacity. So is the first load of an outage.
- A resource that goes idle after bursts is free within 100 updates, at the default settings.
- After an update, the rates under limits are as if one level had risen from zero. Each flow gets its weight times the level, but at least its minimum and at most its priced rate. When a limit is used up, its flows stop there, and the others go on.
- A limit that's both out of range and for an unknown name is refused as `bad_limit`.
- A granted total that's too large for a float is infinity.
- Two limits tie if they stop a flow at levels within a billionth of each other. `held_by` then names the one that sorts first.
- A flow that a limit holds at its minimum is held by the first of its limits to be used up, though the others would give it no more.
- Declaring a flow just as it was, or setting a limit to what it was, changes nothing. Clearing a limit that isn't there isn't refused.
- Where a limit holds a flow, prices take their steps as if its share were its maximum. A steady overload also lifts the price at once toward where it would start to slow any of the resource's flows.
- A flow that a limit keeps at its minimum, or at `negligible_rate` or less, only sets the size of a price's steps if the resource has no other flow that's running. It still counts toward how far the price rises.
