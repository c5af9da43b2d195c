# Notes

## Open questions about the spec
- **Who knows a resource's capacity?** The spec says that it keeps changing, and that the user reports loads. Here each report gives the load and the capacity at that time. Only their ratio matters, so a user who can't know the true capacity reports utilization against a target.
- **What is fair?** Here it's weighted proportional fairness: a flow's rate is its weight divided by the sum of its resources' prices, kept within its bounds.
- **When is a report stale?** Here it's when the report was measured more than `max_age` before the update that would use it. The user has to choose `max_age`.
- **Must an overloaded resource's price rise?** The spec only says that it never falls. Here it stops rising once a higher price could slow no flow, or the flows would be starved long after the overload had ended.

## Rules that must always hold
1. No price is ever negative, infinite or NaN.
2. An overloaded resource's price never falls.
3. A resource with a stale report, or with none, keeps its last price.
4. Flows with the same weight, bounds and resources get exactly the same rate.
5. No flow is told to go below its minimum rate or above its maximum.
6. A flow's bottleneck is one of its own resources, and none of the others costs more.
7. While capacities hold still, rates settle at the fair ones, and don't keep swinging.
