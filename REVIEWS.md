# Reviews

## 2027-01-08, at a3309ed
Two bugs, both about outages. Unless a case says otherwise, it uses TICKET.md's setup: the default settings, a `max_age` of 5s, a disk of capacity 100 declared at 0.04, and flows a and b with weights 1 and 3 and maximums of 1,000. Each resource has one report a second, numbered from 0, and then there's an update. The load is the sum of the rates, with no lag.

### What I tried
I used the public calls, from callers that aren't committed. These found nothing wrong:
- 300 networks built from known fair rates, each under 60 mixes of gain (0.1 to 1), lag (0 to 10), a patience to suit, and limits or none. 299 always settled within 28,000 updates. The other took 75,000 at the lowest gain and the longest lag.
- 20,000 runs of 150 calls, with many tied limits, weights and minimums. No limit was exceeded, `granted` was the sum of the rates, and after each update a limit that held a flow was used up and shared by weight.

I also tried outages (on routes of two resources, repeated, under a lag, and next to odd reports), 100,000 flows in a dozen layouts, and the gaps that README.md and NOTES.md name.

### Bugs
**1. Short outages that keep recurring leave a disk three quarters idle, for as long as they go on.**
- Input: the capacity is 0 in reports 10, 20, 30 and so on. The load has a 1% measuring error: it's 1.01 times the sum of the rates in even reports, and 0.99 times in odd ones. Remove flow b just before report 103.
- Right answer: a's rate climbs from 25 to about 100. Nine reports in ten show the disk a quarter full, and after an outage "the price follows the reports as usual". Without the error, or without the outages, the rate is within 1% of 100 after update 119.
- What it did: the rate is 25.0 after updates 119, 999 and 9,999. Before the outage ticket (3dd5b7b), it was 90.5 after update 199.
- A load of twice the rates in even reports and 0 in odd ones sticks too, at 25.5, even with an outage only every 16 reports. With exponentially random loads, the total rate sinks to about 19 and stays there, though no flow is removed. Those two did badly before the ticket as well.
- With a random error of up to 1%, the rate does recover, but slowly: it's 38 after update 199, where before the ticket it was 94 after update 119.

**2. The end of one resource's outage floods the other resources on its flows' routes.**
- Input: README.md's first example, run for longer. A disk of 120 and an uplink of 30 start out free. backup (weight 2) uses both, scrub uses the disk, and both have a maximum of 200. The disk's capacity is 0 in reports 100 to 219.
- Right answer: backup comes back to about 30. No flow or capacity has changed, there's no lag, and README.md said that "rates stay at the fair ones after an outage with no lag". It only warns of an overshoot under a lag.
- What it did: after update 220, backup gets 180, which is 6 times the uplink's capacity. The uplink is more than 10% over for 23 updates. Before the ticket, the peak was 93.
- It's worse without scrub and with a maximum of 1,000. An outage in just reports 100 to 104 then sends backup to 1,000, or 33 times the uplink's capacity, for five updates. Before the ticket, that peak was 86.
- The disk's own price is what the ticket asks for in both runs.

### For the owner to decide
These follow the rules as written, or are gaps that README.md or NOTES.md names, but each could hurt a user.
- **One low capacity just before an outage causes a flood after it.** A disk that fails partway through a second might report 5 in report 9, and 0 in 10 to 129. Back at 100, its flows get 1,339, where the peak was 113 before the ticket. That's the ticket's formula, and README.md doesn't warn of it.
- **A lag causes one too.** After an outage in reports 10 to 129, with maximums of a million, the rates reach 200 at a lag of 1 and 1,600 at a lag of 4. That's a little over README.md's 14 times.
- **A backlog in the report that ends an outage cancels putting the price back** (NOTES.md's open question). After that same outage, a load of 101 in report 130 leaves the price at 3,000,000,000, and the rates don't settle until update 193. If the outage starts at report 0, with no backlog, they settle at update 176.
- **Bursts that are 17 reports apart aren't controlled at all.** Jobs that do all their work in one report of 16 average 100. In one of 17, 20 or 60, they average 2,000, which is their maximums.
- **Too little patience can leave the widest swings for good.** With a capacity of 50, 5% noise and a lag of 40, the rates still swing between about 0 and 2,000 after 15,000 updates. Lags of 12 and 20 settled.
- **Idle jobs keep their shares of a limit.** With nine of ten idle under a limit of 120, the busy one gets 12 of the disk's 100.
- **Wrong clocks can hide an overload.** One report dated 5s ahead shut out the next five true ones. Eight that were dated 1 to 8 hours ahead pushed out a true one.
- **Some calls can be slow at full size** (100,000 flows and 10,000 resources). With no limits, reading `granted` for every resource takes 19 s, against 0.7 s with limits. And one contrived layout slows an update: disk k has ten flows with a minimum of k and a maximum of a million, its limit is 10k + 1, and all of the flows cross a hub whose limit is the sum of the disks'. An update takes 3 to 6 s, or 23 to 44 s with limits of 10k + 0.01. With limits 1% above the minimums, it takes 0.3 s.
