# Reviews

## 2027-01-08, at a3309ed
Two bugs, both about outages. Unless a case says otherwise, it uses TICKET.md's setup: the default settings, a `max_age` of 5s, a disk of capacity 100 declared at 0.04, and flows a and b with weights 1 and 3 and maximums of 1,000. Each resource has one report a second, numbered from 0, and then there's an update. The load is the sum of the rates, with no lag.

### What I tried
I used the public calls, from callers that aren't committed. These found nothing wrong:
- 300 networks built from known fair rates, each under 60 mixes of gain (0.1 to 1), lag (0 to 10), a patience to suit, and limits or none. 299 always settled within 28,000 updates. The other took 75,000 at the lowest gain and the longest lag.
- 20,000 runs of 150 calls, with many tied limits, weights and minimums. No limit was exceeded, `granted` was the sum of the rates, and after each update a limit that held a flow was used up and shared by weight.

I also tried outages (on routes of two resources, repeated, under a lag, and next to odd reports), 100,000 flows in a dozen layouts, and the gaps that README.md and NOTES.md name.

### Bugs
**1. Short outages that keep recurring leave a disk three quarters idle, for as long as they go on.**
- Input: the capacity is 0 in reports 10, 20, 30 and so on. The load has a 1% measuring error: it's 1.01 times the sum of the rates in even reports, and 0.99 times in odd ones. Remove flow b just before report 103.
- Right answer: a's rate climbs from 25 to about 100. Nine reports in ten show the disk a quarter full, and after an outage "the price follows the reports as usual". Without the error, or without the outages, the rate is within 1% of 100 after update 119.
- What it did: the rate is 25.0 after updates 119, 999 and 9,999. Before the outage ticket (3dd5b7b), it was 90.5 after update 199.
- A load of twice the rates in even reports and 0 in odd ones sticks too, at 25.5, even with an outage only every 16 reports. With exponentially random loads, the total rate sinks to about 19 and stays there, though no flow is removed. Those two did badly before the ticket as well.
- With a random error of up to 1%, the rate does recover, but slowly: it's 38 after update 199, where before the ticket it was 94 after update 119.

**2. The end of one resource's outage floods the other resources on its flows' routes.**
- Input: README.md's first example, run for longer. A disk of 120 and an uplink of 30 start out free. backup (weight 2) uses both, scrub uses the disk, and both have a maximum of 200. The disk's capacity is 0 in reports 100 to 219.
- Right answer: backup comes back to about 30. No flow or capacity has changed, there's no lag, and README.md said that "rates stay at the fair ones after an outage with no lag". It only warns of an overshoot under a lag.
- What it did: after update 220, backup gets 180, which is 6 times the uplink's capacity. The uplink is more than 10% over for 23 updates. Before the ticket, the peak was 93.
- It's worse without scrub and with a maximum of 1,000. An outage in just reports 100 to 104 then sends backup to 1,000, or 33 times the uplink's capacity, for five updates. Before the ticket, that peak was 86.
- The disk's own price is what the ticket asks for in both runs.

### For the owner to decide
These follow the rules as written, or are gaps that README.md or NOTES.md names, but each could hurt a user.
- **One low capacity just before an outage causes a flood after it.** A disk that fails partway through a second might report 5 in report 9, and 0 in 10 to 129. Back at 100, its flows get 1,339, where the peak was 113 before the ticket. That's the ticket's formula, and README.md doesn't warn of it.
- **A lag causes one too.** After an outage in reports 10 to 129, with maximums of a million, the rates reach 200 at a lag of 1 and 1,600 at a lag of 4. That's a little over README.md's 14 times.
- **A backlog in the report that ends an outage cancels putting the price back** (NOTES.md's open question). After that same outage, a load of 101 in report 130 leaves the price at 3,000,000,000, and the rates don't settle until update 193. If the outage starts at report 0, with no backlog, they settle at update 176.
- **Bursts that are 17 reports apart aren't controlled at all.** Jobs that do all their work in one report of 16 average 100. In one of 17, 20 or 60, they average 2,000, which is their maximums.
- **Too little patience can leave the widest swings for good.** With a capacity of 50, 5% noise and a lag of 40, the rates still swing between about 0 and 2,000 after 15,000 updates. Lags of 12 and 20 settled.
- **Idle jobs keep their shares of a limit.** With nine of ten idle under a limit of 120, the busy one gets 12 of the disk's 100.
- **Wrong clocks can hide an overload.** One report dated 5s ahead shut out the next five true ones. Eight that were dated 1 to 8 hours ahead pushed out a true one.
- **Some calls can be slow at full size** (100,000 flows and 10,000 resources). With no limits, reading `granted` for every resource takes 19 s, against 0.7 s with limits. And one contrived layout slows an update: disk k has ten flows with a minimum of k and a maximum of a million, its limit is 10k + 1, and all of the flows cross a hub whose limit is the sum of the disks'. An update takes 3 to 6 s, or 23 to 44 s with limits of 10k + 0.01. With limits 1% above the minimums, it takes 0.3 s.

## 2027-01-08, at ef72b56
Four more bugs, all with loads that vary. None needs an outage. They're numbered on from the review above, whose two are still open. Unless a case says otherwise, it has the default settings, a `max_age` of 5s, a disk of capacity 100 that starts free, and a flow a of weight 1 and maximum 1,000. There's one report and then one update a second, numbered from 0, with no lag. "The mean" is the mean load in reports 800 to 19,999.

### What I tried
The last review looked hardest at outages and limits, so I looked at varying loads and capacities. I used the public calls, from callers that aren't committed. These found nothing wrong, with lags of 0 to 4:
- 6,000 cycles of 2 to 16 reports (spikes, ripples, ramps and waves), with up to 10% noise. From update 800 on, each averaged within 2% of the capacity.
- 1,500 networks built from known fair rates, with a mix of bursty and steady flows, and limits or none. No resource averaged more than 6% over its capacity.
- 800 steady networks in which each resource had its own lag, and in about half its own gap between reports, of 1 to 30 updates. All settled at the fair rates.
- 400,000 updates of exponentially random loads, and pairs of jobs whose bursts have different periods.

I also tried capacities that dip, step or vary at random, loads that mostly don't respond, very unequal weights, other kinds of random load, lost reports, and bursts at other gains and patiences.

### Bugs
**3. Two minutes of overload can stop a flow for over nine hours.**
- Input: a second flow has a fixed rate of 91.5, as both its minimum and its maximum. Its load repeats 88, 88, 88, 102, and a's load is a's rate. The capacity is 50 in reports 1,000 to 1,119.
- Right answer: a soon goes back to about 8.5, which is what's spare. It had 9.8 before the dip, and only the capacity changed. If the fixed flow's load is a steady 91.5, a has half of what's spare 66 updates after the dip.
- What it did: a's rate is 0.000000002 after update 2,000, and 0.0004 after update 20,000. It takes 34,004 updates to get half of what's spare.
- After a dip of just 20 reports, that takes 5,848. With a fixed rate of 95 and loads of 88 and 102 in turn, it takes 56,654. Plain noise does it too: with a fixed rate of 92 and a random error of up to 10% in its load, it took 3,100 to 6,900 in eight runs.
- README.md only warns of "over 800 updates", and only for random bursts after an outage.

**4. A bursty job gets little more than half of a disk whose capacity keeps changing.**
- Input: the load is twice a's rate in even reports, and 0 in odd ones. The capacity is 10 in reports 4, 9, 14 and so on, so it averages 82.
- Right answer: a mean of 74 to 90. README.md says that a load which repeats every 16 reports or fewer averages within 10% of the capacity, and SPEC.md is about capacities that keep changing. A steady job gets 85.5 from the same disk.
- What it did: the mean is 46.3. With exponentially random loads it's about 42, and with dips to 1 the first load gets 28 of 80.
- If each capacity is instead drawn evenly from 10 to 190, the mean is about 62, where a steady job gets 97.

**5. Some random loads stay over the capacity on average, for good.**
- Input: the load is a's rate times a draw from the exponential distribution with mean 1, and each draw lasts for four reports.
- Right answer: a mean of 90 to 110. README.md promises that for a load "that varies at random, as widely as the exponential distribution", and so does rule 8 of NOTES.md.
- What it did: the mean was 117 to 124 in four runs. If each draw lasts for eight reports, it's 165 to 182.
- A load that varies far less misses too. If it's a's rate, except that each report has a 1 in 20 chance of being 0, the mean is about 113, or 119 with a lag of 4.
- The bursts ticket (da7f79f) only asked for a fresh exponential draw in each report, and these loads sometimes go more than 16 reports between bursts. So the owner could fairly choose to narrow README.md's promise instead.

**6. A very light flow keeps a bursty overload going well past the promised 800 updates.**
- Input: a's maximum is 120. A second flow has weight 0.001 and maximum 1,000, as a job that should only take leftovers might. The load is twice the sum of the rates in even reports, and 0 in odd ones.
- Right answer: reports 800 to 1,599 average 90 to 110, as README.md promises. Without the light flow, the rate is down to 110 by update 346. With it and a steady load, the total is by update 38.
- What it did: they average 120.6, and the total is above 110 through update 1,685.

### For the owner to decide
These follow the rules as written, or are gaps that README.md or NOTES.md names, but each could hurt a user.
- **Updating less often than reporting can hide bursts altogether,** since only the latest report counts. With loads of twice the rate and 0 in turn, and an update after every second report, the load averages 1,000 or 50, by which of the two comes last. README.md says to "report just what you measure", and doesn't say that each report needs its own update.
- **Lost reports can set a bursty job free.** For a job that's busy in one report of 16, losing two bursts in a row takes its rate from 100 to 444. With a tenth of all reports lost at random, the mean is 165, and the rate reaches 1,000 at times.
- **Like jobs that write in chunks aren't held, though one alone is.** One job that saves up its allowance and writes 1,024 at a time averages 100. Two that start together average 130, four 243, and ten about 600. Slowing them is what spreads their bursts past 16 reports, so the user can't tell in advance.
- **Under a lag, any large rise in capacity overshoots,** and README.md only warns of that after an outage. At a lag of 4, which the default patience suits, a step from 50 to 150 takes the load to 579. If the capacity switches between those every 30 reports, the load averages 150 against a capacity of 100.
- **Flows that are declared during an outage flood the disk when it ends,** since the old price doesn't allow for them. Add 40 flows like a during the outage in TICKET.md's case 1, and the rates total 1,100 after update 130.
- **A slight overload just after an outage can cut a rate by a full third.** After two minutes out, a load of exactly 100 and then one of 100.5 take a from 100 to 66.7. It's back within 5% eight updates later.
- **Removing resources is slow at full size.** Among 100,000 flows, removing 1,000 unused ones takes 2.7 s.

## Since those reviews
Bugs 1 to 4 are fixed, and so is the flood after a disk that fades. The owner has decided that the other findings need no change in behavior.

Searches of a few thousand generated cases each found these misses in the fixed code. They use the second review's setup.
- **Under a lag, the overshoots after recurring outages can add up.** At a lag of 4, with the disk down for 7 reports in every 35, a noisy job averages twice the capacity between outages, as in the old code. 5 cases in 2,000 averaged over 110, where the old code had 20.
- **Outages of a few reports that keep ending in an overload leave a disk underused,** since those don't put the price back. That's likelier under a lag. About 1 case in 90 averaged under 80, and the worst was 49. In the old code nearly a third did, though a few of these did better there.
- **A mild ripple on a changing capacity can miss its mean.** 3 cases in 2,000 did, by up to 17%. And with loads of 0.7 and 1.3 times the rate in turn, and a capacity of 10 in the last 20 reports of every 100, the job gets 77%, where the old code gave 101%.
- **Beside a large ripple that leaves 5% spare or less,** recovering from a dip to a capacity of 1 took up to 1,000 updates.
