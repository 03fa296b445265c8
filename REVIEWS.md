# Reviews

## 2027-01-07, at 4540cc1
Two of its four bugs are still open, and keep their numbers.

**Tried, and found right.** Against the built server:
- 250 drawn fleets with ranks, events and compare hours. The reserve and rule 9 held in every check-in. Where schedules settled, outlooks, events, `expected` and delays matched what later check-ins did.
- Bad and odd fields, years 0 and 9999, time zones, paging, strangers, buoys on scientists' routes, old keys and retries.
- 1,200 overlapping and repeated check-ins, 12 at a time, with a repeated delay. The report matched a count by the second, and nothing changed after a kill and a restart.
- 200 neighbors with 5,000 priorities of 400 days in one area. The slowest request, a delay, took 2 s.

I also ran about 200 variants of the 120-day seasons in src/check_ins.tests, with early priority hours. None ended further into its reserve than its gauge's error. I didn't try data from older builds, or a clock that's set back.

### Bugs
Recorders are rated at 1,000 microwatts idle, 100,000 listening and 345,000 kB an hour, with reserves of 1,000 mWh and 5,000 MB. Day 0 is today, and earlier readings are sent with `at`. In bug 2 there's one recorder, a visit on day 60, and a rank 1 priority in hours 6 to 9 of days 1 to 10 (40 hours).

**2. If only some of the first recordings have been reported, the rates are many times too high.**
- Input: 20,000 mWh and 250,000 MB 24 hours ago. Now 17,576 mWh and 241,720 MB, after 24 hours of listening as rated. The check-in reports the first 2 hours, and the rest will come late.
- Right: the rated rates, and 150 hours with all 40 priority hours, as it gets if it reports all of the recordings or none. README.md said that, with an exact gauge, late recordings cost no priority hour.
- Got: about 12 times the ratings for listening and storage, and 10 hours, with 30 priority hours uncovered. Later check-ins put it right, but the hours in between are gone. In seasons with an exact gauge, a check-in every 72 hours and recordings 20 to 60 hours late, up to 10 priority hours were missed, against none when they came on time.
- Since failed recording has been recognized, that input gets the right listening rate. The storage rate is still 12 times too high, and it gets 56 hours. The seasons weren't run again.

**4. A recorder doubles up for a short neighbor even when it can reach every hour that the neighbor is short of.**
- Input: a visit on day 20. On days 1 to 10, area X has rank 1 in hours 6 to 9, and area Z has rank 2 in hours 14 and 15. Area Y has no priority. B hears X and Y, affords 20 hours, and checks in. Then A, which hears X and Z and affords 40, checks in.
- Right: A gets the other 20 hours of X, and the 20 of Z, as it does if B hears only X. NOTES.md has it double up only if the neighbor is short of hours "that only it can reach".
- Got: A gets all 40 hours of X, 20 of them B's, and none of Z. That lasts until B checks in again, and then A does. Meanwhile Z's outlook shows nothing uncovered.

### For the owner to decide
These are as README.md or NOTES.md describes them, but could hurt.
- **A delay's list can miss more than "a few" hours.** In 200 drawn fleets of 2 to 4 recorders, the buoys checked in in reverse order after a 10-day delay. In 56, priority hours that weren't listed were lost, 18 at worst. Counting routine hours too, it was 78 fleets, and 54 hours at worst. Real buoys keep no order, so read the outlook again once they've checked in.
- **A compare hour inside a priority can halve its coverage**. Two recorders afford 10 hours each, and a rank 1 priority has hours 0 and 1 on ten days. With `compare_hour` 0 they cover 10 of its 20 hours, and without it all 20.
- **A recorder may get no compare hour at all, with no warning**. That's so if it affords 20 hours, and a priority has 20 at other times of day.
- **Doubling up can go on for good, and free nothing.** B hears X and Y, A hears X and Z, and each affords 20 hours. Rank 1 events are in hours 6 and 7, for 10 days in X and 20 in Y. B needs the first ten days for Y anyway, yet A spends everything on those same hours, and Z's 20 hours of rank 2 stay uncovered.
- **A silent recorder counts as coverage even if it's forecast to run flat.** After its listening rating was tripled, its forecast was -27,793 mWh, and the outlook still showed all 40 priority hours as covered.
- **A second's gap between files costs the whole minute.** An hour of 59-second files, one each minute, is reported as 0 minutes. Any such gap keeps an event from being `is_recorded`.
- **A failed cell is learned as consumption.** One lasting fall of 20,000 mWh at the 4th of 11 daily readings, with 4 hours of listening a day, raised the listening rate by 23%.

## 2027-01-07, at ea61540
One of its four bugs is still open, and keeps its number. In it a battery runs flat before the boat comes, though its gauge is exact and every schedule that had it listen said `keeps_reserve`. This review looked where the last one didn't: at services, long waits, the clock and older data.

**Tried, and found right.** Against the built server:
- Data from five older builds, back to the first, upgraded at once and through each build in turn. Lists, reports, outlooks, schedules and a retried delay were as before, but for 2 microwatts in a rate from the first build.
- Unknown fields, a second server on the same folder, and each data file cut in half. It refused to start or kept its recorders.
- Seven delays of 14 MB each, listed after a restart, and check-ins and a delay during 24 outlooks at the quotas. A report on 20 recorders with 5.7 million recordings had the right count.

In a copy changed only so that its clock could be moved, I ran 450 drawn fleets hour by hour for 30 days. They had ranks, events, one or two visits, and buoys that checked in every 1 to 48 hours. Each kept its reserves, and recorded at most 2 fewer priority hours than its early outlooks said. A service of a sound recorder did no harm either.

### Bugs
It was seen in a scenario test of the unchanged program. There's one recorder, which checks in daily at 09:00 with exact levels and all of its recordings, and follows its schedules. It really draws 1,000 microwatts idle, 100,000 listening and 345,000 kB an hour, and is rated so. Its reserves are 1,000 mWh and 5,000 MB, and it has plenty of storage.

**4. After the server's clock was ahead, new readings are ignored without warning until that time comes.**
- Input: 20,000 mWh and a visit on day 60. The recorder checks in once while the server's clock is a year ahead. The clock is put right, and it checks in daily, with no `at`.
- Right: each schedule is sized from the levels just sent, and it ends at 1,036 mWh, as it does with no jump. NOTES.md ignores levels only if their `at` is older than the latest reading.
- Got: every check-in gets 200, and is planned from 20,000 mWh. It's flat on day 39, when it's given 176 more hours, with a forecast of 1,906 mWh. If the clock was 30 days ahead, it learns 43 times its listening rating on day 31, and gets an empty schedule. After a jump of an hour, a day or a week, it kept its reserve.

### For the owner to decide
These follow from README.md or NOTES.md, but could hurt. The seasons were run in the copy with the movable clock.
- **A delay's list assumes that buoys hear of it at once.** A recorder checked in every 72 hours, and its boat was delayed from day 10 to day 40 just after a check-in. The list had 1 priority hour, and was `is_settled`. It lost 40, since it kept up its old routine listening for three days.
- **Buoys that check in weekly cover much less**, since they're silent for four days in seven. Two recorders afforded 165 hours each, and ranks 1 and 2 had 160 hours each. With daily check-ins they recorded all 320. With weekly ones they doubled up on 160 hours, and missed 148 of rank 2.
- **One reading that's too high is believed.** A recorder with 17,000 mWh once said 65,535, and got 628 hours. Its buoy was then silent for 14 days, and the battery ran flat a month before the boat.
- **A rating that's over twice the real use puts routine hours ahead of priority ones**, since no rate is learned below half. A recorder that used a quarter of its `kb_per_hour`, as compression might give, missed 37 of 240 priority hours and recorded 74 routine ones. It could have afforded 300.
- **`deployed_at` defaults to now, and can't be changed.** If a recorder is registered without it after it was moored, its earlier recordings are refused, and only the buoy is told.
