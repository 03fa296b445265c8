# Reviews

## 2027-01-07, at 4540cc1
Four bugs. The first three are in learning the rates, and cost priority hours that the recorder could afford.

**Tried, and found right.** Against the built server:
- 250 drawn fleets with ranks, events and compare hours. The reserve and rule 9 held in every check-in. Where schedules settled, outlooks, events, `expected` and delays matched what later check-ins did.
- Bad and odd fields, years 0 and 9999, time zones, paging, strangers, buoys on scientists' routes, old keys and retries.
- 1,200 overlapping and repeated check-ins, 12 at a time, with a repeated delay. The report matched a count by the second, and nothing changed after a kill and a restart.
- 200 neighbors with 5,000 priorities of 400 days in one area. The slowest request, a delay, took 2 s.

I also ran about 200 variants of the 120-day seasons in src/check_ins.tests, with early priority hours. None ended further into its reserve than its gauge's error. I didn't try data from older builds, or a clock that's set back.

### Bugs
Recorders are rated at 1,000 microwatts idle, 100,000 listening and 345,000 kB an hour, with reserves of 1,000 mWh and 5,000 MB. Day 0 is today, and earlier readings are sent with `at`. In bugs 1 to 3 there's one recorder, a visit on day 60, and a rank 1 priority in hours 6 to 9 of days 1 to 10 (40 hours).

**1. Storage that reads 0 for a while cuts listening long after it reads right again.**
- Input: 11 daily check-ins that end now, starting at 50,000 mWh and 250,000 MB. Each day it reports a 4-hour recording, and uses just its rating (424 mWh and 1,380 MB). The 4th and 5th check-ins say `storage_mb` 0, and the last six are right again.
- Right: 432 hours, with all 40 priority hours, as it gets with no wrong readings, or if it's the battery that reads 0. The storage came back to just where it should be, so none of it was used.
- Got: a learned `kb_per_hour` of 10,589,167, and 20 hours, with 20 priority hours uncovered. It's the same if both levels read 0. In a season with daily check-ins, priority hours 6 to 9 on days 1 to 119, and storage reading 0 on days 2 and 3, it missed 245 of 476 priority hours. With the battery reading 0 on those days, it missed 8.
- One wrong reading can do it too. Check in hourly, listening all the time as rated, with `storage_mb` 0 in the 7th check-in only. The next five get empty schedules and a `kb_per_hour` of 41,666,667. NOTES.md says that both readings around a rise in storage are ignored.

**2. If only some of the first recordings have been reported, the rates are many times too high.**
- Input: 20,000 mWh and 250,000 MB 24 hours ago. Now 17,576 mWh and 241,720 MB, after 24 hours of listening as rated. The check-in reports the first 2 hours, and the rest will come late.
- Right: the rated rates, and 150 hours with all 40 priority hours, as it gets if it reports all of the recordings or none. README.md said that, with an exact gauge, late recordings cost no priority hour.
- Got: about 12 times the ratings for listening and storage, and 10 hours, with 30 priority hours uncovered. Later check-ins put it right, but the hours in between are gone. In seasons with an exact gauge, a check-in every 72 hours and recordings 20 to 60 hours late, up to 10 priority hours were missed, against none when they came on time.

**3. A small error of the battery gauge, before any listening, empties the schedule.**
- Input: 20,000 mWh 6 hours ago, and 19,894 now, with 250,000 MB both times and no recordings. That's 100 mWh, or 0.5%, under the true level.
- Right: about the 174 hours that 19,994 mWh gets, with all 40 priority hours. The error is worth one hour of listening. NOTES.md says that the noisier the gauge, the closer the rates stay to their ratings.
- Got: a learned idle draw of 17,667 microwatts, an empty schedule, and a forecast of -5,947 mWh. More readings don't soon help: starting from 50,000 mWh, six readings 6 hours apart that were off by 300, -200, 100, -300, 200 and -300 left it at 11,476. In seasons with 30,000 mWh, daily check-ins and a gauge that's off by up to 600, 5 of 12 missed 4 or 5 of those 40 priority hours, and then spent the battery on routine ones.

**4. A recorder doubles up for a short neighbor even when it can reach every hour that the neighbor is short of.**
- Input: a visit on day 20. On days 1 to 10, area X has rank 1 in hours 6 to 9, and area Z has rank 2 in hours 14 and 15. Area Y has no priority. B hears X and Y, affords 20 hours, and checks in. Then A, which hears X and Z and affords 40, checks in.
- Right: A gets the other 20 hours of X, and the 20 of Z, as it does if B hears only X. NOTES.md has it double up only if the neighbor is short of hours "that only it can reach".
- Got: A gets all 40 hours of X, 20 of them B's, and none of Z. That lasts until B checks in again, and then A does. Meanwhile Z's outlook shows nothing uncovered.

### For the owner to decide
These are as README.md or NOTES.md describes them, but could hurt.
- **A delay's list can miss more than "a few" hours.** In 200 drawn fleets of 2 to 4 recorders, the buoys checked in in reverse order after a 10-day delay. In 56, priority hours that weren't listed were lost, 18 at worst. Counting routine hours too, it was 78 fleets, and 54 hours at worst. Real buoys keep no order, so read the outlook again once they've checked in.
- **A compare hour inside a priority can halve its coverage**. Two recorders afford 10 hours each, and a rank 1 priority has hours 0 and 1 on ten days. With `compare_hour` 0 they cover 10 of its 20 hours, and without it all 20.
- **A recorder may get no compare hour at all, with no warning**. That's so if it affords 20 hours, and a priority has 20 at other times of day.
- **Doubling up can go on for good, and free nothing.** B hears X and Y, A hears X and Z, and each affords 20 hours. Rank 1 events are in hours 6 and 7, for 10 days in X and 20 in Y. B needs the first ten days for Y anyway, yet A spends everything on those same hours, and Z's 20 hours of rank 2 stay uncovered.
- **A silent recorder counts as coverage even if it's forecast to run flat.** After its listening rating was tripled, its forecast was -27,793 mWh, and the outlook still showed all 40 priority hours as covered.
- **A second's gap between files costs the whole minute.** An hour of 59-second files, one each minute, is reported as 0 minutes. Any such gap keeps an event from being `is_recorded`.
- **A failed cell is learned as consumption.** One lasting fall of 20,000 mWh in bug 1's readings, with no zeros, raised the listening rate by 36%.

## 2027-01-07, at ea61540
Four more bugs. In three of them a battery runs flat before the boat comes, though its gauge is exact and every schedule that had it listen said `keeps_reserve`. This review looked where the last one didn't: at services, long waits, the clock and older data.

**Tried, and found right.** Against the built server:
- Data from five older builds, back to the first, upgraded at once and through each build in turn. Lists, reports, outlooks, schedules and a retried delay were as before, but for 2 microwatts in a rate from the first build.
- Unknown fields, a second server on the same folder, and each data file cut in half. It refused to start or kept its recorders.
- Seven delays of 14 MB each, listed after a restart, and check-ins and a delay during 24 outlooks at the quotas. A report on 20 recorders with 5.7 million recordings had the right count.

In a copy changed only so that its clock could be moved, I ran 450 drawn fleets hour by hour for 30 days. They had ranks, events, one or two visits, and buoys that checked in every 1 to 48 hours. Each kept its reserves, and recorded at most 2 fewer priority hours than its early outlooks said. A service of a sound recorder did no harm either.

### Bugs
Each was seen in a scenario test of the unchanged program. There's one recorder, which checks in daily at 09:00 with exact levels and all of its recordings, and follows its schedules. It really draws 1,000 microwatts idle, 100,000 listening and 345,000 kB an hour, and is rated so unless the bug says otherwise. Its reserves are 1,000 mWh and 5,000 MB, and it has plenty of storage. Priorities are rank 1.

**1. Long listening undoes an idle draw that was learned rightly, and the battery runs flat.**
- Input: 50,000 mWh, a visit on day 300, and a priority in every hour of days 40 to 70. `idle_microwatts` is rated at 100.
- Right: 417 hours, and 1,076 mWh for the boat, as it gets when rated at 1,000. By day 39 it has learned exactly 1,000, and every later reading agrees with that.
- Got: the learned idle draw falls to 436 by day 55, and 257 by day 70. It listens for 458 hours, and is flat on day 174. Rated at 300, it's flat on day 291. Rated at 500, it ends at 676 mWh.
- To see it at once, with a visit on day 240, send 57 daily readings with `at` that end now, starting at 60,000 mWh and 1,000,000 MB. The first 28 days each use 24 mWh. The last 28 each report a 15-hour recording, and use 1,524 mWh and 5,175 MB. It learns 210, and is given 140 hours where it can afford 97.

**2. A battery that was flat while it waited for the boat makes the next one run flat too.**
- Input: `battery_mwh` is 0 on days 0 to 9. On day 10 it's serviced, reports 50,000 mWh, and is moved to a visit on day 190. A priority has every hour of days 12 to 50.
- Right: 446 hours, as it gets if the old battery still had a little charge. A flat battery can't show what a recorder draws, and nothing else ever differed from the ratings.
- Got: a learned idle draw of 500, which is still there on day 50, and a first schedule of 468 hours. It listens for 463, and is flat on day 164. Five days of zeros leave it 244 mWh into its reserve.

**3. Ten days of failed recording still cut priority hours 100 days later, after a service.**
- Input: 50,000 mWh, a visit on day 60, and priorities in hours 6 to 9 of days 1 to 60 and 62 to 121. On days 10 to 19 it's powered in its scheduled hours, but saves and reports nothing. On day 60 it's serviced, reports 50,000 mWh, and is moved to a visit on day 240.
- Right: all 240 hours of the second priority, as it gets with no fault. It can afford 444, and has run just as rated since day 20.
- Got: 171 hours on day 60. On day 120 it has learned 11,400 microwatts idle and 50,000 listening, and its schedule is empty, with over 24,000 mWh left. It misses 27 of the 240, and then spends 205 hours on routine listening.

**4. After the server's clock was ahead, new readings are ignored without warning until that time comes.**
- Input: 20,000 mWh and a visit on day 60. The recorder checks in once while the server's clock is a year ahead. The clock is put right, and it checks in daily, with no `at`.
- Right: each schedule is sized from the levels just sent, and it ends at 1,036 mWh, as it does with no jump. NOTES.md ignores levels only if their `at` is older than the latest reading.
- Got: every check-in gets 200, and is planned from 20,000 mWh. It's flat on day 39, when it's given 176 more hours, with a forecast of 1,906 mWh. If the clock was 30 days ahead, it learns 43 times its listening rating on day 31, and gets an empty schedule. After a jump of an hour, a day or a week, it kept its reserve.

### For the owner to decide
These follow from README.md or NOTES.md, but could hurt. The seasons were run in the copy with the movable clock.
- **A delay's list assumes that buoys hear of it at once.** A recorder checked in every 72 hours, and its boat was delayed from day 10 to day 40 just after a check-in. The list had 1 priority hour, and was `is_settled`. It lost 40, since it kept up its old routine listening for three days.
- **Buoys that check in weekly cover much less**, since they're silent for four days in seven. Two recorders afforded 165 hours each, and ranks 1 and 2 had 160 hours each. With daily check-ins they recorded all 320. With weekly ones they doubled up on 160 hours, and missed 148 of rank 2.
- **One reading that's too high is believed.** A recorder with 17,000 mWh once said 65,535, and got 628 hours. Its buoy was then silent for 14 days, and the battery ran flat a month before the boat.
- **A rating that's over twice the real use puts routine hours ahead of priority ones**, since no rate is learned below half. A recorder that used a quarter of its `kb_per_hour`, as compression might give, missed 37 of 240 priority hours and recorded 74 routine ones. It could have afforded 300.
- **`deployed_at` defaults to now, and can't be changed.** If a recorder is registered without it after it was moored, its earlier recordings are refused, and only the buoy is told.
