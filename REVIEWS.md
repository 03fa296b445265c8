# Reviews

## 2027-01-07, at 4540cc1
Four bugs. The first three are in learning the rates, and cost priority hours that the recorder could afford.

**Tried, and found right.** Against the built server:
- 250 drawn fleets with ranks, events and compare hours. The reserve and rule 9 held in every check-in. Where schedules settled, outlooks, events, `expected` and delays matched what later check-ins did.
- Bad and odd fields, years 0 and 9999, time zones, paging, strangers, buoys on scientists' routes, old keys and retries.
- 1,200 overlapping and repeated check-ins, 12 at a time, with a repeated delay. The report matched a count by the second, and nothing changed after a kill and a restart.
- 200 neighbors with 5,000 priorities of 400 days in one area. The slowest request, a delay, took 2 s.

I also ran about 200 variants of the 120-day seasons in src/check_ins.tests, with early priority hours. None ended further into its reserve than its gauge's error. I didn't try data from older builds, or a clock that's set back.

### Bugs
Recorders are rated at 1,000 microwatts idle, 100,000 listening and 345,000 kB an hour, with reserves of 1,000 mWh and 5,000 MB. Day 0 is today, and earlier readings are sent with `at`. In bugs 1 to 3 there's one recorder, a visit on day 60, and a rank 1 priority in hours 6 to 9 of days 1 to 10 (40 hours).

**1. Storage that reads 0 for a while cuts listening long after it reads right again.**
- Input: 11 daily check-ins that end now, starting at 50,000 mWh and 250,000 MB. Each day it reports a 4-hour recording, and uses just its rating (424 mWh and 1,380 MB). The 4th and 5th check-ins say `storage_mb` 0, and the last six are right again.
- Right: 432 hours, with all 40 priority hours, as it gets with no wrong readings, or if it's the battery that reads 0. The storage came back to just where it should be, so none of it was used.
- Got: a learned `kb_per_hour` of 10,589,167, and 20 hours, with 20 priority hours uncovered. It's the same if both levels read 0. In a season with daily check-ins, priority hours 6 to 9 on days 1 to 119, and storage reading 0 on days 2 and 3, it missed 245 of 476 priority hours. With the battery reading 0 on those days, it missed 8.
- One wrong reading can do it too. Check in hourly, listening all the time as rated, with `storage_mb` 0 in the 7th check-in only. The next five get empty schedules and a `kb_per_hour` of 41,666,667. NOTES.md says that both readings around a rise in storage are ignored.

**2. If only some of the first recordings have been reported, the rates are many times too high.**
- Input: 20,000 mWh and 250,000 MB 24 hours ago. Now 17,576 mWh and 241,720 MB, after 24 hours of listening as rated. The check-in reports the first 2 hours, and the rest will come late.
- Right: the rated rates, and 150 hours with all 40 priority hours, as it gets if it reports all of the recordings or none. README.md said that, with an exact gauge, late recordings cost no priority hour.
- Got: about 12 times the ratings for listening and storage, and 10 hours, with 30 priority hours uncovered. Later check-ins put it right, but the hours in between are gone. In seasons with an exact gauge, a check-in every 72 hours and recordings 20 to 60 hours late, up to 10 priority hours were missed, against none when they came on time.

**3. A small error of the battery gauge, before any listening, empties the schedule.**
- Input: 20,000 mWh 6 hours ago, and 19,894 now, with 250,000 MB both times and no recordings. That's 100 mWh, or 0.5%, under the true level.
- Right: about the 174 hours that 19,994 mWh gets, with all 40 priority hours. The error is worth one hour of listening. NOTES.md says that the noisier the gauge, the closer the rates stay to their ratings.
- Got: a learned idle draw of 17,667 microwatts, an empty schedule, and a forecast of -5,947 mWh. More readings don't soon help: starting from 50,000 mWh, six readings 6 hours apart that were off by 300, -200, 100, -300, 200 and -300 left it at 11,476. In seasons with 30,000 mWh, daily check-ins and a gauge that's off by up to 600, 5 of 12 missed 4 or 5 of those 40 priority hours, and then spent the battery on routine ones.

**4. A recorder doubles up for a short neighbor even when it can reach every hour that the neighbor is short of.**
- Input: a visit on day 20. On days 1 to 10, area X has rank 1 in hours 6 to 9, and area Z has rank 2 in hours 14 and 15. Area Y has no priority. B hears X and Y, affords 20 hours, and checks in. Then A, which hears X and Z and affords 40, checks in.
- Right: A gets the other 20 hours of X, and the 20 of Z, as it does if B hears only X. NOTES.md has it double up only if the neighbor is short of hours "that only it can reach".
- Got: A gets all 40 hours of X, 20 of them B's, and none of Z. That lasts until B checks in again, and then A does. Meanwhile Z's outlook shows nothing uncovered.

### For the owner to decide
These are as README.md or NOTES.md describes them, but could hurt.
- **A delay's list can miss more than "a few" hours.** In 200 drawn fleets of 2 to 4 recorders, the buoys checked in in reverse order after a 10-day delay. In 56, priority hours that weren't listed were lost, 18 at worst. Counting routine hours too, it was 78 fleets, and 54 hours at worst. Real buoys keep no order, so read the outlook again once they've checked in.
- **A compare hour inside a priority can halve its coverage** (open question 2). Two recorders afford 10 hours each, and a rank 1 priority has hours 0 and 1 on ten days. With `compare_hour` 0 they cover 10 of its 20 hours, and without it all 20.
- **A recorder may get no compare hour at all, with no warning** (open question 1). That's so if it affords 20 hours, and a priority has 20 at other times of day.
- **Doubling up can go on for good, and free nothing.** B hears X and Y, A hears X and Z, and each affords 20 hours. Rank 1 events are in hours 6 and 7, for 10 days in X and 20 in Y. B needs the first ten days for Y anyway, yet A spends everything on those same hours, and Z's 20 hours of rank 2 stay uncovered.
- **A silent recorder counts as coverage even if it's forecast to run flat.** After its listening rating was tripled, its forecast was -27,793 mWh, and the outlook still showed all 40 priority hours as covered.
- **A second's gap between files costs the whole minute.** An hour of 59-second files, one each minute, is reported as 0 minutes. Any such gap keeps an event from being `is_recorded`.
- **A failed cell is learned as consumption.** One lasting fall of 20,000 mWh in bug 1's readings, with no zeros, raised the listening rate by 36%.
