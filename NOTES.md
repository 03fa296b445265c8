# Notes
README.md explains the words that are used here, and has the known limits. No question about the spec is open.

## Rules that must always hold
1. No new schedule is forecast to use a recorder's reserve, of battery or of storage, before its service date is over. No rank or event makes an exception.
2. Routine listening is cut before priority listening, and a lower rank before a higher one. A recorder never listens for a lower rank, or routinely, while an hour of a higher rank in its areas, up to its service date, is neither in its schedule nor in that of a neighbor that's in touch, isn't written off and can afford it.
3. A coverage report counts only minutes that a recorder has confirmed, and an event is shown as recorded only if every minute of it is confirmed.
4. A minute counts once for an area, however many recorders heard it, and however often they report it.
5. When the boat is delayed, all the coverage that's forecast to be lost is listed.
6. Only a scientist changes the plan, and a buoy reports only for its own recorder.
7. No outlook, delay or neighbor counts on a written-off recorder. No outlook or delay counts on a schedule that a silent one hasn't collected.
8. A recorder never drops its compare hour just because a neighbor has that hour.
9. A battery that reads 0, a level that drops out and comes back, and a reading from before deployment are never learned from.
10. With an exact gauge, long listening never undoes an idle draw that quiet days have shown.
11. A recorder that really uses more than its ratings is learned to.

## Other rules
### Check-ins and recorders
- The schedule in a reply is taken to be running, so a buoy that gets no reply has to check in again. A refused check-in gets no schedule, even if it only passed the quota of recordings.
- `at` may be up to 400 days old, or 5 minutes ahead. If it's older than the latest reading, the recordings count and the levels are ignored. A check-in with no `at` is never refused for being before `deployed_at`, even if the server's clock was set back. A reading from before deployment that an older build saved is still forecast from, until there's a newer one.
- A faulty recording is refused by itself, and the rest of its check-in counts.
- A recorder's areas never change. To move it, retire it and register it again.
- A `compare_hour` of `null` in a new recorder means that it has none. A recorder that has none is shown without the field.
- Nothing is removed for its age. Areas, recordings and delays all stay, in memory, so the 200 areas are for the service's whole life. At the quotas, one recorder's 400 days take about 65 MB, and one delay up to about 20 MB.

### The reserve
- A recorder that would use its reserve just by staying moored gets an empty schedule, whose forecast says that the reserve isn't kept.
- If its service date passes with no delay entered, a recorder stops listening until the visit has a new date.
- Routine hours get all that the priority hours leave, with no margin. A reading that's lower than forecast costs priority hours if there are no routine ones left to cut.
- A forecast counts the whole hour of the latest reading, and the whole of any hour with a recording since that reading. Before its first schedule, a recorder is taken to have been listening all the time.

### Choosing the hours
- In an area, an hour has the highest rank of the priorities that include it. An event's hour that has a higher rank from another priority is planned as that priority's.
- Events belong to one priority, so two priorities whose hours meet have separate events. An event that has begun, or runs past the service date, is treated like any other.
- A recorder doubles up on a priority hour if the neighbor that has it is silent or can't afford its schedule. It also does if the neighbor is short, and either hears an area that this recorder doesn't or has a later service date, wherever the hours that it's short of are. If several neighbors have the hour, the least urgent of their reasons counts.
- Doubling up comes straight after the uncovered hours of that hour's rank, events first and earliest first. But if the only reason is that the neighbor is short, and the highest rank that it's short of is lower, the hour is moved down. It then comes after that lower rank's uncovered and doubled hours, and is ordered in the same way.
- A recorder is short of a rank if its latest schedule left an hour of that rank uncovered, even to double up on a higher one. That's as the ranks were at its check-in. One that was short before there were ranks is short of rank 2.
- Routine compare hours come after all three ranks and all doubling up. They include today's, if it hasn't begun. Compare hours are cut evenly, and in the same order for every recorder, so two that can't afford every day keep days in common.
- Next come turns at priority hours, once a neighbor spends over half its budget on those, and then the other routine hours. Turns are spread evenly, whatever the hours' ranks. Two neighbors may overlap while an hour changes hands, or for good if one's turn is the other's compare hour.
- Neighbors adjust to each other one at a time, so along a chain of areas a few priority hours can go uncovered that a better sharing would cover.

### Silent and written-off recorders
- Any recording that isn't refused or empty confirms a recorder's scheduled hours up to it. Time before its first schedule needs no confirming, and nor does an hour that a later schedule took back before it began. In data from before there were write-offs, the count begins with the schedule that was running.
- A written-off recorder's check-ins still get a schedule, its confirmed recordings still count in reports, and its service date still counts toward `planned_until`. Every delay, of any visit, lists its running hours as lost, unless another recorder will cover them.
- A recorder's `expected` schedule is what it would get if it checked in now, along with every buoy that isn't silent. That forecast has no newer reading for it, so its neighbors still treat it as they do now.
- For a silent recorder in a delay's `rescheduled`, `hours_before` and `hours_after` are both its running hours from now to the new service date, and `forecast` is for that schedule and date.

### Learning the rates
- Rates are learned from readings at least 6 hours apart: the latest 28 stretches with recordings, and the latest 28 without. Listening that isn't reported, or that saved nothing, doesn't push out the latest 28 in which the recorder was just idling.
- Both readings around a rise in battery or storage are ignored, unless the battery rose by no more than a day's rated listening and a quarter of its level, which is put down to the gauge. If the level rises back from a sudden fall, every reading since the fall is ignored too, and so is any stretch before a rise in which that level was stuck. A rise is a service instead if it frees the storage that the fall's recordings took. Until a dropout is over, one that isn't to 0 looks like consumption.
- Storage that falls to 0 is learned from only if that's at most ten times what its recorded or scheduled hours are rated to take. While it stays at 0, only stretches with neither are learned from.
- If there are at least three quiet stretches, which cover 6 days and each agree on the idle draw to within a tenth, it's learned from those alone. Otherwise it's fitted along with the cost of listening. The noisier the gauge, the closer those rates stay to their ratings, and listening whose cost varies counts as noise.
- Listening since the newest reported recording is worked out from the storage that it took, for learning only. If its stretches have under an hour of reported recordings, its storage rate comes from the hours that it was scheduled for in those that took storage, and is at least its rating.
- A stretch is incomplete if it recorded less than it was scheduled for. It's a failure if its battery also shows that it was powered for more. Half an hour more is enough if there's a sound stretch of its kind (quiet, or with listening) to compare it with. Otherwise it takes half of the missing time, and one missing hour doesn't count in the oldest stretch if that's over two days long. If the gauge wanders, the incomplete stretches that show no listening are judged together, and any other is a failure.
- The battery's rates aren't learned from failures, unless there's little else. Those that show no listening count as their scheduled hours if those come to over an hour, and there are more of them than sound stretches with listening. The others are learned from as they are if most stretches with listening are incomplete, unless that's just one or two which would put listening at over three times its rating.

### Reports, outlooks and delays
- A report counts a minute even if it wasn't scheduled, or its recorder has been retired. It uses the priorities as they are now, of every rank, so removing one changes past reports.
- Some neighbors never stop trading hours. An hour that comes and goes counts as uncovered in an outlook, and as lost in a delay.
- An event's hour after the last service date is always one of its `uncovered_hours`, however far ahead.
- A delay lists an hour that won't stay covered even if the cause is an earlier change that the buoys haven't collected. It also lists the uncovered priority hours between the old date and the new, apart from any that have already begun. It doesn't list routine hours in that wait.
- The `priorities` of an outlook or a delay count an hour in each priority that includes it, whatever their ranks, and the totals count it once.
- A saved list keeps the names and ranks that it was made with. One that was saved before `priorities`, `is_settled` or `is_written_off` existed shows it as empty or false.
