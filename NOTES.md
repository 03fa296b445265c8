# Notes

## Open questions
Each has the answer that's built.
1. **What if failed recording reads just like a recorder that uses more than its ratings?** That's so if it's powered in under half of the hours that it didn't record, and has no sound stretch of that kind to compare. It's learned as consumption, since rule 15 and the reserve matter more. The recorder may then listen too little until `rated` is changed.
2. **What if a season only kept its reserve because a fault made the rates too high?** The fault is no longer learned from, so the recorder listens for the hours that it's forecast to afford. If it also uses more than its ratings, or its gauge is noisy, it may end inside its reserve.

## Rules that must always hold
1. No new schedule is forecast to use a recorder's reserve, of battery or of storage, before its service date is over. No rank or event makes an exception.
2. Each recorder's routine listening is cut before its priority listening.
3. A coverage report counts only minutes that a recorder has confirmed as recorded.
4. A minute counts once for an area, however many recorders heard it, and however often they report it.
5. When the boat is delayed, all the coverage that's forecast to be lost is listed.
6. Only a scientist changes the plan, and a buoy reports only for its own recorder.
7. No outlook or delay counts an hour as covered on the strength of a written-off recorder, or of a schedule that a silent one hasn't collected.
8. No recorder leaves an hour to a neighbor that's written off.
9. A recorder never listens for a lower rank, or routinely, while an hour of a higher rank in its areas, up to its service date, is neither in its schedule nor in that of a neighbor that's in touch, isn't written off and can afford it.
10. An event is shown as recorded only if every minute of it is confirmed.
11. A recorder never drops its compare hour just because a neighbor has that hour.
12. Where no recorder has a `compare_hour`, every schedule is just as it was before there were compare hours.
13. A battery that reads 0, a level that drops out and comes back, and a reading from before deployment are never learned from.
14. With an exact gauge, long listening never undoes an idle draw that quiet days have shown.
15. A recorder that really uses more than its ratings is learned to.

## Other rules
- A recorder that would use its reserve just by staying moored gets an empty schedule, whose forecast says that the reserve isn't kept.
- Schedules end with the service date. If that passes with no delay entered, the recorder stops listening until the visit has a new date.
- Every hour that isn't a priority is routine, and gets what the priority hours leave, with no margin. The reserve allows for the gauge's error. A reading that's lower than forecast costs priority hours if there are no routine ones left to cut.
- A schedule only reaches a recorder in the reply to its check-in. After a delay it runs its old one until then, and may spend more than the new date allows.
- The schedule in a reply is taken to be running. A buoy that gets no reply has to check in again.
- A refused check-in gets no schedule. That includes one that passes the quota of recordings, or whose `at` is over 5 minutes ahead.
- A recorder is silent once its latest reading is over 72 hours old. Outlooks and lists of losses assume that every buoy that isn't silent checks in now. A silent one keeps the schedule that it's running, even if it can't afford it, and its neighbors are forecast around that.
- A recorder is written off while its latest reading is over 14 days old. It's also written off while there's an hour that a schedule gave it, which ended over 72 hours before its latest reading, and it has confirmed no recording in or after that hour. Any recording that isn't refused or empty will do. Time before its first schedule doesn't count, and nor does an hour that a later schedule took back before it began. In data from before this rule, the count begins with the schedule that was running.
- A written-off recorder covers no hour in an outlook or a delay's forecast, though its service date still counts toward `planned_until`. Every delay, of any visit, lists its running hours as lost, unless another recorder will cover them. From their next check-ins, neighbors are planned as if it weren't there. Its own check-ins still get a schedule, and its confirmed recordings still count in reports.
- A recorder's `expected` schedule is what it would get if it checked in now, along with every buoy that isn't silent. That forecast has no newer reading for it, so its neighbors still treat it as they do now.
- A recorder leaves an hour to a neighbor that's already scheduled for it, unless it's its compare hour. It doubles up on a priority hour if that neighbor is silent or can't afford its schedule. It also does if the neighbor is short, and either hears an area that this recorder doesn't or has a later service date, wherever the hours that it's short of are. That comes straight after the uncovered hours of that hour's rank, and before lower ranks. But if the only reason is that the neighbor is short, and the highest rank that it's short of is lower, it comes after that rank's uncovered hours instead. If several neighbors have the hour, the least urgent of their reasons counts.
- A recorder that can only double up on some of a rank's hours takes its events first, earliest first. An hour of a higher rank that was moved down, because its neighbor is only short of this rank, comes after all of those, and is ordered in the same way.
- A recorder is short of a rank if its latest schedule left an hour of that rank uncovered, even to double up on a higher one. That's as the ranks were at its check-in. One that was short before there were ranks is short of rank 2.
- Neighbors also take turns by the hour, with what they have to spare. They take turns at priority hours, after all three ranks and compare hours, and ahead of other routine hours, once one of them spends over half its budget on those. Turns are spread evenly, whatever the hours' ranks and events. Two may overlap while an hour changes hands, or for good if one's turn is the other's compare hour.
- A recorder listens in its compare hour whatever its neighbors do, ahead of its other routine hours. That includes today's, if it hasn't begun. Two recorders that have the same compare hour, and can't afford every day, cut the routine ones in the same order, so they keep days in common.
- Compare hours are cut for the reserve, routine ones for priority hours, and those in a priority for a higher rank. They're cut evenly, and only the schedule shows that some are missing.
- A routine compare hour comes after all doubling up, and before taking turns at priority hours.
- A `compare_hour` of `null` in a new recorder means that it has none.
- In an area, an hour has the highest rank of the priorities that include it. A recorder cuts routine hours first, then rank 3, then 2, then 1, across all of its areas.
- Within a rank, the hours of that rank's events are kept first, earliest first, then its compare hours, and its other hours are cut evenly. So the last event that a recorder reaches may be partly covered, and a neighbor can finish it. An event that has begun, or runs past the service date, is treated like any other. An event's hour that has a higher rank from another priority is planned as that priority's.
- Events belong to one priority, so two priorities whose hours meet have separate events.
- Neighbors adjust to each other one at a time, so along a chain of areas a few priority hours can go uncovered that a better sharing would cover.
- A forecast counts the whole hour of the latest reading, and the whole of any hour with a recording since that reading. Before its first schedule, a recorder is taken to have been listening all the time.
- Rates are learned from readings at least 6 hours apart: the latest 28 stretches with recordings, and the latest 28 without. Listening that isn't reported, or that saved nothing, doesn't push out the latest 28 quiet ones. Both readings around a rise in battery or storage are ignored, unless the battery rose by no more than a day's rated listening and a quarter of its level, which is put down to the gauge. The noisier the gauge, the closer the rates stay to their ratings. A learned rate is never under half of its rating, and changing `rated` starts the learning again.
- If either level rises back from a sudden fall, every reading since the fall is ignored too, and so is any stretch before a rise in which that level was stuck. A rise is a service instead if it frees the storage that the fall's recordings took. Until a dropout is over, one that isn't to 0 looks like consumption.
- Storage that falls to 0 is learned from only if that's at most ten times what its recorded or scheduled hours are rated to take. While it stays at 0, only stretches with neither are learned from.
- If there are at least three quiet stretches, which cover 6 days and each agree on the idle draw to within a tenth, it's learned from those alone. Otherwise it's fitted along with the cost of listening, and listening whose cost varies counts as noise of the gauge.
- A fall in the battery that never comes back is learned as consumption. If a cell failed, the recorder may listen too little until `rated` is changed.
- Listening since the newest reported recording is worked out from the storage that it took, for learning only. If its stretches have under an hour of reported recordings, its storage rate comes from the hours that it was scheduled for in those that took storage, and is at least its rating.
- A stretch is a failure if it recorded less than it was scheduled for, and its battery shows that it was powered for more. Half an hour more is enough if there's a sound stretch of its kind (quiet, or with listening) to compare it with. Otherwise it takes half of the missing time, and one missing hour doesn't count in the oldest stretch if that's over two days long. If the gauge wanders, the stretches that show no listening are judged together, and any other that's short is a failure.
- The battery's rates aren't learned from failures, unless there's little else. Those that show no listening count as their scheduled hours if those come to over an hour, and there are more of them than sound stretches with listening. The others are learned from as they are if most stretches with listening are short, unless that's just one or two which would put listening at over three times its rating.
- A check-in whose `at` is older than the latest reading has its recordings counted and its levels ignored. `at` may be up to 400 days old, or 5 minutes ahead. A check-in with no `at` is never refused for being before `deployed_at`, even if the server's clock was set back. A reading from before deployment that an older build saved is still forecast from, until there's a newer one.
- A recording is refused by itself if it ends before it starts, starts before `deployed_at`, or ends over 5 minutes ahead. No time after the check-in's arrival counts.
- A minute counts only if one recorder recorded all of it. It needn't have been scheduled.
- A report uses the priorities as they are now, so removing one changes past reports. It counts every rank as priority. A retired recorder's recordings still count.
- Some neighbors never stop trading hours. An hour that comes and goes counts as uncovered in an outlook, and as lost in a delay.
- A delay's list is a forecast. It assumes that buoys check in, in the order that they were registered, with the readings that they last reported.
- A delay lists the hours that a running schedule or the outlook has and that won't stay covered, even if the cause is an earlier change that the buoys haven't collected. It also lists the uncovered priority hours between the old date and the new, apart from any that have already begun. It doesn't list routine hours in that wait. A list that was saved before `is_settled` or `is_written_off` existed shows it as false. Moving a recorder to another visit lists nothing, so look at the outlook.
- The `priorities` of an outlook or a delay count an hour in each priority that includes it, whatever their ranks, and the totals count it once. A saved list keeps the names and ranks that it was made with, and one from before there were ranks shows `priorities` as empty.
- An event's hour that has begun is never one of its `uncovered_hours`. One after the last service date always is, however far ahead.
- A delay's `rescheduled` names each recorder whose schedule changes, and every silent or written-off one that's waiting for that visit. For a silent one, `hours_before` and `hours_after` are both its running hours from now to the new service date, and `forecast` is for that schedule and date.
- A recorder's areas never change. To move it, retire it and register it again.
- Nothing is removed for its age. Areas, recordings and delays all stay, in memory, so the 200 areas are for the service's whole life. At the quotas, one recorder's 400 days take about 65 MB, and one delay up to about 20 MB.
