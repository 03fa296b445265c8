# Notes

## Open questions
- **What if just staying moored would use the reserve?** No schedule can prevent that. The recorder is told not to listen at all, and its forecast says that the reserve isn't kept.
- **What if the service date passes, and nobody has entered a delay?** Schedules end with that day, so the recorder stops listening until the visit has a new date. That protects the reserve, and costs coverage.
- **How much routine listening is wanted?** The spec gives no amount. Every hour that isn't a priority is routine, and gets whatever the priority hours leave.

## Rules that must always hold
1. No new schedule is forecast to use a recorder's reserve, of battery or of storage, before its service date is over.
2. Routine listening is cut before priority listening.
3. A coverage report counts only minutes that a recorder has confirmed as recorded.
4. A minute counts once for an area, however many recorders heard it, and however often they report it.
5. When the boat is delayed, all the coverage that will be lost is listed.
6. Only a scientist changes the plan, and a buoy reports only for its own recorder.

## Other rules
