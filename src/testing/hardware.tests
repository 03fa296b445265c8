// The simulated recorder. A `Season` and a `Bench` call the code with its reports, and a `Device`
// sends them to the server of a scene.
import ../hours { Hour }
import ../priority { Period }
import ../supply { Rates }
import ./report { Recording, Report }

pub data Hardware {
  // What it really uses, in whole thousands. By default that's more than any test rates it for.
  real: Rates = Rates {
    idle_microwatts: 2_000,
    listening_microwatts: 130_000,
    kb_per_hour: 400_000,
  },
  battery_mwh: Int = 100_000,
  storage_mb: Int = 900_000,

  // These are its faults.
  gauge_step_mwh: Int = 1,        // Its battery gauge rounds down to a multiple of this.
  stuck_storage_mb: Int? = none,  // Its storage gauge always reads this.
  report_delay: Int = 0,          // A recording isn't reported until this many hours after it.
  silence: Period? = none,        // Its buoy doesn't check in.
  dropout: Period? = none,        // Its battery gauge reads 0.
  lost_at: Hour? = none,          // From then on it neither listens nor checks in.
  failure: Period? = none,        // It's powered in its hours, but saves nothing.
  stoppage: Period? = none,       // It isn't powered in its hours.

  schedule: Set<Hour> = Set(),
  recorded: Set<Hour> = Set(),  // the hours of its schedules that it saved
  unreported: List<Recording> = [],
}

fn is_during(fault: Period?, hour: Hour) -> Bool { fault is some(period) and period.includes(hour) }

fn Hardware.is_lost(self, hour: Hour) -> Bool { @lost_at is some(at) and hour >= at }

pub fn Hardware.is_in_touch(self, hour: Hour) -> Bool {
  not @is_lost(hour) and not is_during(@silence, hour)
}

// Stays moored from `from`, and listens at the start of that time, whatever its schedule says.
pub fn Hardware.run(
  edit self,
  from: Moment,
  moored_hours: Int,
  listening_hours: Int,
  saves: Bool = true,
) {
  @battery_mwh -= (
    @real.idle_microwatts * moored_hours + @real.listening_microwatts * listening_hours
  ) / 1000
  if listening_hours == 0 or not saves { return }
  @storage_mb -= @real.kb_per_hour * listening_hours / 1000
  @unreported.push(Recording { from, until: from + 1h * listening_hours })
}

// Follows its schedule for this hour, and returns whether it recorded.
pub fn Hardware.follow_schedule(edit self, hour: Hour) -> Bool {
  listens = @schedule.has(hour) and not @is_lost(hour) and not is_during(@stoppage, hour)
  saves = listens and not is_during(@failure, hour)
  @run(hours.start_of(hour), 1, Int(listens), saves)
  if saves { @recorded.add(hour) }
  saves
}

// Reads its gauges, the battery's with this error, and hands over the recordings that are due.
pub fn Hardware.report(edit self, now: Moment, error_mwh: Int = 0) -> Report {
  due_until = now - 1h * @report_delay
  recordings = @unreported.filter(made => made.until <= due_until)
  @unreported.retain(made => made.until > due_until)
  gauge_mwh = max(@battery_mwh + error_mwh, 0) / @gauge_step_mwh * @gauge_step_mwh
  Report {
    battery_mwh: if is_during(@dropout, hours.containing(now)) { 0 } else { gauge_mwh },
    storage_mb: @stuck_storage_mb else max(@storage_mb, 0),
    recordings,
  }
}

// It keeps its old schedule for the hour that's under way.
pub fn Hardware.collect(edit self, given: [Hour], now: Moment) {
  @schedule.retain(hour => hour <= hours.containing(now))
  @schedule.extend(given)
}
