// Feeds the code one simulated recorder's readings, with no server, to see what it learns.
import ../check_ins { answer_report }
import ../hours { Hour }
import ../state { Recorder, State }
import ../supply { Rates }
import ./hardware { Hardware }
import ./rates { are_near }
import ./season { Season, days, first_member, rated }

// A lone recorder whose test says when it listens, and what its gauges read if they aren't right.
// Its boat is overdue, so its schedules are empty.
pub data Bench { state: State, hardware: Hardware, hour: Hour = 0 }

pub const hungry = Rates {
  idle_microwatts: 3_000,
  listening_microwatts: 130_000,
  kb_per_hour: 400_000,
}

pub fn Bench.new(real: Rates, rating: Rates = rated, storage_mb: Int = 5_000_000) -> Bench {
  var state = Season { delay_days: days }.first_state()
  recorder = state.recorders.get("0") else panic("the season has one")
  state.recorders.put("0", Recorder { ..recorder, rated: rating })
  var bench = Bench { state, hardware: Hardware { real, battery_mwh: 2_000_000, storage_mb } }
  bench.check_in()
  bench
}

// One that uses just its ratings and is new, or one that uses more and has shown that.
pub fn Bench.with_right_rates(is_hungry: Bool) -> Bench {
  if not is_hungry { return Bench(rated) }
  var bench = Bench(hungry)
  for listening_hours in [0, 0, 0, 0, 0, 0, 0, 0, 6, 6, 6] {
    bench.run(24, listening_hours)
    bench.check_in()
  }

  bench
}

// It listens at the start of that time.
pub fn Bench.run(edit self, moored_hours: Int, listening_hours: Int, saves: Bool = true) {
  @hardware.run(hours.start_of(@hour), moored_hours, listening_hours, saves)
  @hour += moored_hours
}

pub fn Bench.check_in(edit self, battery_mwh: Int? = none, storage_mb: Int? = none) {
  now = hours.start_of(@hour)
  var report = @hardware.report(now)
  report.battery_mwh = battery_mwh else report.battery_mwh
  report.storage_mb = storage_mb else report.storage_mb
  _ = answer_report(edit @state, "0", report, now)
}

pub fn Bench.service(edit self) {
  @hardware.battery_mwh = 3_000_000
  @hardware.storage_mb = 6_000_000
}

pub fn Bench.learned(self) -> Rates { first_member(@state, hours.start_of(@hour)).supply.rates }

pub fn Bench.has_right_rates(self) -> Bool { are_near(@learned(), @hardware.real) }

// These are for tests to draw from.
pub type Few = Int where 1 <= it <= 8
pub type Gap = Int where 1 <= it <= 30  // the hours between two readings
