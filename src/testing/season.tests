// Runs simulated recorders through a whole season at sea, with no server.
import random
import time { Date }
import ../check_ins { answer_report }
import ../fleet { Fleet }
import ../hours
import ../priority { Period }
import ../rota { Member }
import ../state { Area, Priority, Recorder, State, Visit }
import ../supply { Levels, Rates }
import ./hardware { Hardware }

pub const rated = Rates {
  idle_microwatts: 1_000,
  listening_microwatts: 100_000,
  kb_per_hour: 300_000,
}

pub const reserve = Levels { battery_mwh: 5_000, storage_mb: 10_000 }

pub const days = 120

// These come last, so they pay for any listening before them that the battery couldn't carry.
pub const last_ten_days = Period { from: (days - 10) * 24, until: days * 24 }

// The recorders all hear one area, and wait for the same boat. Day 0 is the first of 1970.
pub data Season {
  fleet: List<Hardware> = [Hardware {}],
  priorities: List<Period> = [last_ten_days],
  check_in_hours: Int = 24,
  gauge_error_mwh: Int = 0,  // Each reading of a battery is off by up to this much.
  delay_days: Int = 0,  // The boat is due this much earlier at first, and is delayed on day 40.
}

pub data Outcome { fleet: List<Hardware>, missed_priority_hours: Int, learned: Rates }

const visit = Visit { name: "Boat", date: Date.from_day_number(days - 1) }

pub fn Season.first_state(self) -> State {
  var state = State {}
  state.areas.put("a", Area { name: "Area" })
  state.visits.put("v", Visit { ..visit, date: Date.from_day_number(days - 1 - @delay_days) })
  for i, period in @priorities {
    state.priorities.put(("a", "{i}"), Priority { name: "Piling", period })
  }

  for i in 0..@fleet.size {
    state.recorders.put("{i}", Recorder {
      name: "Recorder",
      areas: ["a"],
      visit: "v",
      reserve,
      rated,
      deployed_at: Moment.epoch(),
      key_hash: "{i}",
    })
  }

  state
}

pub fn Season.run(self, seed: u64) -> Outcome {
  var state = @first_state(), fleet = copy @fleet, rng = random.new(seed), missed_priority_hours = 0
  for hour in 0..days * 24 {
    if hour == 40 * 24 { state.visits.put("v", visit) }
    var is_heard = false
    for i, edit hardware in fleet {
      if hour % @check_in_hours == 0 and hardware.is_in_touch(hour) {
        // It checks in as the hour begins, so its new schedule starts an hour later.
        now = hours.start_of(hour)
        report = hardware.report(now, rng.below(2 * @gauge_error_mwh + 1) - @gauge_error_mwh)
        hardware.collect(answer_report(edit state, "{i}", report, now).given, now)
      }

      if hardware.follow_schedule(hour) { is_heard = true }
    }

    if not is_heard and @priorities.any(period => period.includes(hour)) {
      missed_priority_hours += 1
    }
  }

  learned = first_member(state, hours.start_of(days * 24)).supply.rates
  Outcome { fleet, missed_priority_hours, learned }
}

// What a plan made at this time would take the first recorder to be.
pub fn first_member(state: State, now: Moment) -> Member { Fleet.of(state, now).rota.members[0] }
