// Learns a recorder's rates of consumption from its readings. The history keeps samples of what it
// used. `learned_rates` chooses those to trust, sets failed recording aside, and fits the rest.
part learning/history, learning/trust, learning/failures, learning/fitting

import ./supply { Rate, Rates, Reading }

// What was used between two readings. README.md calls this a stretch.
pub data Sample {
  from: Reading,
  until: Reading,
  recorded_micros: Int = 0,  // what the recorder has confirmed, and never a guess
  scheduled_micros: Int = 0,
}

fn Sample.moored_micros(self) -> Int { (@until.at - @from.at).micros() }
fn Sample.moored_hours(self) -> F64 { (@until.at - @from.at).float_seconds() / 3600.0 }
fn Sample.used_mwh(self) -> Int { @from.levels.battery_mwh - @until.levels.battery_mwh }
fn Sample.used_mb(self) -> Int { @from.levels.storage_mb - @until.levels.storage_mb }

// A sample, and how long the recorder is taken to have listened in it. That may be a guess, so an
// estimate is never saved.
data Estimate { sample: Sample, listening_micros: Int }

fn Sample.as_confirmed(self) -> Estimate {
  Estimate { sample: self, listening_micros: @recorded_micros }
}

fn Sample.as_scheduled(self) -> Estimate {
  Estimate { sample: self, listening_micros: @scheduled_micros }
}

// The storage that was used shows how long it listened. Without this, the battery that unreported
// recordings took would be put down to idling, and listening would seem cheap.
fn Sample.as_stored(self, kb_per_hour: Rate) -> Estimate {
  stored_micros = F64(@used_mb()) * 1000.0 / F64(kb_per_hour) * 3.6e9
  Estimate {
    sample: self,
    listening_micros: max(@recorded_micros, stored_micros.to_int_clamped(0, @moored_micros())),
  }
}

fn Estimate.listening_hours(self) -> F64 { F64(@listening_micros) / 3.6e9 }
fn Estimate.missing_micros(self) -> Int { @sample.scheduled_micros - @listening_micros }

// Nothing shows that it listened, whether or not it was scheduled to.
fn Estimate.is_quiet(self) -> Bool { @listening_micros <= 0 and @sample.used_mb() <= 0 }

// It listened less than it was scheduled for, by more than its clock may be off.
fn Estimate.is_incomplete(self) -> Bool { @missing_micros() > 5m.micros() }

// It was scheduled to listen, and isn't taken to have listened at all.
fn Estimate.is_blank(self) -> Bool { @is_incomplete() and @listening_micros == 0 }

// Quiet samples that cover less than this can't tell a gauge's error from a real draw.
const shortest_quiet = 7 * 24h

fn is_enough(estimates: [Estimate]) -> Bool {
  estimates.any(it => not it.is_quiet())
    or estimates.sum(it => it.sample.moored_micros()) >= shortest_quiet.micros()
}

// They cover under 7 days in all, with no recording and no storage used.
spec fn is_under_a_quiet_week(samples: [Sample]) -> Bool {
  samples.sum(sample => sample.until.at.micros() - sample.from.at.micros()) < 7 * 86_400_000_000
    and every sample in samples {
      sample.recorded_micros == 0
        and sample.until.levels.storage_mb == sample.from.levels.storage_mb
    }
}

// The rates that best explain the samples. What they don't show is taken from `rated`.
pub fn learned_rates(rated: Rates, samples: [Sample]) -> Rates {
  claim if is_under_a_quiet_week(trusted(rated, samples)) { result == rated }

  var estimates = trusted(rated, samples).map(sample => sample.as_confirmed())
  if not is_enough(estimates) { return rated }

  // Recordings may be reported late, so those of the newest samples may be missing. Only a sample
  // that's followed by one with recordings is known to be complete.
  newest_reported = estimates.find_last_where(it => it.sample.recorded_micros > 0) else 0
  storage_factor = storage_factor_of(rated, estimates[..newest_reported])
    else storage_factor_of(rated, estimates[..=newest_reported])
    else scheduled_storage_factor(rated, estimates)
  kb_per_hour = scaled(rated.kb_per_hour, storage_factor else 1.0)

  // A rating that's too low would make up hours, so they're only counted from a learned rate.
  if storage_factor is not none {
    for edit it in estimates[newest_reported..] { it = it.sample.as_stored(kb_per_hour) }
  }

  sound = without_failures(rated, estimates)
  battery_rates = if is_enough(sound) { with_battery_rates(rated, sound) } else { rated }
  Rates { ..battery_rates, kb_per_hour }
}
