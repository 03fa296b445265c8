// Learns a recorder's rates of consumption from its readings. `learned_rates` takes the samples
// that the history has kept, chooses those to trust, sets failed recording aside and fits the rest.
part learning/history, learning/trust, learning/failures, learning/fitting

import ./supply { Rate, Rates, Reading }

// What was used between two readings, and how much was recorded and scheduled in that time.
pub data Sample {
  from: Reading,
  until: Reading,
  recorded_micros: Int = 0,
  scheduled_micros: Int = 0,
}

fn Sample.moored_hours(self) -> F64 { (@until.at - @from.at).float_seconds() / 3600.0 }
fn Sample.recorded_hours(self) -> F64 { F64(@recorded_micros) / 3.6e9 }
fn Sample.used_mwh(self) -> Int { @from.levels.battery_mwh - @until.levels.battery_mwh }
fn Sample.used_mb(self) -> Int { @from.levels.storage_mb - @until.levels.storage_mb }
fn Sample.shows_listening(self) -> Bool { @recorded_micros > 0 or @used_mb() > 0 }

// It recorded less than it was scheduled for, by more than its clock may be off.
fn Sample.is_short(self) -> Bool { @scheduled_micros - @recorded_micros > 5m.micros() }
fn Sample.is_blank(self) -> Bool { @is_short() and @recorded_micros == 0 }

// The storage that was used shows how long it listened. Without this, the battery that unreported
// recordings took would be put down to idling, and listening would seem cheap.
fn Sample.count_unreported(edit self, kb_per_hour: Rate) {
  stored_micros = F64(@used_mb()) * 1000.0 / F64(kb_per_hour) * 3.6e9
  longest = (@until.at - @from.at).micros()
  @recorded_micros = max(@recorded_micros, stored_micros.to_int_clamped(0, longest))
}

// Less than this, with no listening, can't tell a gauge's error from a real draw.
const shortest_quiet = 7 * 24h

fn is_enough(samples: [Sample]) -> Bool {
  samples.any(sample => sample.shows_listening())
    or samples.sum(sample => (sample.until.at - sample.from.at).micros()) >= shortest_quiet.micros()
}

// They cover under 7 days in all, with no recording and no storage used.
spec fn is_short_and_quiet(samples: [Sample]) -> Bool {
  samples.sum(sample => sample.until.at.micros() - sample.from.at.micros()) < 7 * 86_400_000_000
    and every sample in samples {
      sample.recorded_micros == 0
        and sample.until.levels.storage_mb == sample.from.levels.storage_mb
    }
}

// The rates that best explain the samples. What they don't show is taken from `rated`.
pub fn learned_rates(rated: Rates, samples: [Sample]) -> Rates {
  claim if is_short_and_quiet(trusted(rated, samples)) { result == rated }

  var usable = trusted(rated, samples)
  if not is_enough(usable) { return rated }

  // Recordings may be reported late, so those of the newest samples may be missing. Only a sample
  // that's followed by one with recordings is known to be complete.
  newest_reported = usable.find_last_where(sample => sample.recorded_micros > 0) else 0
  storage_factor = storage_factor_of(rated, usable[..newest_reported])
    else storage_factor_of(rated, usable[..=newest_reported])
    else scheduled_storage_factor(rated, usable)
  kb_per_hour = scaled(rated.kb_per_hour, storage_factor else 1.0)

  // A rating that's too low would make up hours, so they're only counted from a learned rate.
  if storage_factor is not none {
    for edit sample in usable[newest_reported..] { sample.count_unreported(kb_per_hour) }
  }

  sound = without_failures(rated, usable)
  battery_rates = if is_enough(sound) { with_battery_rates(rated, sound) } else { rated }
  Rates { ..battery_rates, kb_per_hour }
}
