// Recognizes failed recording, in which a recorder is powered in its hours and saves nothing.
part of learning

fn Sample.missing_hours(self) -> F64 { F64(@scheduled_micros - @recorded_micros) / 3.6e9 }

// The battery that it took beyond its recordings, in hours of listening.
fn Sample.excess_hours(self, rates: Rates) -> F64 {
  excess = F64(@used_mwh()) * 1000.0 - F64(rates.idle_microwatts) * @moored_hours()
  excess / F64(rates.listening_microwatts) - @recorded_hours()
}

// A recorder may be powered in its hours and save nothing. This returns the samples that took
// battery for more hours than they recorded.
fn failures_among(rated: Rates, samples: [Sample]) -> List<Sample> {
  complete = samples.filter(sample => not sample.is_short())
  rates = with_battery_rates(rated, complete)
  short = samples.filter(sample => sample.is_short())

  // If a gauge that wanders were judged sample by sample, its errors would decide.
  if samples.any(sample => sample.used_mwh() < 0) {
    blanks = short.filter(sample => sample.is_blank())
    were_powered = blanks.sum(it => it.excess_hours(rates) - it.missing_hours() / 2.0) > 0.0
    return short.filter(sample => were_powered or not sample.is_blank())
  }

  short.filter(sample => {
    excess_hours = sample.excess_hours(rates)
    if complete.any(other => other.shows_listening() == sample.shows_listening()) {
      return excess_hours > min(sample.missing_hours(), 1.0) / 2.0
    }

    // With nothing like it to go by, a rate may just be over its rating. Over several days, that
    // easily comes to the first reading's hour, which is only assumed to have been scheduled.
    may_be_assumed =
      sample == samples[0] and sample.missing_hours() <= 1.0 and sample.moored_hours() > 48.0
    excess_hours > sample.missing_hours() / 2.0 and not may_be_assumed
  })
}

// The samples to learn the battery's rates from. A failure doesn't show just how long the recorder
// was powered, so it's only used if there's little else.
fn without_failures(rated: Rates, samples: [Sample]) -> List<Sample> {
  if not samples.any(sample => sample.is_short()) { return samples }
  failures = failures_among(rated, samples)

  // One that mostly saves nothing is taken to have followed its schedules. An hour isn't enough to
  // show that, since it may be the first reading's.
  blanks = failures.filter(sample => sample.is_blank())
  sound_count = samples.count(sample => sample.recorded_micros > 0 and not failures.has(sample))
  var counted = copy samples
  if blanks.size > sound_count and blanks.sum(sample => sample.missing_hours()) > 1.0 {
    for edit sample in counted {
      if blanks.has(sample) { sample.recorded_micros = sample.scheduled_micros }
    }
  }

  keeps_partial = is_usually_short(rated, counted)
  counted.filter(sample => not failures.has(sample) or (keeps_partial and not sample.is_blank()))
}

// Such a recorder may just work that way. But one or two samples may also be the ends of a failure,
// which is likelier than its drawing over three times its rating.
fn is_usually_short(rated: Rates, samples: [Sample]) -> Bool {
  listening = samples.filter(sample => sample.recorded_micros > 0)
  short_count = listening.count(sample => sample.is_short())
  if short_count * 2 <= listening.size { return false }
  short_count > 2
    or with_battery_rates(rated, listening).listening_microwatts <= 3 * rated.listening_microwatts
}
