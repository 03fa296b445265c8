// Recognizes failed recording, in which a recorder is powered in its hours and saves nothing.
part of learning

fn Estimate.missing_hours(self) -> F64 { F64(@missing_micros()) / 3.6e9 }

// The battery that it took beyond its listening, in hours of listening.
fn Estimate.excess_hours(self, rates: Rates) -> F64 {
  excess = F64(@sample.used_mwh()) * 1000.0 - F64(rates.idle_microwatts) * @sample.moored_hours()
  excess / F64(rates.listening_microwatts) - @listening_hours()
}

// Returns those that took battery for more hours than they saved.
fn failures_among(rated: Rates, estimates: [Estimate]) -> List<Estimate> {
  complete = estimates.filter(it => not it.is_incomplete())
  rates = with_battery_rates(rated, complete)
  incomplete = estimates.filter(it => it.is_incomplete())

  // If a gauge that wanders were judged sample by sample, its errors would decide.
  if estimates.any(it => it.sample.used_mwh() < 0) {
    blanks = incomplete.filter(it => it.is_blank())
    were_powered = blanks.sum(it => it.excess_hours(rates) - it.missing_hours() / 2.0) > 0.0
    return incomplete.filter(it => were_powered or not it.is_blank())
  }

  incomplete.filter(it => {
    excess_hours = it.excess_hours(rates)
    if complete.any(other => other.is_quiet() == it.is_quiet()) {
      return excess_hours > min(it.missing_hours(), 1.0) / 2.0
    }

    // With nothing like it to go by, a rate may just be over its rating. Over several days, that
    // easily comes to the first reading's hour, which is only assumed to have been scheduled.
    may_be_assumed =
      it == estimates[0] and it.missing_hours() <= 1.0 and it.sample.moored_hours() > 48.0
    excess_hours > it.missing_hours() / 2.0 and not may_be_assumed
  })
}

// The estimates to learn the battery's rates from. A failure doesn't show just how long the
// recorder was powered, so it's only used if there's little else.
fn without_failures(rated: Rates, take estimates: List<Estimate>) -> List<Estimate> {
  if not estimates.any(it => it.is_incomplete()) { return estimates }
  failures = failures_among(rated, estimates)

  // One that mostly saves nothing is taken to have followed its schedules. An hour isn't enough to
  // show that, since it may be the first reading's.
  blanks = failures.filter(it => it.is_blank())
  sound_count = estimates.count(it => it.listening_micros > 0 and not failures.has(it))
  if blanks.size > sound_count and blanks.sum(it => it.missing_hours()) > 1.0 {
    for edit it in estimates {
      if blanks.has(it) { it = it.sample.as_scheduled() }
    }
  }

  keeps_partial = is_usually_incomplete(rated, estimates)
  estimates.retain(it => not failures.has(it) or (keeps_partial and not it.is_blank()))
  estimates
}

// Such a recorder may just work that way. But one or two samples may also be the ends of a failure,
// which is likelier than its drawing over three times its rating.
fn is_usually_incomplete(rated: Rates, estimates: [Estimate]) -> Bool {
  listening = estimates.filter(it => it.listening_micros > 0)
  incomplete_count = listening.count(it => it.is_incomplete())
  if incomplete_count * 2 <= listening.size { return false }
  incomplete_count > 2
    or with_battery_rates(rated, listening).listening_microwatts <= 3 * rated.listening_microwatts
}
