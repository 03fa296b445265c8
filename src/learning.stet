// Learns a recorder's rates of consumption from its readings.
import ./supply { Rate, Rates, Reading }

// What was used between two readings, and how much was recorded in that time.
pub data Sample { from: Reading, until: Reading, recorded_micros: Int = 0 }

fn Sample.moored_hours(self) -> F64 { (@until.at - @from.at).float_seconds() / 3600.0 }
fn Sample.recorded_hours(self) -> F64 { F64(@recorded_micros) / 3.6e9 }
fn Sample.used_mwh(self) -> Int { @from.levels.battery_mwh - @until.levels.battery_mwh }
fn Sample.used_mb(self) -> Int { @from.levels.storage_mb - @until.levels.storage_mb }
fn Sample.is_rise(self) -> Bool { @used_mwh() < 0 or @used_mb() < 0 }

// The next sample begins at `baseline`. Samples are in order, oldest first.
pub data History { baseline: Reading, samples: List<Sample> = [] }

// Over a shorter time, a gauge's error could be as large as what was used.
const shortest_sample = 6h

// This many are kept with listening and as many without, so that a long quiet spell doesn't make us
// forget what listening costs.
const samples_kept = 28

pub fn History.add(edit self, reading: Reading) {
  if reading.at - @baseline.at < shortest_sample { return }
  @samples.push(Sample { from: @baseline, until: reading })
  @baseline = reading
}

// Call this once each sample's `recorded_micros` is up to date.
pub fn History.forget_oldest(edit self) {
  // Only the newest rise can still discredit a later sample. The others go, along with the samples
  // that they discredit, which would otherwise outlast them.
  var candidates = trusted(@samples)
  if @samples.last() is some(newest) and newest.is_rise() { candidates.push(newest) }

  var kept = List<Sample>(), quiet = 0, listening = 0
  for sample in reverse candidates {
    edit count = if sample.recorded_micros == 0 { quiet } else { listening }
    count += 1
    if count <= samples_kept { kept.push(sample) }
  }

  @samples = kept.reversed()
}

// A level rises when the recorder is serviced, or when one of the two readings is wrong. So neither
// of those readings is used.
fn trusted(samples: [Sample]) -> List<Sample> {
  rises = samples.filter(sample => sample.is_rise())
  samples.filter(sample => {
    not rises.any(rise => sample.from.at <= rise.until.at and rise.from.at <= sample.until.at)
  })
}

// The rates that best explain the samples. What they don't show is taken from `rated`.
pub fn learned_rates(rated: Rates, samples: [Sample]) -> Rates {
  usable = trusted(samples)
  if usable.is_empty() { return rated }

  (idle_factor, listening_factor) = battery_factors(rated, usable)
  Rates {
    idle_microwatts: scaled(rated.idle_microwatts, idle_factor),
    listening_microwatts: scaled(rated.listening_microwatts, listening_factor),
    kb_per_hour: scaled(rated.kb_per_hour, storage_factor(rated, usable)),
  }
}

// A stuck gauge shows no use at all, so a rate is never believed to be under half of its rating.
fn scaled(rated: Rate, factor: F64) -> Rate {
  claim result * 2 >= rated

  (F64(rated) * factor).round().to_int_clamped(rated.ceil_div(2), supply.max_rate)
}

fn storage_factor(rated: Rates, samples: [Sample]) -> F64 {
  recorded_hours = samples.sum(sample => sample.recorded_hours())
  if recorded_hours < 1.0 { return 1.0 }
  F64(samples.sum(sample => sample.used_mb())) * 1000.0 / (F64(rated.kb_per_hour) * recorded_hours)
}

// How strongly each factor is drawn toward 1, compared with the weight of the samples.
const pull_to_rating = 0.0001

// Fits `used = x * rated idle use + y * rated listening use` by least squares, and returns x and y.
// Samples that all listen for the same share of their time can't tell the two apart. The pull then
// settles it, with the smallest change to the ratings that explains the total.
fn battery_factors(rated: Rates, samples: [Sample]) -> (F64, F64) {
  var idle_squares = 0.0, listening_squares = 0.0, products = 0.0
  var idle_excess = 0.0, listening_excess = 0.0
  for sample in samples {
    idle = F64(rated.idle_microwatts) * sample.moored_hours()
    listening = F64(rated.listening_microwatts) * sample.recorded_hours()
    excess = F64(sample.used_mwh()) * 1000.0 - idle - listening

    // This makes a sample count in proportion to its length, and not the square of it.
    weight = 1.0 / sample.moored_hours()
    idle_squares += weight * idle * idle
    listening_squares += weight * listening * listening
    products += weight * idle * listening
    idle_excess += weight * idle * excess
    listening_excess += weight * listening * excess
  }

  pull = pull_to_rating * (idle_squares + listening_squares)
  idle_squares += pull
  listening_squares += pull
  determinant = idle_squares * listening_squares - products * products
  (
    1.0 + (idle_excess * listening_squares - listening_excess * products) / determinant,
    1.0 + (listening_excess * idle_squares - idle_excess * products) / determinant,
  )
}
