// Fits rates to estimates. Each is found as a factor, which is how many times its rating it is.
part of learning

// A stuck gauge shows no use at all, so a rate is never believed to be under half of its rating.
fn scaled(rated: Rate, factor: F64) -> Rate {
  claim result * 2 >= rated

  (F64(rated) * factor).round().to_int_clamped(rated.ceil_div(2), supply.max_rate)
}

fn storage_factor_of(rated: Rates, estimates: [Estimate]) -> F64? {
  listening_hours = estimates.sum(it => it.listening_hours())
  if listening_hours < 1.0 { return none }
  used_mb = estimates.sum(it => it.sample.used_mb())
  F64(used_mb) * 1000.0 / (F64(rated.kb_per_hour) * listening_hours)
}

// With no recordings to go by, the recorder is taken to have followed its schedules wherever it
// saved anything. It may have listened less, so this never lowers the rating.
fn scheduled_storage_factor(rated: Rates, estimates: [Estimate]) -> F64? {
  as_scheduled = estimates
    .filter(it => it.sample.scheduled_micros > 0 and it.sample.used_mb() > 0)
    .map(it => it.sample.as_scheduled())
  max(try storage_factor_of(rated, as_scheduled), 1.0)
}

fn with_battery_rates(rated: Rates, estimates: [Estimate]) -> Rates {
  if estimates.is_empty() { return rated }
  (idle_factor, listening_factor) = battery_factors(rated, estimates)
  Rates {
    ..rated,
    idle_microwatts: scaled(rated.idle_microwatts, idle_factor),
    listening_microwatts: scaled(rated.listening_microwatts, listening_factor),
  }
}

// What the ratings say had been used by the time of one reading, and how much more really had.
data Point { idle: F64 = 0.0, listening: F64 = 0.0, excess: F64 = 0.0 }

// One point for each reading. Each unbroken run of samples is measured from its own average, so
// that a reading's error counts once, and no reading is taken to be exact.
fn points_of(rated: Rates, estimates: [Estimate]) -> List<Point> {
  var points = List<Point>(), run: List<Point> = [Point {}]
  for i, estimate in estimates {
    sample = estimate.sample
    idle = F64(rated.idle_microwatts) * sample.moored_hours()
    listening = F64(rated.listening_microwatts) * estimate.listening_hours()
    last = run[run.size - 1]
    run.push(Point {
      idle: last.idle + idle,
      listening: last.listening + listening,
      excess: last.excess + F64(sample.used_mwh()) * 1000.0 - idle - listening,
    })

    if estimates.get(i + 1)?.sample.from != sample.until {
      points.append(centered(replace(edit run, [Point {}])))
    }
  }

  points
}

fn centered(points: [Point]) -> List<Point> {
  idle = points.sum(point => point.idle) / F64(points.size)
  listening = points.sum(point => point.listening) / F64(points.size)
  excess = points.sum(point => point.excess) / F64(points.size)
  points.map(point => Point {
    idle: point.idle - idle,
    listening: point.listening - listening,
    excess: point.excess - excess,
  })
}

// How strongly each factor is drawn toward 1 if the gauge is exact, in microwatt hours squared.
data Pull { idle: F64, listening: F64 }

// A pull counts as much as one more point that fits the rating exactly, and whose rated use is the
// pull's square root. This one is for 1 mWh, which is what a reading is rounded to.
const rounding_pull = 1e6

// A pull with this share of the points' own weight only decides what they leave open.
const pull_share = 0.00001

// This is for 10 mWh. With no limit, long listening would outweigh all that's seen of idling.
const strongest_pull = 1e8

fn pull_on(points: [Point], has_quiet_sample: Bool) -> Pull {
  // A quiet sample tells idling from listening, so a pull is only needed for listening so brief
  // that it's lost in rounding.
  if has_quiet_sample { return Pull { idle: 0.0, listening: rounding_pull } }

  weight = points.sum(point => point.idle.powi(2) + point.listening.powi(2))
  pull = min(pull_share * weight, strongest_pull)
  Pull { idle: pull, listening: pull }
}

// How far off a rating may well be, as a share of it.
const idle_doubt = 1.0
const listening_doubt = 0.33

// Fits `excess = x * idle + y * listening` by least squares, and returns x and y. Points that all
// listen for the same share of their time can't tell the two apart. The pull then settles it, with
// the smallest change to the ratings that explains the total. It grows with the gauge's variance,
// since noise would otherwise move much of the listening's cost to idling, or the other way.
fn fit(points: [Point], pull: Pull, variance: F64) -> (F64, F64) {
  var idle_squares = points.sum(point => point.idle * point.idle)
  var listening_squares = points.sum(point => point.listening * point.listening)
  products = points.sum(point => point.idle * point.listening)
  idle_excess = points.sum(point => point.idle * point.excess)
  listening_excess = points.sum(point => point.listening * point.excess)

  // The first term keeps the determinant above 0 where the pull is lost in rounding.
  idle_squares += idle_squares * 1e-12 + pull.idle + variance / idle_doubt.powi(2)
  listening_squares += listening_squares * 1e-12
    + pull.listening
    + variance / listening_doubt.powi(2)
  determinant = idle_squares * listening_squares - products * products
  (
    (idle_excess * listening_squares - listening_excess * products) / determinant,
    (listening_excess * idle_squares - idle_excess * products) / determinant,
  )
}

// How noisy the gauge is, judging by what a fit leaves unexplained.
fn gauge_variance(points: [Point], pull: Pull, sample_count: Size) -> F64 {
  // With no known listening, what's unexplained may be listening, so idling has to answer for it.
  if points.all(point => point.listening == 0.0) { return 0.0 }

  (x, y) = fit(points, pull, 0.0)
  points.sum(point => (point.excess - x * point.idle - y * point.listening).powi(2))
    / F64(max(sample_count - 2, 1))
}

// The idle draw, if enough quiet samples agree on it to within a tenth, and a reading's rounding.
// A gauge that's noisy, coarse or stuck doesn't give that. Six days leave room for a service, which
// costs a sample or two of the week that's kept at least.
fn steady_microwatts(quiet: [Estimate]) -> F64? {
  moored_hours = quiet.sum(it => it.sample.moored_hours())
  used_mwh = quiet.sum(it => it.sample.used_mwh())
  if quiet.size < 3 or moored_hours < 6.0 * 24.0 or used_mwh <= 0 { return none }

  milliwatts = F64(used_mwh) / moored_hours
  is_steady = quiet.all(it => {
    expected_mwh = milliwatts * it.sample.moored_hours()
    (F64(it.sample.used_mwh()) - expected_mwh).abs() <= expected_mwh / 10.0 + 1.0
  })

  if is_steady { milliwatts * 1000.0 } else { none }
}

// Like `fit`, when x is known. Returns y.
fn fit_listening(points: [Point], pull: Pull, x: F64) -> F64 {
  points.sum(point => point.listening * (point.excess - x * point.idle))
    / (points.sum(point => point.listening.powi(2)) + pull.listening)
}

// Returns how many times their ratings the idle and the listening draw are.
fn battery_factors(rated: Rates, estimates: [Estimate]) -> (F64, F64) {
  points = points_of(rated, estimates)
  quiet = estimates.filter(it => it.is_quiet())
  pull = pull_on(points, not quiet.is_empty())

  // If both were fitted together, listening whose cost varies would look like noise, and pull the
  // idle draw to its rating.
  if steady_microwatts(quiet) is some(microwatts) {
    idle_factor = microwatts / F64(rated.idle_microwatts)
    return (idle_factor, 1.0 + fit_listening(points, pull, idle_factor - 1.0))
  }

  (idle, listening) = fit(points, pull, gauge_variance(points, pull, estimates.size))
  (1.0 + idle, 1.0 + listening)
}
