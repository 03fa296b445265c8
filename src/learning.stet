// Learns a recorder's rates of consumption from its readings.
import ./supply { Rate, Rates, Reading }

// What was used between two readings, and how much was recorded and scheduled in that time.
pub data Sample {
  from: Reading,
  until: Reading,
  recorded_micros: Int = 0,
  scheduled_micros: Int = 0,
}

fn Sample.moored_hours(self) -> F64 { (@until.at - @from.at).float_seconds() / 3600.0 }
fn Sample.recorded_hours(self) -> F64 { F64(@recorded_micros) / 3.6e9 }
fn Sample.used_mwh(self) -> Int { @from.levels.battery_mwh - @until.levels.battery_mwh }
fn Sample.used_mb(self) -> Int { @from.levels.storage_mb - @until.levels.storage_mb }
fn Sample.shows_listening(self) -> Bool { @recorded_micros > 0 or @used_mb() > 0 }

// It recorded less than it was scheduled for, by more than its clock may be off.
fn Sample.is_short(self) -> Bool { @scheduled_micros - @recorded_micros > 5m.micros() }
fn Sample.is_blank(self) -> Bool { @is_short() and @recorded_micros == 0 }

// A flat battery can't show what a recorder draws.
fn Sample.has_flat_battery(self) -> Bool {
  @from.levels.battery_mwh == 0 or @until.levels.battery_mwh == 0
}

// Where storage reads 0 or rises, use that's this many times off its rating is put down to a wrong
// reading or a service.
const widest_storage_factor = 10.0

fn rated_mb(rated: Rates, micros: Int) -> F64 { F64(rated.kb_per_hour) * F64(micros) / 3.6e12 }

// Storage that reads 0 can't show any more listening, and may not really have filled.
fn Sample.has_doubtful_storage(self, rated: Rates) -> Bool {
  if @until.levels.storage_mb > 0 { return false }
  listening_micros = max(@recorded_micros, @scheduled_micros)
  if @from.levels.storage_mb == 0 { return listening_micros > 0 }
  F64(@used_mb()) > widest_storage_factor * rated_mb(rated, listening_micros)
}

// A battery gauge wanders, so a small rise is kept as it is. Dropping those would leave just the
// errors that lean one way. It's small if it's under a day's listening and a quarter of the level.
fn Sample.is_battery_rise(self, rated: Rates) -> Bool {
  small_mwh = min(rated.listening_microwatts * 24 / 1000, @until.levels.battery_mwh / 4)
  @used_mwh() < -small_mwh
}

fn Sample.is_rise(self, rated: Rates) -> Bool { @is_battery_rise(rated) or @used_mb() < 0 }

// Whether this rise looks like the gauge coming back from that fall: at least half of it makes up
// for the fall, and the battery ends no fuller than before.
fn Sample.undoes_battery(self, fall: Sample, rated: Rates) -> Bool {
  regained_mwh = @until.levels.battery_mwh - fall.until.levels.battery_mwh
  @is_battery_rise(rated)
    and min(fall.used_mwh(), regained_mwh) * 2 >= -@used_mwh()
    and not (Sample { ..self, from: fall.from }).is_battery_rise(rated)
}

// The same for storage. A rise is too small if it's under a quarter of both the fall and the level.
// And the fall's recordings still have to take some room, which they don't after a service.
fn Sample.undoes_storage(self, fall: Sample, rated: Rates) -> Bool {
  risen_mb = -@used_mb()
  regained_mb = @until.levels.storage_mb - fall.until.levels.storage_mb
  still_used_mb = F64(fall.used_mb() - regained_mb)
  risen_mb > 0
    and risen_mb * 4 > min(fall.used_mb(), @until.levels.storage_mb)
    and regained_mb * 2 >= risen_mb
    and still_used_mb * widest_storage_factor >= rated_mb(rated, fall.recorded_micros)
}

// The time of the first reading that this rise casts doubt on.
fn Sample.suspect_since(self, earlier: [Sample], rated: Rates) -> Moment {
  storage_fall = earlier.last_where(fall => @undoes_storage(fall, rated))
  since = storage_fall?.until.at else @from.at

  // Storage that was really freed shows a service, which also explains a fuller battery.
  is_doubtful = @from.levels.storage_mb == 0
    and not earlier.any(fall => fall.used_mb() > 0 and fall.until.levels.storage_mb == 0)
  if @used_mb() < 0 and storage_fall is none and not is_doubtful { return since }

  battery_fall = earlier.last_where(fall => @undoes_battery(fall, rated))
  min(since, battery_fall?.until.at else since)
}

// Whether a level that should have been falling stood still, just where that rise begins. This
// finds a dropout that has lasted so long that its fall is forgotten.
fn Sample.is_stuck_before(self, rise: Sample, rated: Rates) -> Bool {
  is_battery_stuck = rise.is_battery_rise(rated)
    and @used_mwh() == 0
    and @until.levels.battery_mwh == rise.from.levels.battery_mwh
  is_storage_stuck = rise.used_mb() < 0
    and @recorded_micros > 0
    and @used_mb() == 0
    and @until.levels.storage_mb == rise.from.levels.storage_mb
  @until.at <= rise.from.at and (is_battery_stuck or is_storage_stuck)
}

// The storage that was used shows how long it listened. Without this, the battery that unreported
// recordings took would be put down to idling, and listening would seem cheap.
fn Sample.count_unreported(edit self, kb_per_hour: Rate) {
  stored_micros = F64(@used_mb()) * 1000.0 / F64(kb_per_hour) * 3.6e9
  longest = (@until.at - @from.at).micros()
  @recorded_micros = max(@recorded_micros, stored_micros.to_int_clamped(0, longest))
}

// The next sample begins at `baseline`. Samples are in order, oldest first.
pub data History {
  baseline: Reading,
  samples: List<Sample> = [],
  scheduled_micros: Int = 0,  // from `baseline` to the latest reading
}

// Over a shorter time, a gauge's error could be as large as what was used.
const shortest_sample = 6h

// A sample is forgotten once this many newer ones replace it.
const samples_kept = 28

// Those without recordings are in order of how surely the recorder was just idling.
type Kind = quiet | blank | unreported | recorded

fn Sample.kind(self) -> Kind {
  if @recorded_micros > 0 { return :recorded }
  if @used_mb() > 0 { :unreported } else if @is_blank() { :blank } else { :quiet }
}

// A long quiet spell mustn't make us forget what listening costs, nor the other way round.
fn Sample.replaces(self, older: Sample) -> Bool {
  if older.kind() is :recorded { @kind() is :recorded } else { Int(@kind()) <= Int(older.kind()) }
}

// A rise is kept however soon it comes, since it shows that the baseline is suspect.
pub fn History.add(edit self, reading: Reading, rated: Rates) {
  sample = Sample { from: @baseline, until: reading, scheduled_micros: @scheduled_micros }
  if reading.at - @baseline.at < shortest_sample and not sample.is_rise(rated) { return }
  @samples.push(sample)
  @baseline = reading
  @scheduled_micros = 0
}

// Call this once each sample's `recorded_micros` is up to date.
pub fn History.forget_oldest(edit self, rated: Rates) {
  // Only the newest rise can still discredit a later sample. The others go, along with the samples
  // that they discredit, which would otherwise outlast them.
  var candidates = trusted(rated, @samples)
  if @samples.last() is some(newest) and newest.is_rise(rated) { candidates.push(newest) }

  var kept = List<Sample>()
  for sample in reverse candidates {
    if kept.count(newer => newer.replaces(sample)) < samples_kept { kept.push(sample) }
  }

  @samples = kept.reversed()
}

// A level rises when the recorder is serviced, or when one of the two readings is wrong. So neither
// of those readings is used. If it undoes a fall, nor is any reading since that fall.
fn trusted(rated: Rates, samples: [Sample]) -> List<Sample> {
  claim every sample in result {
    sample.from.levels.battery_mwh > 0 and sample.until.levels.battery_mwh > 0
  }

  var usable = samples.filter(sample => {
    not sample.has_flat_battery() and not sample.has_doubtful_storage(rated)
  })

  for i, rise in samples {
    if not rise.is_rise(rated) { continue }
    since = rise.suspect_since(samples[..i], rated)
    usable.retain(sample => {
      is_suspect = since <= sample.until.at and sample.from.at <= rise.until.at
      not is_suspect and not sample.is_stuck_before(rise, rated)
    })
  }

  usable
}

// Less than this, with no listening, can't tell a gauge's error from a real draw.
const shortest_quiet = 7 * 24h

fn is_enough(samples: [Sample]) -> Bool {
  samples.any(sample => sample.shows_listening())
    or samples.sum(sample => (sample.until.at - sample.from.at).micros()) >= shortest_quiet.micros()
}

// They cover under 7 days in all, with no recording and no storage used.
spec fn is_short_and_quiet(samples: [Sample]) -> Bool {
  samples.sum(sample => sample.until.at.micros() - sample.from.at.micros()) < 7 * 86_400_000_000
    and every sample in samples {
      sample.recorded_micros == 0
        and sample.until.levels.storage_mb == sample.from.levels.storage_mb
    }
}

// The rates that best explain the samples. What they don't show is taken from `rated`.
pub fn learned_rates(rated: Rates, samples: [Sample]) -> Rates {
  claim if is_short_and_quiet(trusted(rated, samples)) { result == rated }

  var usable = trusted(rated, samples)
  if not is_enough(usable) { return rated }

  // Recordings may be reported late, so those of the newest samples may be missing. Only a sample
  // that's followed by one with recordings is known to be complete.
  newest_reported = usable.find_last_where(sample => sample.recorded_micros > 0) else 0
  storage_factor = storage_factor_of(rated, usable[..newest_reported])
    else storage_factor_of(rated, usable[..=newest_reported])
    else scheduled_storage_factor(rated, usable)
  kb_per_hour = scaled(rated.kb_per_hour, storage_factor else 1.0)

  // A rating that's too low would make up hours, so they're only counted from a learned rate.
  if storage_factor is not none {
    for edit sample in usable[newest_reported..] { sample.count_unreported(kb_per_hour) }
  }

  sound = without_failures(rated, usable)
  battery_rates = if is_enough(sound) { with_battery_rates(rated, sound) } else { rated }
  Rates { ..battery_rates, kb_per_hour }
}

fn with_battery_rates(rated: Rates, samples: [Sample]) -> Rates {
  if samples.is_empty() { return rated }
  (idle_factor, listening_factor) = battery_factors(rated, samples)
  Rates {
    ..rated,
    idle_microwatts: scaled(rated.idle_microwatts, idle_factor),
    listening_microwatts: scaled(rated.listening_microwatts, listening_factor),
  }
}

fn Sample.missing_hours(self) -> F64 { F64(@scheduled_micros - @recorded_micros) / 3.6e9 }

// The battery that it took beyond its recordings, in hours of listening.
fn Sample.excess_hours(self, rates: Rates) -> F64 {
  excess = F64(@used_mwh()) * 1000.0 - F64(rates.idle_microwatts) * @moored_hours()
  excess / F64(rates.listening_microwatts) - @recorded_hours()
}

// A recorder may be powered in its hours and save nothing. This returns the samples that took
// battery for more hours than they recorded.
fn failures_among(rated: Rates, samples: [Sample]) -> List<Sample> {
  complete = samples.filter(sample => not sample.is_short())
  rates = with_battery_rates(rated, complete)
  short = samples.filter(sample => sample.is_short())

  // If a gauge that wanders were judged sample by sample, its errors would decide.
  if samples.any(sample => sample.used_mwh() < 0) {
    blanks = short.filter(sample => sample.is_blank())
    were_powered = blanks.sum(it => it.excess_hours(rates) - it.missing_hours() / 2.0) > 0.0
    return short.filter(sample => were_powered or not sample.is_blank())
  }

  short.filter(sample => {
    excess_hours = sample.excess_hours(rates)
    if complete.any(other => other.shows_listening() == sample.shows_listening()) {
      return excess_hours > min(sample.missing_hours(), 1.0) / 2.0
    }

    // With nothing like it to go by, a rate may just be over its rating. Over several days, that
    // easily comes to the first reading's hour, which is only assumed to have been scheduled.
    may_be_assumed =
      sample == samples[0] and sample.missing_hours() <= 1.0 and sample.moored_hours() > 48.0
    excess_hours > sample.missing_hours() / 2.0 and not may_be_assumed
  })
}

// The samples to learn the battery's rates from. A failure doesn't show just how long the recorder
// was powered, so it's only used if there's little else.
fn without_failures(rated: Rates, samples: [Sample]) -> List<Sample> {
  if not samples.any(sample => sample.is_short()) { return samples }
  failures = failures_among(rated, samples)

  // One that mostly saves nothing is taken to have followed its schedules. An hour isn't enough to
  // show that, since it may be the first reading's.
  blanks = failures.filter(sample => sample.is_blank())
  sound_count = samples.count(sample => sample.recorded_micros > 0 and not failures.has(sample))
  var counted = copy samples
  if blanks.size > sound_count and blanks.sum(sample => sample.missing_hours()) > 1.0 {
    for edit sample in counted {
      if blanks.has(sample) { sample.recorded_micros = sample.scheduled_micros }
    }
  }

  keeps_partial = is_usually_short(rated, counted)
  counted.filter(sample => not failures.has(sample) or (keeps_partial and not sample.is_blank()))
}

// Such a recorder may just work that way. But one or two samples may also be the ends of a failure,
// which is likelier than its drawing over three times its rating.
fn is_usually_short(rated: Rates, samples: [Sample]) -> Bool {
  listening = samples.filter(sample => sample.recorded_micros > 0)
  short_count = listening.count(sample => sample.is_short())
  if short_count * 2 <= listening.size { return false }
  short_count > 2
    or with_battery_rates(rated, listening).listening_microwatts <= 3 * rated.listening_microwatts
}

// A stuck gauge shows no use at all, so a rate is never believed to be under half of its rating.
fn scaled(rated: Rate, factor: F64) -> Rate {
  claim result * 2 >= rated

  (F64(rated) * factor).round().to_int_clamped(rated.ceil_div(2), supply.max_rate)
}

fn storage_factor_of(rated: Rates, samples: [Sample]) -> F64? {
  recorded_hours = samples.sum(sample => sample.recorded_hours())
  if recorded_hours < 1.0 { return none }
  F64(samples.sum(sample => sample.used_mb())) * 1000.0 / (F64(rated.kb_per_hour) * recorded_hours)
}

// With no recordings to go by, the recorder is taken to have followed its schedules wherever it
// saved anything. It may have listened less, so this never lowers the rating.
fn scheduled_storage_factor(rated: Rates, samples: [Sample]) -> F64? {
  as_scheduled = samples
    .filter(sample => sample.scheduled_micros > 0 and sample.used_mb() > 0)
    .map(sample => Sample { ..sample, recorded_micros: sample.scheduled_micros })
  max(try storage_factor_of(rated, as_scheduled), 1.0)
}

// What the ratings say had been used by the time of one reading, and how much more really had.
data Point { idle: F64 = 0.0, listening: F64 = 0.0, excess: F64 = 0.0 }

// One point for each reading. Each unbroken run of samples is measured from its own average, so
// that a reading's error counts once, and no reading is taken to be exact.
fn points_of(rated: Rates, samples: [Sample]) -> List<Point> {
  var points = List<Point>(), run: List<Point> = [Point {}]
  for i, sample in samples {
    idle = F64(rated.idle_microwatts) * sample.moored_hours()
    listening = F64(rated.listening_microwatts) * sample.recorded_hours()
    last = run[run.size - 1]
    run.push(Point {
      idle: last.idle + idle,
      listening: last.listening + listening,
      excess: last.excess + F64(sample.used_mwh()) * 1000.0 - idle - listening,
    })

    if samples.get(i + 1)?.from != sample.until {
      points.append(centered(replace(edit run, [Point {}])))
    }
  }

  points
}

fn centered(points: [Point]) -> List<Point> {
  idle = points.sum(point => point.idle) / F64(points.size)
  listening = points.sum(point => point.listening) / F64(points.size)
  excess = points.sum(point => point.excess) / F64(points.size)
  points.map(point => Point {
    idle: point.idle - idle,
    listening: point.listening - listening,
    excess: point.excess - excess,
  })
}

// How strongly each factor is drawn toward 1 if the gauge is exact, in microwatt hours squared.
data Pull { idle: F64, listening: F64 }

fn pull_on(points: [Point], has_quiet_sample: Bool) -> Pull {
  // That tells the two apart. What's left is for listening so brief that it's lost in rounding.
  if has_quiet_sample { return Pull { idle: 0.0, listening: 1e6 } }

  // Without a limit, long listening would outweigh all that the points show of idling.
  weight = points.sum(point => point.idle.powi(2) + point.listening.powi(2))
  pull = min(0.00001 * weight, 1e8)
  Pull { idle: pull, listening: pull }
}

// How far off a rating may well be, as a share of it.
const idle_doubt = 1.0
const listening_doubt = 0.33

// Fits `excess = x * idle + y * listening` by least squares, and returns x and y. Points that all
// listen for the same share of their time can't tell the two apart. The pull then settles it, with
// the smallest change to the ratings that explains the total. It grows with the gauge's variance,
// since noise would otherwise move much of the listening's cost to idling, or the other way.
fn fit(points: [Point], pull: Pull, variance: F64) -> (F64, F64) {
  var idle_squares = points.sum(point => point.idle * point.idle)
  var listening_squares = points.sum(point => point.listening * point.listening)
  products = points.sum(point => point.idle * point.listening)
  idle_excess = points.sum(point => point.idle * point.excess)
  listening_excess = points.sum(point => point.listening * point.excess)

  // The first term keeps the determinant above 0 where the pull is lost in rounding.
  idle_squares += idle_squares * 1e-12 + pull.idle + variance / idle_doubt.powi(2)
  listening_squares += listening_squares * 1e-12
    + pull.listening
    + variance / listening_doubt.powi(2)
  determinant = idle_squares * listening_squares - products * products
  (
    (idle_excess * listening_squares - listening_excess * products) / determinant,
    (listening_excess * idle_squares - idle_excess * products) / determinant,
  )
}

// How noisy the gauge is, judging by what a fit leaves unexplained.
fn gauge_variance(points: [Point], pull: Pull, sample_count: Size) -> F64 {
  // With no recordings that may be listening, and idling has to answer for all of it.
  if points.all(point => point.listening == 0.0) { return 0.0 }

  (x, y) = fit(points, pull, 0.0)
  points.sum(point => (point.excess - x * point.idle - y * point.listening).powi(2))
    / F64(max(sample_count - 2, 1))
}

// The idle draw, if enough quiet samples agree on it to within a tenth, and a reading's rounding.
// A gauge that's noisy, coarse or stuck doesn't give that. Six days leave room for a service, which
// costs a sample or two of the week that's kept at least.
fn steady_microwatts(quiet: [Sample]) -> F64? {
  moored_hours = quiet.sum(sample => sample.moored_hours())
  used_mwh = quiet.sum(sample => sample.used_mwh())
  if quiet.size < 3 or moored_hours < 6.0 * 24.0 or used_mwh <= 0 { return none }

  milliwatts = F64(used_mwh) / moored_hours
  is_steady = quiet.all(sample => {
    expected_mwh = milliwatts * sample.moored_hours()
    (F64(sample.used_mwh()) - expected_mwh).abs() <= expected_mwh / 10.0 + 1.0
  })

  if is_steady { milliwatts * 1000.0 } else { none }
}

// Like `fit`, when x is known. Returns y.
fn fit_listening(points: [Point], pull: Pull, x: F64) -> F64 {
  points.sum(point => point.listening * (point.excess - x * point.idle))
    / (points.sum(point => point.listening.powi(2)) + pull.listening)
}

// Returns how many times their ratings the idle and the listening draw are.
fn battery_factors(rated: Rates, samples: [Sample]) -> (F64, F64) {
  points = points_of(rated, samples)
  quiet = samples.filter(sample => not sample.shows_listening())
  pull = pull_on(points, not quiet.is_empty())

  // Otherwise, listening whose cost varies would look like noise, and draw this to its rating.
  if steady_microwatts(quiet) is some(microwatts) {
    idle_factor = microwatts / F64(rated.idle_microwatts)
    return (idle_factor, 1.0 + fit_listening(points, pull, idle_factor - 1.0))
  }

  (idle, listening) = fit(points, pull, gauge_variance(points, pull, samples.size))
  (1.0 + idle, 1.0 + listening)
}
