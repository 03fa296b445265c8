// Keeps a recorder's recent samples, and forgets the rest.
part of learning

// The next sample begins at `baseline`. Samples are in order, oldest first.
pub data History {
  baseline: Reading,
  samples: List<Sample> = [],
  scheduled_micros: Int = 0,  // from `baseline` to the latest reading
}

// Over a shorter time, a gauge's error could be as large as what was used.
const shortest_sample = 6h

// A sample is forgotten once this many newer ones replace it.
const samples_kept = 28

// Those without recordings are in order of how surely the recorder was just idling. The first two
// are both quiet, but a `blank` one was scheduled to listen.
type Kind = idle | blank | unreported | recorded

fn Sample.kind(self) -> Kind {
  if @recorded_micros > 0 { return :recorded }
  if @used_mb() > 0 { return :unreported }
  if @as_confirmed().is_blank() { :blank } else { :idle }
}

// A long quiet spell mustn't make us forget what listening costs, nor the other way round.
fn Sample.replaces(self, older: Sample) -> Bool {
  if older.kind() is :recorded { @kind() is :recorded } else { Int(@kind()) <= Int(older.kind()) }
}

// A rise is kept however soon it comes, since it shows that the baseline is suspect.
pub fn History.add(edit self, reading: Reading, rated: Rates) {
  sample = Sample { from: @baseline, until: reading, scheduled_micros: @scheduled_micros }
  if reading.at - @baseline.at < shortest_sample and not sample.is_rise(rated) { return }
  @samples.push(sample)
  @baseline = reading
  @scheduled_micros = 0
}

// Call this once each sample's `recorded_micros` is up to date.
pub fn History.forget_oldest(edit self, rated: Rates) {
  // Only the newest rise can still discredit a later sample. The others go, along with the samples
  // that they discredit, which would otherwise outlast them.
  var candidates = trusted(rated, @samples)
  if @samples.last() is some(newest) and newest.is_rise(rated) { candidates.push(newest) }

  var kept = List<Sample>()
  for sample in reverse candidates {
    if kept.count(newer => newer.replaces(sample)) < samples_kept { kept.push(sample) }
  }

  @samples = kept.reversed()
}
