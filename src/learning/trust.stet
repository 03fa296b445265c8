// Chooses the samples whose readings can be believed.
part of learning

// A flat battery can't show what a recorder draws.
fn Sample.has_flat_battery(self) -> Bool {
  @from.levels.battery_mwh == 0 or @until.levels.battery_mwh == 0
}

// Where storage reads 0 or rises, use that's this many times off its rating is put down to a wrong
// reading or a service.
const widest_storage_factor = 10.0

fn rated_mb(rated: Rates, micros: Int) -> F64 { F64(rated.kb_per_hour) * F64(micros) / 3.6e12 }

// Storage that reads 0 can't show any more listening, and may not really have filled.
fn Sample.has_doubtful_storage(self, rated: Rates) -> Bool {
  if @until.levels.storage_mb > 0 { return false }
  listening_micros = max(@recorded_micros, @scheduled_micros)
  if @from.levels.storage_mb == 0 { return listening_micros > 0 }
  F64(@used_mb()) > widest_storage_factor * rated_mb(rated, listening_micros)
}

// A battery gauge wanders, so a small rise is kept as it is. Dropping those would leave just the
// errors that lean one way. It's small if it's under a day's listening and a quarter of the level.
fn Sample.is_battery_rise(self, rated: Rates) -> Bool {
  small_mwh = min(rated.listening_microwatts * 24 / 1000, @until.levels.battery_mwh / 4)
  @used_mwh() < -small_mwh
}

fn Sample.is_rise(self, rated: Rates) -> Bool { @is_battery_rise(rated) or @used_mb() < 0 }

// Whether this rise looks like the gauge coming back from that fall: at least half of it makes up
// for the fall, and the battery ends no fuller than before.
fn Sample.undoes_battery(self, fall: Sample, rated: Rates) -> Bool {
  regained_mwh = @until.levels.battery_mwh - fall.until.levels.battery_mwh
  @is_battery_rise(rated)
    and min(fall.used_mwh(), regained_mwh) * 2 >= -@used_mwh()
    and not (Sample { ..self, from: fall.from }).is_battery_rise(rated)
}

// The same for storage. A rise is too small if it's under a quarter of both the fall and the level.
// And the fall's recordings still have to take some room, which they don't after a service.
fn Sample.undoes_storage(self, fall: Sample, rated: Rates) -> Bool {
  risen_mb = -@used_mb()
  regained_mb = @until.levels.storage_mb - fall.until.levels.storage_mb
  still_used_mb = F64(fall.used_mb() - regained_mb)
  risen_mb > 0
    and risen_mb * 4 > min(fall.used_mb(), @until.levels.storage_mb)
    and regained_mb * 2 >= risen_mb
    and still_used_mb * widest_storage_factor >= rated_mb(rated, fall.recorded_micros)
}

// The time of the first reading that this rise casts doubt on.
fn Sample.suspect_since(self, earlier: [Sample], rated: Rates) -> Moment {
  storage_fall = earlier.last_where(fall => @undoes_storage(fall, rated))
  since = storage_fall?.until.at else @from.at

  // Storage that was really freed shows a service, which also explains a fuller battery.
  is_doubtful = @from.levels.storage_mb == 0
    and not earlier.any(fall => fall.used_mb() > 0 and fall.until.levels.storage_mb == 0)
  if @used_mb() < 0 and storage_fall is none and not is_doubtful { return since }

  battery_fall = earlier.last_where(fall => @undoes_battery(fall, rated))
  min(since, battery_fall?.until.at else since)
}

// Whether a level that should have been falling stood still, just where that rise begins. This
// finds a dropout that has lasted so long that its fall is forgotten.
fn Sample.is_stuck_before(self, rise: Sample, rated: Rates) -> Bool {
  is_battery_stuck = rise.is_battery_rise(rated)
    and @used_mwh() == 0
    and @until.levels.battery_mwh == rise.from.levels.battery_mwh
  is_storage_stuck = rise.used_mb() < 0
    and @recorded_micros > 0
    and @used_mb() == 0
    and @until.levels.storage_mb == rise.from.levels.storage_mb
  @until.at <= rise.from.at and (is_battery_stuck or is_storage_stuck)
}

// A level rises when the recorder is serviced, or when one of the two readings is wrong. So neither
// of those readings is used. If it undoes a fall, nor is any reading since that fall.
fn trusted(rated: Rates, samples: [Sample]) -> List<Sample> {
  claim every sample in result {
    sample.from.levels.battery_mwh > 0 and sample.until.levels.battery_mwh > 0
  }

  var usable = samples.filter(sample => {
    not sample.has_flat_battery() and not sample.has_doubtful_storage(rated)
  })

  for i, rise in samples {
    if not rise.is_rise(rated) { continue }
    since = rise.suspect_since(samples[..i], rated)
    usable.retain(sample => {
      is_suspect = since <= sample.until.at and sample.from.at <= rise.until.at
      not is_suspect and not sample.is_stuck_before(rise, rated)
    })
  }

  usable
}
