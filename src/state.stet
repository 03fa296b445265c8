// The stored data, and the rules that every change to it follows.
import error
import time { Date }
import server/saved_state { Tx }
import server/store
import ./access
import ./hours { Hour, Window }
import ./learning { History }
import ./losses { Losses }
import ./priority { Grade, Period, Rank }
import ./schedule { Schedule }
import ./spans { Span }
import ./supply { Levels, Rates, Reading, Supply }

pub type Name = Text where not it.is_blank() and it.size <= 200

// A stretch of sea whose noise the team measures.
pub data Area { name: Name }

pub data Priority {
  name: Name,
  period: Period,
  rank: Rank = priority.default_rank,
  keep_whole: Bool = false,  // Each unbroken run of its hours is an event.
}

pub data PriorityIndexes { until: store.Index<Hour> }

pub PriorityIndexes is store.Indexes<(Text, Text), Priority> {
  fn add_keys(edit self, _key: (Text, Text), row: Priority) { @until.add(row.period.until) }
}

// A trip of the boat, which may reach a recorder at any time on that day.
pub data Visit { name: Name, date: Date }

// A visit's move to a later date, with what that was expected to cost when it was entered.
pub data Delay {
  entered_at: Moment,
  previous_date: Date,
  date: Date,
  reason: Name?,
  losses: Losses,
}

pub type AreaIds = List<Text>
  where 1 <= it.size <= 8 and Set.of(it).size == it.size, "must be 1 to 8 different areas"

// One recorder on one mooring, as the scientists describe it.
pub data Recorder {
  name: Name,
  areas: AreaIds,  // It hears all of these whenever it listens.
  visit: Text,
  reserve: Levels,
  rated: Rates,
  rated_at: Moment? = none,         // when `rated` was last changed
  compare_hour: time.Hour? = none,  // It listens then each day, whatever its neighbors do.
  deployed_at: Moment,
  key_hash: Text?,  // This is none once it's retired.
}

pub fn Recorder.is_moored(self) -> Bool { @key_hash is not none }

// Every moored recorder is in `moored`, under the key 0.
pub data RecorderIndexes {
  key_hash: store.Index<Text>,
  area: store.Index<Text>,
  moored: store.Index<Int>,
}

pub RecorderIndexes is store.Indexes<Text, Recorder> {
  fn add_keys(edit self, _id: Text, recorder: Recorder) {
    claim every area: Text {
      @area.has(area) == ((old @area).has(area) or recorder.areas.has(area))
    }

    claim every key: Int {
      @moored.has(key) == ((old @moored).has(key) or (key == 0 and recorder.is_moored()))
    }

    if recorder.is_moored() { @moored.add(0) }
    if recorder.key_hash is some(hash) { @key_hash.add_unique(hash) }
    for area in recorder.areas { @area.add(area) }
  }
}

// What a recorder's check-ins have told us, and the schedule that the last of them collected.
pub data Status {
  reading: Reading,
  history: History,
  schedule: Schedule,

  // The hours that earlier schedules gave it, and in or after which it has confirmed no recording.
  // All of them are kept, since late recordings may account for just the first few.
  unconfirmed: List<Hour> = [],
}

pub fn Recorder.supply(self, reading: Reading, history: History) -> Supply {
  claim result.levels == reading.levels and result.reserve == @reserve

  // A new rating means new hardware or settings, so what was seen before it no longer applies.
  // Older builds also saved readings from before deployment.
  since = max(@deployed_at, @rated_at else @deployed_at)
  samples = history.samples.filter(sample => sample.from.at >= since)
  rates = learning.learned_rates(@rated, samples)
  Supply { levels: reading.levels, rates, reserve: @reserve }
}

// All that one recorder has confirmed recording on one day. The spans don't overlap.
pub data RecordedDay { spans: List<Span> }

// These quotas bound the work of one request.
pub const max_spans_per_day = 10_000
pub const max_areas = 200
pub const max_moored_recorders = 200
pub const max_unfinished_priorities = 5_000

pub type State {
  pub areas: store.Table<Text, Area> = store.Table(),

  // The key is the area's id and the priority's.
  pub priorities: store.Table<(Text, Text), Priority, store.InMemory, PriorityIndexes> =
    store.Table(),

  pub visits: store.Table<Text, Visit> = store.Table(),
  pub delays: store.Table<(Text, Text), Delay> = store.Table(),  // by the visit's id and its own
  pub recorders: store.Table<Text, Recorder, store.InMemory, RecorderIndexes> = store.Table(),
  pub statuses: store.Table<Text, Status> = store.Table(),  // by the recorder's id

  // The key is the recorder's id and the day's number.
  pub recordings: store.Table<(Text, Int), RecordedDay> = store.Table(),
}

pub State is store.Tables

pub const database = saved_state.Database<State>.new()

// In the order of their ids.
pub fn State.moored_recorders(self) -> List<(Text, Recorder)> {
  claim every (id, recorder) in result { @recorders.row(id) == recorder and recorder.is_moored() }
  claim every id: Text {
    if @recorders.row(id) is some(recorder) and recorder.is_moored() { result.has((id, recorder)) }
  }

  @recorders.all_with_key(it => it.moored, 0).to_list()
}

pub fn State.moored_recorder(self, id: Str) -> Recorder? {
  recorder = try @recorders.get(id)
  if recorder.is_moored() { recorder } else { none }
}

pub fn State.service_date(self, recorder: Recorder) -> Date {
  (@visits.get(recorder.visit) else panic("a recorder's visit is never removed")).date
}

pub spec fn State.is_priority(self, area: Str, hour: Int) -> Bool {
  any key: (Text, Text) {
    key.0 == area
      and @priorities.row(key) is some(row)
      and row.period.from <= hour < row.period.until
      and row.period.daily[hour.floor_mod(24)]
  }
}

// One of the area's priorities gives the hour at least this grade.
pub spec fn State.reaches(self, area: Str, hour: Int, bar: Grade) -> Bool {
  opaque
  any key: (Text, Text) {
    key.0 == area and @priorities.row(key) is some(row) and priority.raises_to(row, hour, bar)
  }
}

fn State.priorities_in(self, area: Str) -> List<Priority> {
  claim every row in result {
    any key: (Text, Text) { key.0 == area and @priorities.row(key) == row }
  }

  claim every key: (Text, Text) {
    if key.0 == area and @priorities.row(key) is some(row) { result.has(row) }
  }

  rows = @priorities.all().under(area).to_list()
  prove every (key, row) in rows { key.0 == area and @priorities.row(key) == row }
  rows.map(((_, row)) => row)
}

// Each hour's grade in the area, or none if it's routine. Plans and reports all go by this.
pub fn State.grades(self, area: Str, window: Window) -> List<Grade?> {
  claim result.size == window.size
  claim every i in 0..window.size {
    (result[i] is not none) == @is_priority(area, window.start + i)
  }

  claim every i in 0..window.size {
    every bar: Grade {
      (result[i] is some(grade) and grade.reaches(bar)) == @reaches(area, window.start + i, bar)
    }
  }

  priority.grade(@priorities_in(area), window)
}

// Says for each hour of the window whether it's a priority in the area.
pub fn State.priority_marks(self, area: Str, window: Window) -> List<Bool> {
  claim result.size == window.size
  claim every i in 0..window.size { result[i] == @is_priority(area, window.start + i) }

  @grades(area, window).map(grade => grade is not none)
}

pub spec fn State.spans_on(self, recorder_id: Str, day: Int) -> [Span] {
  if Int.min_value() <= day <= Int.max_value()
      and @recordings.row((recorder_id, day)) is some(row) {
    row.spans
  } else {
    []
  }
}

pub fn State.recorded_on(self, recorder_id: Str, day: Int) -> List<Span> {
  claim result == @spans_on(recorder_id, day)

  row = @recordings.get((recorder_id, day)) else return []
  row.spans
}

pub fn State.recorded_micros(self, recorder_id: Str, from: Moment, until: Moment) -> Int {
  (first_day, last_day) = (time.date(from).day_number(), time.date(until).day_number())
  days = @recordings.all().from((recorder_id, first_day)).through((recorder_id, last_day))
  within = Span { from: from.micros(), until: until.micros() }
  days.map(row => row.value().spans.sum(span => span.overlap(within))).sum()
}

// This works from the stored row, and not from the rota that it was planned in.
pub fn State.keeps_reserve(self, id: Str, status: Status) -> Bool {
  recorder = @recorders.get(id) else return false
  Schedule { start, listens, takes_effect, .. } = status.schedule
  if not listens[takes_effect - start..].has(true) { return true }

  moored = hours.between(hours.containing(status.reading.at), hours.end_of(@service_date(recorder)))
  recorder.supply(status.reading, status.history)
    .forecast(moored.size, listens.count(on => on)).keeps_reserve
}

pub State is saved_state.Stored {
  // A key may be revoked while a request that used it is under way.
  fn check_caller(self, user: saved_state.AppUser, _now: Moment) {
    hash = user.key_hash else return
    if @recorders.find(it => it.key_hash, hash) is none { fail error.new(401, code: "key_revoked") }
  }

  // This runs after every change. If a rule is broken, nothing is saved. Those that have a
  // `proved require` are also proved of every route.
  fn rules(before: State, after: State, edit tx: Tx) {
    State { areas, priorities, visits, delays, recorders, statuses, recordings } = after

    is_scientist = tx.role == access.scientist_role
    plan_is_unchanged = areas.all_changes(before.areas, (_, _, _) => false)
      and priorities.all_changes(before.priorities, (_, _, _) => false)
      and visits.all_changes(before.visits, (_, _, _) => false)
      and delays.all_changes(before.delays, (_, _, _) => false)
      and recorders.all_changes(before.recorders, (_, _, _) => false)
    kept_plan =
      tx.keeps_rule("only a scientist changes the plan", is_scientist or plan_is_unchanged)
    proved require kept_plan

    own_id = access.recorder_of(tx.user_id, tx.role)
    is_own = statuses.all_changes(before.statuses, (id, _, _) => own_id is some(own) and own == id)
      and recordings.all_changes(
        before.recordings,
        ((id, _), _, _) => own_id is some(own) and own == id,
      )
    kept_own_rows = tx.keeps_rule("a buoy reports only for its own recorder", is_own)
    proved require kept_own_rows

    reserves_are_kept = statuses.all_changes(before.statuses, (id, _, new) => {
      new is some(status) and after.keeps_reserve(id, status)
    })

    kept_reserves =
      tx.keeps_rule("no new schedule is forecast to use the reserve", reserves_are_kept)
    proved require kept_reserves

    delays_are_listed = visits.all_changes(before.visits, (id, old_visit, new_visit) => {
      is_delayed =
        old_visit is some(was) and new_visit is some(visit) and visit.date.is_after(was.date)
      not is_delayed or delays.count_under(id) > before.delays.count_under(id)
    })

    kept_lists = tx.keeps_rule("a delay comes with a list of its losses", delays_are_listed)
    proved require kept_lists

    lists_match = delays.all_changes(before.delays, ((id, _), old_delay, new_delay) => {
      old_delay is none
        and new_delay is some(delay)
        and before.visits.get(id)?.date == delay.previous_date
        and visits.get(id)?.date == delay.date
    })

    kept_dates = tx.keeps_rule("a list is for its delay's dates, and never changes", lists_match)
    proved require kept_dates

    tx.guard_rule("areas fit", areas.size() <= max_areas, message: "There are too many areas.")

    recorders_fit = recorders.all_by(it => it.key_hash).count() <= max_moored_recorders
    tx.guard_rule("recorders fit", recorders_fit, message: "There are too many recorders.")

    spans_fit = recordings.all_new_values(
      before.recordings,
      row => row.spans.size,
      size => size <= max_spans_per_day,
    )
    tx.guard_rule("recordings fit", spans_fit, message: "A day has too many separate recordings.")

    priorities_fit = priorities.size() <= before.priorities.size()
      or priorities.all_by(it => it.until).after(hours.containing(tx.now)).count()
        <= max_unfinished_priorities
    tx.guard_rule("priorities fit", priorities_fit, message: "There are too many priorities.")
  }
}
