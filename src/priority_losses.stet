// Which of an area's priorities lose hours, as an outlook or a delay shows them.
import json { Json }
import ./hours { Hour, Window }
import ./priority { Rank }
import ./state { Priority, State }

// `hours` is how many of its hours are lost, and `events` how many of its events have one of those.
pub data PriorityLoss is Json { id: Text, name: Text, rank: Rank, hours: Int, events: Int }

// `is_lost` has one item for each hour from `start`.
fn loss_of(id: Str, priority: Priority, start: Hour, is_lost: [Bool]) -> PriorityLoss? {
  claim (result is not none)
    == any i in 0..is_lost.size { is_lost[i] and priority.period.includes(start + i) }
  claim if result is some(loss) { loss.id == id and loss.rank == priority.rank }

  var hours = 0, runs = 0
  for run in priority.period.runs(Window { start, size: is_lost.size }) {
    lost = is_lost[run.start - start..run.end() - start].count(on => on)
    hours += lost
    if lost > 0 { runs += 1 }
  }

  if hours == 0 { return none }
  events = if priority.keep_whole { runs } else { 0 }
  PriorityLoss { id, name: priority.name, rank: priority.rank, hours, events }
}

// Highest rank first, and then oldest first, which is the order of the ids.
pub fn in_area(state: State, area: Str, start: Hour, is_lost: [Bool]) -> List<PriorityLoss> {
  if not is_lost.has(true) { return [] }
  rows = state.priorities.all().under(area).to_list()
  rows.filter_map((((_, id), row)) => loss_of(id, row, start, is_lost)).sorted_by(loss => loss.rank)
}
