// Which of an area's priorities lose hours, as an outlook or a delay shows them.
import json { Json }
import ./hours { Hour, Window }
import ./priority { Rank }
import ./state { Priority, State }

// `hours` is how many of its hours are lost, and `events` how many of its events have one of those.
pub data PriorityLoss is Json { id: Text, name: Text, rank: Rank, hours: Int, events: Int }

// `is_lost` has one item for each hour from `start`.
fn loss_of(id: Str, priority: Priority, start: Hour, is_lost: [Bool]) -> PriorityLoss? {
  claim (result is not none)
    == any i in 0..is_lost.size { is_lost[i] and priority.period.has_hour(start + i) }
  claim if result is some(loss) {
    loss.id == id
      and loss.rank == priority.rank
      and loss.hours == range_list(0, is_lost.size)
        .count(i => is_lost[i] and priority.period.has_hour(start + i))
  }

  period = priority.period
  if period.until <= start { return none }
  is_own_loss = List.filled_by(is_lost.size, i => is_lost[i] and period.includes(start + i))
  hours = is_own_loss.count(on => on)
  if hours == 0 { return none }

  runs = if priority.keep_whole { period.runs(Window { start, size: is_lost.size }) } else { [] }
  events = runs.count(run => is_lost[run.start - start..run.end() - start].has(true))
  PriorityLoss { id, name: priority.name, rank: priority.rank, hours, events }
}

// Highest rank first, and then oldest first, which is the order of the ids.
pub fn in_area(state: State, area: Str, start: Hour, is_lost: [Bool]) -> List<PriorityLoss> {
  if not is_lost.has(true) { return [] }
  rows = state.priorities.all().under(area).to_list()
  rows.filter_map((((_, id), row)) => loss_of(id, row, start, is_lost)).sorted_by(loss => loss.rank)
}
