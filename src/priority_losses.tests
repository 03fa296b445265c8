import random
import ./priority { Period }

fn drawn_priority(edit rng: random.Rng) -> Priority {
  var period = Period { from: rng.below(120) - 20, until: 0 }
  period.until = period.from + 1 + rng.below(80)
  for hour in 0..24 { period.daily[hour] = rng.below(4) > 0 }
  Priority { name: "Piling", period, rank: u8(1 + rng.below(3)), keep_whole: rng.below(2) == 0 }
}

// The first hour of the event that this hour is in.
fn event_start(period: Period, hour: Hour) -> Hour {
  if period.includes(hour - 1) { event_start(period, hour - 1) } else { hour }
}

test "the entries agree with going through the lost hours one by one" (seed: u64) {
  var rng = random.new(seed), state = State {}
  priorities = List.filled_by(rng.below(8), _ => drawn_priority(edit rng))
  for i, row in priorities { state.priorities.put(("north", "{i}"), row) }
  state.priorities.put(("south", "0"), drawn_priority(edit rng))
  (start, rarity) = (rng.below(24), 1 + rng.below(30))
  is_lost = List.filled_by(72, _ => rng.below(rarity) == 0)
  lost = List.filled_by(72, i => start + i).filter(hour => is_lost[hour - start])

  var expected = List<PriorityLoss>()
  for rank in 1..=3 {
    for i, row in priorities {
      own = lost.filter(hour => row.period.includes(hour))
      if row.rank != rank or own.is_empty() { continue }
      events = Set.of(own.map(hour => event_start(row.period, hour))).size
      expected.push(PriorityLoss {
        id: "{i}",
        name: row.name,
        rank: row.rank,
        hours: own.size,
        events: if row.keep_whole { events } else { 0 },
      })
    }
  }

  expect in_area(state, "north", start, is_lost) == expected
}
