import random
import ./priority { Grade }
import ./supply { Levels, Rates, Supply }

const size = 96

// Two to seven recorders on a chain of areas. Only the silent ones have schedules yet.
fn drawn_rota(seed: u64) -> Rota {
  var rng = random.new(seed)
  recorder_count = 2 + rng.below(6)
  area_count = 1 + rng.below(recorder_count)
  var drawn = Rota { start: 501_000, members: [], priorities: Map() }
  for area in 0..area_count {
    from = rng.below(size)
    until = from + rng.below(size)
    drawn.priorities["{area}"] = List.filled_by(size, hour => if from <= hour < until {
      some(Grade { rank: 2 })
    } else {
      none
    })
  }

  for _ in 0..recorder_count {
    area = rng.below(area_count)
    hears_next = area + 1 < area_count and rng.below(3) > 0
    hours = size - 24 * rng.below(2)
    drawn.members.push(Member {
      areas: if hears_next { ["{area}", "{area + 1}"] } else { ["{area}"] },
      supply: Supply {
        levels: Levels { battery_mwh: hours + 100 * rng.below(60), storage_mb: 1_000 },
        rates: Rates { idle_microwatts: 1_000, listening_microwatts: 100_000, kb_per_hour: 1 },
        reserve: Levels { battery_mwh: 0, storage_mb: 0 },
      },
      moored_hours: hours,
      spent_hours: 0,
      listens: List.filled(hours, false),
      is_silent: rng.below(10) == 0,
    })
  }

  for edit member in drawn.members {
    if member.is_silent { member.listens = member.listens.map(_ => rng.below(3) == 0) }
  }

  drawn
}

// The slow, plain way: in every round, plan each member that checks in, and remember each rota.
// Returns those that come back for good, one for each turn, and how many rounds led up to them.
fn plain_cycle(take rota: Rota, returning: Size? = none) -> (List<Rota>, Int) {
  var seen = List<Rota>()
  count = rota.members.size
  loop {
    for start in 0..seen.size by count {
      if seen[start] == rota { return (copy seen[start..], start / count) }
    }

    for index in 0..count {
      seen.push(rota)
      if rota.members[index].is_silent and index != returning { continue }
      rota.members[index] = rota.plan(index)
    }
  }
}

fn expect_plain_answer(drawn: Rota, returning: Size? = none) {
  (cycle, _) = plain_cycle(drawn, returning)
  settled = settle(drawn, returning)
  expect settled.is_final and cycle.has(settled.rota)
  for area in drawn.priorities.keys() {
    coverages = cycle.map(it => it.covered(area, size))
    expect settled.covered(area, size)
      == List.filled_by(size, hour => coverages.all(covered => covered[hour]))
  }
}

test "an hour counts as covered just if no check-in ever uncovers it" (seed: u64) {
  drawn = drawn_rota(seed)
  expect_plain_answer(drawn)
  expect_plain_answer(drawn, returning: drawn.members.find_where(member => member.is_silent))
}

test "a rota that takes many rounds to come to rest is followed to the end" {
  drawn = drawn_rota(each(67, 742, 1292))
  (cycle, rounds) = plain_cycle(drawn)
  expect rounds > 12 and cycle.size == drawn.members.size
  expect_plain_answer(drawn)
}

test "a rota that never comes to rest doesn't count the hours that come and go" {
  drawn = drawn_rota(each(84, 798, 961))
  settled = settle(drawn)
  expect drawn.priorities.any((area, _) => {
    settled.covered(area, size) != settled.rota.covered(area, size)
  })

  expect_plain_answer(drawn)
}

test "a forecast that runs out of work says so, and its schedules are still affordable" {
  settled = settle(drawn_rota(1292), max_work: 1)
  expect not settled.is_final
  expect settled.rota.members.all(member => member.forecast().keeps_reserve)
}
