import random
import ./hours { Window }
import ./priority { Period }
import ./settling
import ./state { Priority }
import ./supply { Levels, Rates }

// A recorder with no schedule yet, which can afford to listen for `budget` of its `size` hours.
fn recorder(areas: [Text], budget: Int, size: Size = 48) -> Member {
  Member {
    areas,
    supply: Supply {
      levels: Levels { battery_mwh: 1_000 + size + 100 * budget, storage_mb: 1_000_000 },
      rates: Rates { idle_microwatts: 1_000, listening_microwatts: 100_000, kb_per_hour: 1_000 },
      reserve: Levels { battery_mwh: 1_000, storage_mb: 0 },
    },
    moored_hours: size,
    spent_hours: 0,
    listens: List.filled(size, false),
  }
}

// Two days, in which the hours from `from` up to `until` have this grade.
fn graded(from: Int, until: Int, grade: Grade = Grade { rank: 2 }) -> List<Grade?> {
  List.filled_by(48, hour => if from <= hour < until { some(grade) } else { none })
}

// Two days, in which the first `north` and `south` hours are priorities in those areas.
fn rota_of(members: [Member], north: Int = 0, south: Int = 0) -> Rota {
  priorities: Map<Text, List<Grade?>> =
    Map.of_pairs([("north", graded(0, north)), ("south", graded(0, south))])
  Rota { start: 501_000, members, priorities }
}

fn Rota.check_in(edit self, order: [Size]) {
  for index in order { @members[index] = @plan(index) }
}

fn Rota.listening(self) -> List<Int> { @members.map(member => member.listens.count(on => on)) }

// How many of the area's first `size` hours are heard.
fn Rota.covered_hours(self, area: Str, size: Size = 48) -> Int {
  @covered(area, size).count(on => on)
}

test "priority hours come first, and routine ones get the rest" {
  budget = each(0, 5, 12, 20, 48)
  var rota = rota_of([recorder(["north"], budget)], north: 12)
  rota.check_in([0])
  expect rota.listening() == [budget]
  expect rota.covered_hours("north", 12) == min(budget, 12)
  expect (rota.members[0].strain is :short(..)) == (budget < 12)
}

test "neighbors with little to spare don't overlap" {
  var rota = rota_of(List.filled(3, recorder(["north"], 10)), north: 4)
  rota.check_in([0, 1, 2])
  expect rota.covered_hours("north", 4) == 4 and rota.covered_hours("north") == 30
}

test "neighbors under strain come to share the priority hours, and each has routine ones to cut" {
  var rota = rota_of(List.filled(3, recorder(["north"], 10)), north: 24)
  rota.check_in([0, 1, 2])
  expect rota.covered_hours("north", 24) == 24

  rota = settling.settle(rota).rota
  expect rota.members.all(member => member.listens[..24].count(on => on) == 8)
  expect rota.covered_hours("north", 24) == 24 and rota.covered_hours("north") == 30
}

test "neighbors with plenty come to share the hours equally" {
  var rota = rota_of(List.filled(3, recorder(["north"], 48)), north: 12)
  for index in [0, 1, 2, 0, 1, 2] {
    rota.check_in([index])
    expect rota.covered_hours("north") == 48
  }

  expect rota.listening() == [16, 16, 16]
}

test "a neighbor that's silent, or can't afford its schedule, is backed up in priority hours" {
  var rota = rota_of(List.filled(2, recorder(["north"], 24)), north: 12)
  rota.check_in([0, 1])
  expect rota.members[1].listens[..12].all(on => not on)

  if each(true, false) {
    rota.members[0].is_silent = true
  } else {
    rota.members[0].moored_hours += 1
  }

  expect rota.plan(1).listens[..12].all(on => on)
}

test "routine listening is given up to free a neighbor for priority hours elsewhere" {
  var rota = rota_of([recorder(["north", "south"], 12), recorder(["north"], 12)], north: 12)
  rota.priorities["south"] = graded(36, 48)
  rota.check_in([0, 1, 0])
  expect rota.covered_hours("north", 12) == 12
  expect rota.members[0].listens[36..].all(on => on)
}

test "a neighbor that stays out longer is saved for the later priority hours" {
  var rota = rota_of([recorder(["north"], 24), recorder(["north"], 24, size: 24)], north: 48)
  rota.check_in([0, 1, 0])
  expect rota.covered_hours("north") == 48
}

test "a recorder that doubles up on a higher rank may be short of a lower one that it could afford" {
  var rota = rota_of([recorder(["north"], 12), recorder(["north", "south"], 16)])
  rota.priorities["north"] = graded(0, 12, Grade { rank: 1 })
  rota.priorities["south"] = graded(36, 48, Grade { rank: 3 })
  rota.check_in([0])
  rota.members[0].is_silent = true

  planned = rota.plan(1)
  expect planned.listens[..12].all(on => on) and planned.listens[36..].count(on => on) == 4
  expect planned.strain == :short(3)
}

// Our recorder hears north, where hours 0 to 3 are rank 1, 10 to 13 rank 2 and 20 to 23 rank 3. Its
// neighbor has the rank 1 hours, and also hears south, where it's short of `short_of`.
fn beside_short_neighbor(short_of: Rank, budget: Int) -> Rota {
  var rota = rota_of([recorder(["north", "south"], 4), recorder(["north"], budget)])
  rota.priorities["north"] = List.filled_by(48, hour => {
    if hour < 30 and hour % 10 < 4 { some(Grade { rank: u8(hour / 10 + 1) }) } else { none }
  })

  rota.members[0].listens = List.filled_by(48, hour => hour < 4)
  rota.members[0].strain = :short(short_of)
  rota
}

// How many hours of each rank our recorder gets there.
fn Rota.hours_by_rank(self) -> List<Int> {
  listens = @plan(1).listens
  List.filled_by(3, i => listens[10 * i..][..4].count(on => on))
}

test "a short neighbor's hours come after the uncovered ones of the rank that it's short of" {
  expect beside_short_neighbor(1, budget: 6).hours_by_rank() == [4, 2, 0]
  expect beside_short_neighbor(2, budget: 6).hours_by_rank() == [2, 4, 0]
  expect beside_short_neighbor(3, budget: 6).hours_by_rank() == [0, 4, 2]
  expect beside_short_neighbor(3, budget: 12).hours_by_rank() == [4, 4, 4]
}

test "a short neighbor's hours keep their own rank if it's also silent or can't afford them" {
  var rota = beside_short_neighbor(3, budget: 6)
  if each(true, false) {
    rota.members[0].is_silent = true
  } else {
    rota.members[0].moored_hours += 1
  }

  expect rota.hours_by_rank() == [4, 2, 0]
}

test "an hour that two neighbors have is as safe as the safer one makes it" {
  var rota = beside_short_neighbor(3, budget: 6)
  rota.members.push(Member { ..rota.members[0], is_silent: true })
  expect rota.hours_by_rank() == [0, 4, 2]
}

type Reach = north | south | both
type Hours = Int where 0 <= it <= 48
data Drawn { reach: Reach, budget: Hours, size: Hours, running: Hours }

fn Drawn.member(self) -> Member {
  areas: List<Text> = if @reach is :both { ["north", "south"] } else { [@reach.name] }
  Member {
    ..recorder(areas, @budget, @size),
    listens: List.filled_by(@size, hour => hour < @running),
  }
}

test "in a settled rota, nobody has routine hours while a priority hour in reach is uncovered" (
  drawn: List<Drawn>,
  north: Hours,
  south: Hours,
) {
  members = drawn.first_items(6)
  rota = settling.settle(rota_of(members.map(it => it.member()), north, south)).rota
  for index, member in rota.members {
    expect rota.listening()[index] <= members[index].budget

    ends = member.areas.map(
      area => min(if area == "north" { north } else { south }, member.listens.size)
    )
    if not member.listens[(ends.max() else 0)..].has(true) { continue }
    for i, area in member.areas { expect rota.covered_hours(area, ends[i]) == ends[i] }
  }
}

test "a compare hour comes after doubling up, and ahead of taking turns" {
  var rota = rota_of([recorder(["north"], 12), recorder(["north"], 2)], north: 12)
  rota.members[1].compare_hour = 20
  rota.check_in([0])
  expect rota.members[0].strain is :stretched
  planned = rota.plan(1)
  expect planned.listens[20] and planned.listens[44] and planned.strain is :easy

  rota.members[0].is_silent = true
  expect rota.plan(1).listens[..12].count(on => on) == 2
}

// A plain model of the rules for ranks, events and compare hours. It works from the priorities, an
// hour at a time.
data Model { members: List<Member>, priorities: List<(Text, Priority)> }

fn drawn_model(edit rng: random.Rng) -> Model {
  priorities = List.filled_by(1 + rng.below(7), _ => {
    from = rng.below(48)
    period = Period { from, until: from + 1 + rng.below(20) }
    (rank, keep_whole) = (u8(1 + rng.below(3)), rng.below(2) == 0)
    area: Text = Reach.all[rng.below(2)].name
    (area, Priority { name: "Piling", period, rank, keep_whole })
  })

  members = List.filled_by(1 + rng.below(4), _ => {
    (budget, size) = (rng.below(40), 48 - 12 * rng.below(2))
    Member {
      ..(Drawn { reach: Reach.all[rng.below(3)], budget, size, running: 0 }).member(),
      listens: List.filled_by(size, _ => rng.below(3) == 0),
      is_silent: rng.below(6) == 0,
      is_written_off: rng.below(10) == 0,
      strain: if rng.below(4) == 0 { :easy } else { :short(u8(1 + rng.below(3))) },
    }
  })

  Model { members, priorities }
}

fn Model.draw_compare_hours(edit self, edit rng: random.Rng) {
  shared = rng.below(24)
  for edit member in @members {
    if rng.below(4) == 0 { continue }
    member.compare_hour = if rng.below(2) == 0 { shared } else { rng.below(24) }
  }
}

fn Model.rota(self) -> Rota {
  var rota = Rota { start: 0, members: @members, priorities: Map() }
  for area in ["north", "south"] {
    own = @priorities.filter(it => it.0 == area).map(it => it.1)
    rota.priorities[area] = priority.grade(own, Window { start: 0, size: 48 })
  }

  rota
}

// What an hour is listened for. These sort in the order that hours are kept: by the rank that they
// come with, then uncovered, doubled up or moved down, and then by the hour if it's an event's,
// with compare hours next.
type Claim = (Int, Int, Int)

const compared = 48
const evenly = 49
const after_all_ranks: Claim = (4, 0, evenly)

fn Model.claim_in(self, index: Size, area: Str, hour: Hour) -> Claim {
  including = @priorities.filter(it => it.0 == area and it.1.period.includes(hour)).map(it => it.1)
  rank = including.map(it => Int(it.rank)).min() else return after_all_ranks
  place = if including.any(it => it.rank == rank and it.keep_whole) { hour } else { evenly }

  own = @members[index]
  var reasons: List<Claim> = [(rank, 0, place)]
  for k, other in @members {
    if k == index or other.is_written_off or not other.areas.has(area) { continue }
    if other.listens.get(hour) != true { continue }
    reaches_further =
      other.listens.size > own.listens.size or not Set.of(own.areas).has_all(Set.of(other.areas))
    reasons.push(
      if other.is_silent or not other.forecast().keeps_reserve {
        (rank, 1, place)
      } else if reaches_further and other.strain is :short(short_of) {
        if short_of > rank { (Int(short_of), 2, place) } else { (rank, 1, place) }
      } else {
        after_all_ranks
      }
    )
  }

  reasons.max() else panic("it's never empty")
}

// What the hour would be listened for if the recorder were alone, and put first among its like.
fn Model.comparison_in(self, index: Size, area: Str, hour: Hour) -> Claim {
  alone = Model { ..self, members: [@members[index]] }
  (rank, reason, place) = alone.claim_in(0, area, hour)
  (rank, reason, min(place, compared))
}

fn expect_model_order(seed: u64, has_compare_hours: Bool) {
  var rng = random.new(seed)
  var model = drawn_model(edit rng)
  if has_compare_hours { model.draw_compare_hours(edit rng) }
  for _ in 0..12 {
    index = rng.below(model.members.size)
    planned = model.rota().plan(index)
    var kept = List<Claim>(), cut = List<Claim>(), uncovered_ranks = List<Int>()
    for hour, listens in planned.listens {
      claims = planned.areas.map(area => model.claim_in(index, area, hour))
      comparisons = planned.areas
        .filter(_ => planned.compare_hour == hour % 24)
        .map(area => model.comparison_in(index, area, hour))
      first = (claims + comparisons).min() else panic("it has an area")
      if listens { kept.push(first) } else { cut.push(first) }
      for (rank, reason, _) in claims {
        if rank <= 3 and reason == 0 and not listens { uncovered_ranks.push(rank) }
      }
    }

    expect kept.size <= planned.budget()
    if cut.min() is some(first_cut) and first_cut < after_all_ranks {
      expect kept.size == planned.budget() and kept.all(it => it <= first_cut)
    }

    short_of: Int? = if planned.strain is :short(rank) { Int(rank) } else { none }
    expect short_of == uncovered_ranks.min()
    model.members[index] = planned
  }
}

test "a plan keeps and cuts the hours in the order that the plain model gives" (seed: u64) {
  expect_model_order(seed, has_compare_hours: false)
  expect_model_order(seed, has_compare_hours: true)
}

test "a compare hour that a recorder would get alone, it gets beside any neighbors" (seed: u64) {
  var rng = random.new(seed)
  var model = drawn_model(edit rng)
  model.draw_compare_hours(edit rng)
  for _ in 0..12 {
    index = rng.below(model.members.size)
    alone = Model { ..model, members: [model.members[index]] }.rota().plan(0)
    planned = model.rota().plan(index)
    for hour, listens in alone.listens {
      if listens and planned.compare_hour == hour % 24 { expect planned.listens[hour] }
    }

    model.members[index] = planned
  }
}
