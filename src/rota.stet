// Plans one recorder's listening around the schedules that its neighbors are running. Recorders are
// neighbors if they hear the same area, but one that's written off is nobody's neighbor. Hours are
// counted from the rota's start.
import time
import ./hours { Hour }
import ./priority { Grade, Rank }
import ./supply { Forecast, Supply }
import ./thinning { Need }

// How much of a recorder's budget went on priority hours that depend on it. It's `stretched` if
// that was over half, and `short` if it had to leave some uncovered, with their highest rank.
pub type Strain = easy | stretched | short(Rank)

pub data Member {
  areas: List<Text>,
  supply: Supply,
  moored_hours: Size,            // from its last report to the end of its service date
  spent_hours: Size,             // of listening, from its last report to the rota's start
  listens: List<Bool>,           // one for each hour up to the end of its service date
  is_silent: Bool = false,       // It hasn't checked in for a long time.
  is_written_off: Bool = false,  // It's still planned, but nothing counts on it.
  strain: Strain = :easy,
  compare_hour: time.Hour? = none,
}

pub fn Member.forecast(self) -> Forecast {
  @supply.forecast(@moored_hours, @spent_hours + @listens.count(listens => listens))
}

// How many hours it can still afford to listen.
fn Member.budget(self) -> Size {
  max(@supply.affordable_hours(@moored_hours) - @spent_hours, 0)
}

pub fn Member.shares_area(self, other: Member) -> Bool { @areas.any(area => other.areas.has(area)) }

// How safely an hour can be left to a neighbor, from `unheard` up to `assured`. It's one number
// because a forecast compares millions of them.
type Cover = u8 where it <= assured

const unheard: Cover = 0
const doubtful: Cover = 1

// The neighbor would be better spent on this rank elsewhere, which matters less the lower it is.
fn cover_if_short(rank: Rank) -> Cover { doubtful + rank }

const assured: u8 = 2 + priority.lowest_rank

// The rank that `cover_if_short` was given, if the cover is from there.
fn shortfall(cover: Cover) -> Rank? {
  if doubtful < cover < assured { cover - doubtful } else { none }
}

// A silent neighbor may be lost, and one that's forecast to use its reserve is about to be thinned.
// One that's short of priority hours is better spent where `self` can't take its place.
fn Member.cover_from(self, neighbor: Member) -> Cover {
  if neighbor.is_silent or not neighbor.forecast().keeps_reserve { return doubtful }
  reaches_further =
    neighbor.listens.size > @listens.size or neighbor.areas.any(area => not @areas.has(area))
  if neighbor.strain is :short(rank) and reaches_further { cover_if_short(rank) } else { assured }
}

pub data Rota {
  start: Hour,
  members: List<Member>,
  priorities: Map<Text, List<Grade?>>,  // By area, each hour's grade, or none if it's routine.
}

// The hours up to the end of the last service date.
pub fn Rota.size(self) -> Size {
  claim every member in @members { member.listens.size <= result }

  @members.map(member => member.listens.size).max() else 0
}

fn Rota.grades(self, area: Str) -> read List<Grade?> {
  @priorities.get(area) else panic("a rota has every area that's asked about")
}

pub spec fn hears(member: Member, area: Str, hour: Int) -> Bool {
  member.areas.has(area) and 0 <= hour < member.listens.size and member.listens[hour]
}

// Says for each hour whether one of the members that are `counted` listens to the area.
fn Rota.heard(self, area: Str, counted: [Bool], size: Size) -> List<Bool> {
  require counted.size == @members.size
  claim result.size == size
  claim every hour in 0..size {
    result[hour] == any k in 0..@members.size { counted[k] and hears(@members[k], area, hour) }
  }

  var heard = List.filled(size, false)
  for k, member in @members {
    if not (counted[k] and member.areas.has(area)) { continue }
    for hour in 0..min(size, member.listens.size) {
      heard[hour] = heard[hour] or member.listens[hour]
    }
  }

  heard
}

pub spec fn Rota.is_scheduled(self, area: Str, hour: Int) -> Bool {
  any member in @members { hears(member, area, hour) }
}

// Says for each hour whether any member is scheduled for the area, even one that's written off.
pub fn Rota.scheduled(self, area: Str, size: Size) -> List<Bool> {
  claim result.size == size
  claim every hour in 0..size { result[hour] == @is_scheduled(area, hour) }

  @heard(area, List.filled(@members.size, true), size)
}

pub spec fn Rota.covers(self, area: Str, hour: Int) -> Bool {
  any member in @members { not member.is_written_off and hears(member, area, hour) }
}

// Says for each hour whether a member that isn't written off listens to the area.
pub fn Rota.covered(self, area: Str, size: Size) -> List<Bool> {
  claim result.size == size
  claim every hour in 0..size { result[hour] == @covers(area, hour) }

  @heard(area, @members.map(member => not member.is_written_off), size)
}

// Whether the hour is this recorder's turn. It's `pressing` if a neighbor is under strain, since a
// small error in that one's forecast would then cost it priority hours.
type Turn = not_ours | ours | pressing

fn need_for(grade: Grade?, cover: Cover, turn: Turn) -> Need {
  if cover == assured {
    return match turn {
      :not_ours => thinning.covered
      :pressing if grade is not none => thinning.priority_turn
      :pressing | :ours => thinning.relief
    }
  }

  own = grade else return if cover == unheard { thinning.routine_gap } else { thinning.relief }
  if cover == unheard { return Need.gap(own) }

  // Freeing a neighbor is only worth as much as the rank that it would go on to cover.
  if shortfall(cover) is some(rank) and rank > own.rank {
    return Need.handover(Grade { ..own, rank })
  }

  Need.backup(own)
}

// For each hour, the best cover of the members that listen to the area. `covers` has each member's.
fn Rota.best_covers(self, area: Str, covers: [Cover], size: Size) -> List<Cover> {
  require covers.size == @members.size
  claim result.size == size
  claim every hour in 0..size {
    every k in 0..@members.size {
      if hears(@members[k], area, hour) { covers[k] <= result[hour] }
    }
  }

  claim every hour in 0..size {
    result[hour] == unheard
      or any k in 0..@members.size { hears(@members[k], area, hour) and covers[k] == result[hour] }
  }

  var best = List.filled(size, unheard)
  for k, member in @members {
    cover = covers[k]
    if cover == unheard or not member.areas.has(area) { continue }
    for hour in 0..min(size, member.listens.size) {
      best[hour] = max(best[hour], if member.listens[hour] { cover } else { unheard })
    }
  }

  best
}

fn Member.takes_turns_in(self, area: Str) -> Bool {
  @areas.has(area) and not @is_silent and not @is_written_off
}

// An area's recorders take turns by the hour, so that the first to check in doesn't keep all the
// work. Says for each hour whether it's the turn of `index`.
fn Rota.turns(self, area: Str, index: Size, size: Size) -> List<Turn> {
  claim result.size == size

  earlier = @members[..index].count(member => member.takes_turns_in(area))
  later = @members[index + 1..].count(member => member.takes_turns_in(area))
  count = earlier + 1 + later
  own_turn = if @has_strained_neighbor(area, index) { Turn.pressing } else { Turn.ours }
  var turns = List.filled(size, Turn.not_ours)
  for hour in (earlier - @start).floor_mod(count)..size by count { turns[hour] = own_turn }
  turns
}

fn Rota.has_strained_neighbor(self, area: Str, index: Size) -> Bool {
  any k, member in @members {
    k != index
      and member.areas.has(area)
      and not member.is_written_off
      and member.strain is not :easy
  }
}

pub spec fn Rota.is_priority(self, area: Str, hour: Int) -> Bool {
  @priorities.get(area) is some(grades) and 0 <= hour < grades.size and grades[hour] is not none
}

// The hour has at least this grade in the area.
pub spec fn Rota.reaches(self, area: Str, hour: Int, bar: Grade) -> Bool {
  @priorities.get(area) is some(grades)
    and 0 <= hour < grades.size
    and grades[hour] is some(grade)
    and grade.reaches(bar)
}

pub spec fn is_within_means(member: Member) -> Bool {
  listening_hours = member.spent_hours + member.listens.count(listens => listens)
  supply.keeps_reserve(member.supply, member.moored_hours, listening_hours)
}

// Another recorder is scheduled for this area and hour. It's in touch, isn't written off and can
// afford it.
spec fn Rota.is_left_to_neighbor(self, index: Int, area: Str, hour: Int) -> Bool {
  any k in 0..@members.size {
    k != index
      and hears(@members[k], area, hour)
      and not @members[k].is_silent
      and not @members[k].is_written_off
      and is_within_means(@members[k])
  }
}

spec fn can_afford(member: Member, hours: Int) -> Bool {
  supply.keeps_reserve(member.supply, member.moored_hours, member.spent_hours + hours)
}

// The hour is a priority in one of the member's areas.
spec fn Rota.has_priority(self, member: Member, hour: Int) -> Bool {
  any area in member.areas { @is_priority(area, hour) }
}

// The hour has at least this grade in one of the member's areas.
spec fn Rota.has_grade(self, member: Member, hour: Int, bar: Grade) -> Bool {
  any area in member.areas { @reaches(area, hour, bar) }
}

// The hour has a higher rank than this in one of the member's areas.
spec fn Rota.outranks(self, member: Member, hour: Int, rank: Rank) -> Bool {
  rank > 1 and @has_grade(member, hour, Grade { rank: rank - 1 })
}

// A neighbor is scheduled for this area and hour, whether or not it can be depended on.
spec fn Rota.has_neighbor(self, index: Int, area: Str, hour: Int) -> Bool {
  any k in 0..@members.size {
    k != index and not @members[k].is_written_off and hears(@members[k], area, hour)
  }
}

// The hour has at least this grade in one of the member's areas, and no neighbor is scheduled for
// it there.
spec fn Rota.rests_on(self, index: Int, hour: Int, bar: Grade) -> Bool {
  0 <= index < @members.size and any area in @members[index].areas {
    @reaches(area, hour, bar) and not @has_neighbor(index, area, hour)
  }
}

spec fn Rota.is_compare_hour(self, member: Member, hour: Int) -> Bool {
  member.compare_hour is some(daily) and (@start + hour).floor_mod(24) == daily
}

// The hour may be paid for along with the uncovered hours of this rank: it's one of them, has a
// higher rank, or is a compare hour of this rank.
spec fn Rota.competes(self, index: Int, hour: Int, rank: Rank) -> Bool {
  0 <= index < @members.size
    and (@rests_on(index, hour, Grade { rank })
      or @outranks(@members[index], hour, rank)
      or (@is_compare_hour(@members[index], hour)
        and @has_grade(@members[index], hour, Grade { rank })))
}

spec fn Rota.grade_at(self, area: Str, hour: Int) -> Grade? {
  if @priorities.get(area) is some(grades) and 0 <= hour < grades.size {
    grades[hour]
  } else {
    none
  }
}

// The need is no greater than this area could have for the hour.
spec fn Rota.explains(self, index: Int, area: Str, hour: Int, need: Need) -> Bool {
  grade = @grade_at(area, hour) else return need.tier >= thinning.routine_gap.tier
  need.tier
    >= if @has_neighbor(index, area, hour) { Need.backup(grade).tier } else { Need.gap(grade).tier }
}

// The need is as great as this area has for the hour, unless it can be left to a neighbor.
spec fn Rota.is_enough(self, index: Int, area: Str, hour: Int, need: Need) -> Bool {
  if @is_left_to_neighbor(index, area, hour) { return true }
  grade = @grade_at(area, hour) else return need != thinning.covered
  need.tier
    <= if @has_neighbor(index, area, hour) { Need.backup(grade).tier } else { Need.gap(grade).tier }
}

// The need that one of a member's areas has for each of its hours. `covers` has what each member is
// worth to it.
fn Rota.needs_in(self, area: Str, index: Size, covers: [Cover]) -> List<Need> {
  require index < @members.size and covers.size == @members.size
  proved require every k, other in @members {
    if other.areas.has(area) {
      (covers[k] == unheard) == (k == index or other.is_written_off)
        and (covers[k] <= doubtful or (not other.is_silent and is_within_means(other)))
    }
  }

  claim result.size == @members[index].listens.size
  claim every hour, need in result { @explains(index, area, hour, need) }
  claim every hour, need in result { @is_enough(index, area, hour, need) }
  claim every hour, need in result {
    every grade: Grade {
      (need == Need.gap(grade))
        == (@grade_at(area, hour) == grade and not @has_neighbor(index, area, hour))
    }
  }

  size = @members[index].listens.size
  grades = @grades(area)
  best_covers = @best_covers(area, covers, size)
  turns = @turns(area, index, size)
  List.filled_by(size, hour => need_for(grades[hour], best_covers[hour], turns[hour]))
}

// If no neighbor has this priority hour in the area, `gap` is its rank or a higher one.
spec fn Rota.is_gap_noted(self, index: Int, area: Str, hour: Int, gap: Rank?) -> Bool {
  grade = @grade_at(area, hour) else return true
  @has_neighbor(index, area, hour) or (gap is some(rank) and rank <= grade.rank)
}

// Both of these have an item for each of a member's hours.
data Demand {
  needs: List<Need>,  // the greatest that any of its areas has
  gaps: List<Rank?>,  // the highest rank that it has in an area where no neighbor is scheduled
}

fn Rota.demand(self, index: Size) -> Demand {
  require index < @members.size
  claim result.needs.size == @members[index].listens.size and result.gaps.size == result.needs.size
  claim every hour, need in result.needs {
    any area in @members[index].areas { @explains(index, area, hour, need) }
      or need == thinning.covered
  }

  claim every hour, need in result.needs {
    every area in @members[index].areas { @is_enough(index, area, hour, need) }
  }

  claim every hour, gap in result.gaps {
    every rank: Rank {
      (gap is some(highest) and highest <= rank) == @rests_on(index, hour, Grade { rank })
    }
  }

  member = @members[index]
  size = member.listens.size
  covers = List.filled_by(@members.size, k => {
    is_neighbor = k != index and not @members[k].is_written_off and member.shares_area(@members[k])
    if is_neighbor { member.cover_from(@members[k]) } else { unheard }
  })

  var needs = List.filled(size, thinning.covered), gaps = List<Rank?>()
  gaps.grow_to(size, none)
  for done, area in member.areas {
    invariant every hour, gap in gaps {
      every k in 0..done { @is_gap_noted(index, member.areas[k], hour, gap) }
    }

    invariant every hour, gap in gaps {
      if gap is some(rank) { @rests_on(index, hour, Grade { rank }) }
    }

    own_needs = @needs_in(area, index, covers)
    prove every hour, need in own_needs {
      if need.gap_rank() is some(rank) { @rests_on(index, hour, Grade { rank }) }
    }

    for hour, need in own_needs {
      invariant every i, gap in gaps {
        every k in 0..done { @is_gap_noted(index, member.areas[k], i, gap) }
      }

      invariant every i in 0..hour { @is_gap_noted(index, area, i, gaps[i]) }
      invariant every i, gap in gaps {
        if gap is some(rank) { @rests_on(index, i, Grade { rank }) }
      }

      if need.tier < needs[hour].tier { needs[hour] = need }
      if need.gap_rank() is some(rank) { gaps[hour] = min(gaps[hour] else rank, rank) }
    }
  }

  Demand { needs, gaps }
}

fn Demand.strain(self, listens: [Bool], budget: Size) -> Strain {
  require listens.size == @gaps.size
  claim if result is :short(highest) {
    any hour, gap in @gaps { gap == highest and not listens[hour] }
  }

  claim every hour, gap in @gaps {
    if gap is some(rank) and not listens[hour] { result is :short(highest) and highest <= rank }
  }

  var highest: Rank? = none
  for hour, gap in @gaps {
    if gap is some(rank) and not listens[hour] { highest = min(highest else rank, rank) }
  }

  if highest is some(rank) { return :short(rank) }
  depended_on = @needs.count(need => need.is_ranked())
  if depended_on * 2 > budget { :stretched } else { :easy }
}

// The greatest of `need` and what the member's areas make of this hour as a compare hour.
fn Rota.raised(self, member: Member, hour: Size, need: Need) -> Need {
  claim result == need
    or (result.tier < need.tier
      and any area in member.areas { result == Need.comparison(@grade_at(area, hour)) })
  claim every area in member.areas { result.tier <= Need.comparison(@grade_at(area, hour)).tier }

  var greatest = need
  for area in member.areas {
    own = Need.comparison(@grades(area)[hour])
    if own.tier < greatest.tier { greatest = own }
  }

  greatest
}

// Raises the needs of the member's compare hours. Its strain comes from the needs before this,
// since comparing doesn't make an hour depend on it.
fn Rota.with_comparisons(self, member: Member, take needs: List<Need>) -> List<Need> {
  claim result.size == (old needs).size
  claim every hour, need in result {
    need == (old needs)[hour]
      or (need.tier < (old needs)[hour].tier
        and @is_compare_hour(member, hour)
        and any area in member.areas { need == Need.comparison(@grade_at(area, hour)) })
  }

  claim every hour, need in result {
    if @is_compare_hour(member, hour) {
      every area in member.areas { need.tier <= Need.comparison(@grade_at(area, hour)).tier }
    }
  }

  compare_hour = member.compare_hour else return needs
  for hour in 0..needs.size {
    if (@start + hour).floor_mod(24) == compare_hour {
      needs[hour] = @raised(member, hour, needs[hour])
    }
  }

  needs
}

// If the hours with at least the `least` need all pass a test, there are no more of them than pass.
proof fn count_up_to(needs: [Need], least: Need, passes: fn(Int) -> Bool) {
  require every hour, need in needs { need.tier > least.tier or passes(hour) }
  claim needs.count(need => need.tier <= least.tier) <= range_list(0, needs.size).count(passes)
}

// Returns the member with the schedule that it should be given now.
pub fn Rota.plan(self, index: Size) -> Member {
  require index < @members.size

  // Only the schedule changes, and it still runs to the end of the service date.
  claim result == Member { ..@members[index], listens: result.listens, strain: result.strain }
  claim result.listens.size == @members[index].listens.size

  // A schedule that listens at all is forecast to keep the reserve.
  claim if result.listens.has(true) { is_within_means(result) }

  // If it has any routine hour, then every priority hour that it could hear is covered.
  claim every kept in 0..result.listens.size {
    if result.listens[kept] and every area in result.areas { not @is_priority(area, kept) } {
      every hour in 0..result.listens.size {
        every area in result.areas {
          if @is_priority(area, hour) {
            result.listens[hour] or @is_left_to_neighbor(index, area, hour)
          }
        }
      }
    }
  }

  // The same goes for each rank, if it has any hour that's routine or of a lower rank.
  claim every rank: Rank {
    every kept in 0..result.listens.size {
      if result.listens[kept] and not @has_grade(result, kept, Grade { rank }) {
        every hour in 0..result.listens.size {
          every area in result.areas {
            if @reaches(area, hour, Grade { rank }) {
              result.listens[hour] or @is_left_to_neighbor(index, area, hour)
            }
          }
        }
      }
    }
  }

  // An event's uncovered hour is never cut for a later hour of its rank, or for one of its rank
  // that's in no event.
  claim every rank: Rank {
    event = Grade { rank, is_event: true }
    every kept in 0..result.listens.size {
      every hour in 0..result.listens.size {
        if result.listens[kept]
            and not @outranks(result, kept, rank)
            and (hour < kept or not @has_grade(result, kept, event))
            and @rests_on(index, hour, event) {
          result.listens[hour]
        }
      }
    }
  }

  // It's short of a rank, or a higher one, just if it leaves such an hour uncovered.
  claim every rank: Rank {
    (result.strain is :short(highest) and highest <= rank) == any hour in 0..result.listens.size {
      @rests_on(index, hour, Grade { rank }) and not result.listens[hour]
    }
  }

  // If it can afford a rank's hours that no neighbor is scheduled for, along with the hours of
  // higher ranks and its compare hours of that rank, it gets them all.
  spec hours = range_list(0, @members[index].listens.size)
  claim every rank: Rank {
    if can_afford(@members[index], hours.count(hour => @competes(index, hour, rank))) {
      every hour in 0..result.listens.size {
        if @rests_on(index, hour, Grade { rank }) { result.listens[hour] }
      }
    }
  }

  // If it can afford all of its areas' priority hours, none is left to a doubtful neighbor either.
  claim if can_afford(@members[index], hours.count(hour => @has_priority(@members[index], hour))) {
    every hour in 0..result.listens.size {
      every area in result.areas {
        if @is_priority(area, hour) {
          result.listens[hour] or @is_left_to_neighbor(index, area, hour)
        }
      }
    }
  }

  // Whatever its neighbors have, a compare hour is only cut for another, or for a priority hour.
  claim every cut in 0..result.listens.size {
    every kept in 0..result.listens.size {
      if @is_compare_hour(result, cut) and not result.listens[cut] and result.listens[kept] {
        @is_compare_hour(result, kept) or @has_priority(result, kept)
      }
    }
  }

  // If it's in a priority, that has to have a higher rank, or be an event's hour or a compare hour
  // of the same rank.
  claim every rank: Rank {
    every cut in 0..result.listens.size {
      every kept in 0..result.listens.size {
        if @is_compare_hour(result, cut)
            and @has_grade(result, cut, Grade { rank })
            and not result.listens[cut]
            and result.listens[kept] {
          @has_grade(result, kept, Grade { rank, is_event: not @is_compare_hour(result, kept) })
        }
      }
    }
  }

  // Nor is one cut while it could afford one more hour.
  claim if hours.size <= thinning.max_hours
      and result.areas.size > 0
      and can_afford(result, result.listens.count(on => on) + 1) {
    every hour in 0..result.listens.size {
      if @is_compare_hour(result, hour) { result.listens[hour] }
    }
  }

  // No hour of any kind is given up while it could afford one more.
  claim if hours.size <= thinning.max_hours
      and can_afford(result, result.listens.count(on => on) + 1) {
    every hour in 0..result.listens.size {
      every area in result.areas {
        result.listens[hour] or @is_left_to_neighbor(index, area, hour)
      }
    }
  }

  member = @members[index]
  demand = @demand(index)
  budget = member.budget()
  needs = @with_comparisons(member, demand.needs)
  listens = thinning.choose(needs, @start, budget)

  prove every rank: Rank {
    needs.count(need => need.tier <= Need.gap(Grade { rank }).tier)
      <= hours.count(hour => @competes(index, hour, rank))
  } by {
    count_up_to(needs, Need.gap(Grade { rank }), hour => @competes(index, hour, rank))
  }

  spec last_ranked = Need.handover(Grade { rank: priority.lowest_rank })
  prove needs.count(need => need.tier <= last_ranked.tier)
      <= hours.count(hour => @has_priority(member, hour)) by {
    count_up_to(needs, last_ranked, hour => @has_priority(member, hour))
  }

  prove every hour, need in needs {
    if @is_compare_hour(member, hour) and member.areas.size > 0 { need != thinning.covered }
  } by {
    prove need.tier <= Need.comparison(@grade_at(member.areas[0], hour)).tier
  }

  strain = demand.strain(listens, budget)
  Member { ..member, listens, strain }
}
