// Which hours to listen in, when a recorder can't afford all of those that it's needed for.
import ./hours { Hour }
import ./priority { Grade, Rank }

// Each rank has its own tiers, highest rank first, and the unranked ones come after them all.
type Tier = u8 where it < ranked_tiers + unranked_tiers

// Why a recorder would listen in some hour. A lower tier is cut later. It's one number because a
// forecast compares millions of them.
pub data Need { tier: Tier }

// These are a rank's tiers, in order.
const event_gap: Tier = 0
const other_comparison: Tier = 1
const other_gap: Tier = 2
const event_backup: Tier = 3
const other_backup: Tier = 4
const event_handover: Tier = 5
const other_handover: Tier = 6
const tiers_per_rank: u8 = 7
const ranked_tiers: u8 = tiers_per_rank * priority.lowest_rank

fn Need.graded(grade: Grade, in_event: Tier, otherwise: Tier) -> Need {
  Need {
    tier: tiers_per_rank * (grade.rank - 1) + if grade.is_event { in_event } else { otherwise },
  }
}

// No neighbor is scheduled for this priority hour.
pub fn Need.gap(grade: Grade) -> Need { Need.graded(grade, event_gap, other_gap) }

// One is, but can't be depended on.
pub fn Need.backup(grade: Grade) -> Need { Need.graded(grade, event_backup, other_backup) }

// One is, but is short of a lower rank, which is the one given here.
pub fn Need.handover(grade: Grade) -> Need { Need.graded(grade, event_handover, other_handover) }

// It's the recorder's compare hour, so its neighbors make no difference. It comes first among the
// hours of its grade, except in an event, where it keeps its place.
pub fn Need.comparison(grade: Grade?) -> Need {
  Need.graded(grade else return routine_comparison, event_gap, other_comparison)
}

// These are the unranked tiers, in order. The first is for a compare hour that's routine.
pub const routine_comparison = Need { tier: ranked_tiers }

// A neighbor has this priority hour, but has little to spare, and it's this recorder's turn.
pub const priority_turn = Need { tier: routine_comparison.tier + 1 }

// No neighbor is scheduled for this routine hour.
pub const routine_gap = Need { tier: priority_turn.tier + 1 }

// One is, but can't be depended on, or else it's this recorder's turn.
pub const relief = Need { tier: routine_gap.tier + 1 }

// There's no reason to listen.
pub const covered = Need { tier: relief.tier + 1 }

const unranked_tiers: u8 = 5

// Whether it's one of a rank's tiers.
pub fn Need.is_ranked(self) -> Bool { @tier < ranked_tiers }

// The hour's rank, if it has the need of a priority hour that no neighbor is scheduled for.
pub fn Need.gap_rank(self) -> Rank? {
  step = @tier % tiers_per_rank
  is_gap = @is_ranked() and (step == event_gap or step == other_gap)
  if is_gap { @tier / tiers_per_rank + 1 } else { none }
}

pub fn Need.is_event(self) -> Bool {
  step = @tier % tiers_per_rank
  @is_ranked() and (step == event_gap or step == event_backup or step == event_handover)
}

// Among hours of equal need that aren't in events, those with the lowest tickets are kept. Tickets
// step around a prime cycle that's longer than any schedule, so any range of them is spread evenly
// over time. The stride was chosen so that this also holds of a single hour of the day.
//
// A ticket depends only on the hour. So replanning doesn't shuffle a schedule or keep putting off
// its next hour, and a smaller budget keeps a subset of the same hours.
const ticket_count = 16_381
const ticket_stride = 6_683

// No two hours of a schedule this long have the same ticket. It's over 680 days.
pub const max_hours = ticket_count

fn ticket(hour: Hour) -> Int { hour.floor_mod(ticket_count) * ticket_stride % ticket_count }

proof fn tickets_differ(first: Hour, second: Hour) {
  require first < second < first + max_hours
  claim ticket(first) != ticket(second)
}

// Raising the cutoff by one lets in at most one more place.
proof fn one_more_at_most(places: [Int], cutoff: Int) {
  require every j in 0..places.size {
    every i in 0..j { places[i] != places[j] }
  }

  claim places.count(place => place < cutoff + 1) <= places.count(place => place < cutoff) + 1
}

// `needs` has one item for each hour from `start`. Returns whether to listen in each.
pub fn choose(needs: [Need], start: Hour, budget: Size) -> List<Bool> {
  claim result.size == needs.size
  claim result.count(listens => listens) <= budget
  claim every i in 0..needs.size {
    if result[i] { needs[i] != covered }
  }

  // An hour is never kept while one of greater need is cut.
  claim every kept in 0..needs.size {
    every other in 0..needs.size {
      if result[kept] and needs[other].tier < needs[kept].tier { result[other] }
    }
  }

  // Among events of equal need, an hour is never kept while an earlier one is cut.
  claim every kept in 0..needs.size {
    every earlier in 0..kept {
      if result[kept] and needs[kept].is_event() and needs[earlier] == needs[kept] {
        result[earlier]
      }
    }
  }

  // If the budget is enough for a need and all the greater ones, none of those hours is cut.
  claim every least: Need {
    if least != covered and needs.count(need => need.tier <= least.tier) <= budget {
      every i in 0..needs.size { result[i] or needs[i].tier > least.tier }
    }
  }

  // An hour that's needed is only cut once the whole budget is used.
  claim if needs.size <= max_hours and result.count(listens => listens) < budget {
    every i in 0..needs.size { result[i] or needs[i] == covered }
  }

  tier_size = max(ticket_count, needs.size)
  places = List.filled_by(needs.size, i => {
    needs[i].tier * tier_size + if needs[i].is_event() { i } else { ticket(start + i) }
  })

  // Find the highest cutoff that the budget allows.
  var cutoff = 0, too_high = covered.tier * tier_size + 1
  while cutoff + 1 < too_high {
    invariant 0 <= cutoff < too_high <= covered.tier * tier_size + 1
    invariant too_high > covered.tier * tier_size
      or places.count(place => place < too_high) > budget

    middle = (cutoff + too_high) / 2
    if places.count(place => place < middle) <= budget {
      cutoff = middle
    } else {
      too_high = middle
    }
  }

  prove if needs.size <= max_hours {
    places.count(place => place < cutoff + 1) <= places.count(place => place < cutoff) + 1
  } by {
    prove every j in 0..places.size {
      every i in 0..j { places[i] != places[j] }
    } by {
      tickets_differ(start + i, start + j)
    }

    one_more_at_most(places, cutoff)
  }

  places.map(place => place < cutoff)
}
