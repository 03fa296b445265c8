// Forecasts where a rota ends up if the members that aren't silent keep checking in, in turn. Most
// rotas stop changing after a few rounds. Some take dozens, and a few go round the same schedules
// for good.
import ./rota { Member, Rota, hears }

pub data Settled {
  rota: Rota,
  // By area, the hours that later check-ins uncover, if only briefly.
  lapses: Map<Text, List<Bool>>,
  is_final: Bool,  // If not, it was still changing when the work ran out.
}

pub spec fn Settled.keeps_covered(self, area: Str, hour: Int) -> Bool {
  @rota.covers(area, hour)
    and not (@lapses.get(area) is some(marks) and 0 <= hour < marks.size and marks[hour])
}

// Says for each hour whether the area is covered, and stays so through every later check-in.
pub fn Settled.covered(self, area: Str, size: Size) -> List<Bool> {
  claim result.size == size
  claim every hour in 0..size { result[hour] == @keeps_covered(area, hour) }

  covered = @rota.covered(area, size)
  lapses = @lapses.get(area) else return covered
  List.filled_by(size, hour => covered[hour] and lapses.get(hour) != true)
}

// A member that checks in is due if a neighbor has changed since it was planned. Planning it again
// would otherwise change nothing.
type Rounds { rota: Rota, checks_in: List<Bool>, is_due: List<Bool>, work: Int = 0 }
  claim every k, is_due in @is_due { not is_due or @checks_in.get(k) == true }

// Only schedules have changed since `earlier`, and only those of the members that check in.
spec fn Rounds.follows(self, earlier: Rounds) -> Bool {
  @checks_in == earlier.checks_in
    and @rota.members.size == earlier.rota.members.size
    and every k, was in earlier.rota.members {
      member = @rota.members[k]
      member == Member { ..was, listens: member.listens, strain: member.strain }
        and (@checks_in.get(k) == true or member == was)
    }
}

fn Rounds.run_one(edit self, after_change: fn(Rota, Member)) {
  claim @follows(old self)

  for index in 0..@rota.members.size {
    if not replace(edit @is_due[index], false) { continue }
    planned = @rota.plan(index)
    @work += planned.areas.size * (planned.listens.size + @rota.members.size)
    if planned == @rota.members[index] { continue }

    for k, other in @rota.members {
      if k != index and @checks_in[k] and planned.shares_area(other) { @is_due[k] = true }
    }

    @rota.members[index] = planned
    after_change(@rota, planned)
  }
}

// Runs until the rota is as it was some rounds before, and returns how many that is. Keeping just
// one earlier rota, for twice as long each time, finds a cycle of any length (Brent's method).
fn Rounds.run_until_repeat(edit self, max_work: Int) -> Int? {
  claim @follows(old self)

  var length = 1
  loop {
    earlier = copy @rota.members
    for rounds in 1..=length {
      @run_one((_, _) => {})
      if not @is_due.has(true) { return 0 }
      if @rota.members == earlier { return rounds }
      if @work >= max_work { return none }
    }

    length *= 2
  }
}

// This bounds the time of a forecast, by the hours and members that it looks at for each area. It's
// 8 rounds at the quotas, and hundreds for a few dozen recorders.
const usual_max_work = 125_000_000

// The member at `returning` checks in too, even if it's silent.
pub fn settle(take rota: Rota, returning: Size? = none, max_work: Int = usual_max_work) -> Settled {
  // A silent member can't collect a schedule, so it keeps the one that it's running.
  claim result.rota.members.size == (old rota).members.size
  claim every k, member in (old rota).members {
    if member.is_silent and k != returning { result.rota.members[k] == member }
  }

  // An hour never counts as covered because of a member that's written off.
  claim every area: Text {
    every hour: Int {
      if result.keeps_covered(area, hour) {
        any k, member in (old rota).members {
          not member.is_written_off and hears(result.rota.members[k], area, hour)
        }
      }
    }
  }

  size = rota.size()
  checks_in =
    List.filled_by(rota.members.size, k => not rota.members[k].is_silent or k == returning)
  var rounds = Rounds { rota, checks_in, is_due: checks_in }
  spec first = rounds
  cycle = rounds.run_until_repeat(max_work)

  // Go round the cycle once more, to see what it lets lapse. If none was found, the next round is
  // the best guess.
  var lapses = Map<Text, List<Bool>>()
  for _ in 0..(cycle else 1) {
    invariant rounds.follows(first)

    rounds.run_one(
      (changed, member) => for area in member.areas {
        edit marks = lapses.get_or_insert_by(area, () => List.filled(size, false))
        for hour, is_covered in changed.covered(area, size) {
          if not is_covered { marks[hour] = true }
        }
      }
    )
  }

  Settled { rota: rounds.rota, lapses, is_final: cycle is not none }
}
