// Forecasts where a rota ends up if its members keep checking in, in turn. Most rotas stop changing
// after a few rounds. Some take dozens, and a few go round the same schedules for good.
import ./rota { Member, Rota }

pub data Settled {
  rota: Rota,
  // By area, the hours that later check-ins uncover, if only briefly.
  lapses: Map<Text, List<Bool>>,
  is_final: Bool,  // If not, it was still changing when the work ran out.
}

pub spec fn Settled.keeps_covered(self, area: Str, hour: Int) -> Bool {
  @rota.covers(area, hour)
    and not (@lapses.get(area) is some(marks) and 0 <= hour < marks.size and marks[hour])
}

// Says for each hour whether the area is covered, and stays so through every later check-in.
pub fn Settled.covered(self, area: Str, size: Size) -> List<Bool> {
  claim result.size == size
  claim every hour in 0..size { result[hour] == @keeps_covered(area, hour) }

  covered = @rota.covered(area, size)
  lapses = @lapses.get(area) else return covered
  List.filled_by(size, hour => covered[hour] and lapses.get(hour) != true)
}

// A member is due if a neighbor has changed since it was planned. Planning it again would
// otherwise change nothing.
data Rounds { rota: Rota, is_due: List<Bool>, work: Int = 0 }

fn Rounds.run_one(edit self, after_change: fn(Rota, Member)) {
  for index in 0..@rota.members.size {
    if not replace(edit @is_due[index], false) { continue }
    planned = @rota.plan(index)
    @work += planned.areas.size * (planned.listens.size + @rota.members.size)
    if planned == @rota.members[index] { continue }

    for k, other in @rota.members {
      if k != index and planned.shares_area(other) { @is_due[k] = true }
    }

    @rota.members[index] = planned
    after_change(@rota, planned)
  }
}

// Runs until the rota is as it was some rounds before, and returns how many that is. Keeping just
// one earlier rota, for twice as long each time, finds a cycle of any length (Brent's method).
fn Rounds.run_until_repeat(edit self, max_work: Int) -> Int? {
  var length = 1
  loop {
    earlier = copy @rota.members
    for rounds in 1..=length {
      @run_one((_, _) => {})
      if not @is_due.has(true) { return 0 }
      if @rota.members == earlier { return rounds }
      if @work >= max_work { return none }
    }

    length *= 2
  }
}

// This bounds the time of a forecast, by the hours and members that it looks at for each area. It's
// 8 rounds at the quotas, and hundreds for a few dozen recorders.
const usual_max_work = 125_000_000

pub fn settle(take rota: Rota, max_work: Int = usual_max_work) -> Settled {
  // A silent member can't collect a schedule, so it keeps the one that it's running.
  claim result.rota.members.size == (old rota).members.size
  claim every k, member in (old rota).members {
    if member.is_silent { result.rota.members[k] == member }
  }

  size = rota.size()
  var rounds = Rounds { is_due: List.filled(rota.members.size, true), rota }
  cycle = rounds.run_until_repeat(max_work)

  // Go round the cycle once more, to see what it lets lapse. If none was found, the next round is
  // the best guess.
  var lapses = Map<Text, List<Bool>>()
  for _ in 0..(cycle else 1) {
    rounds.run_one(
      (changed, member) => for area in member.areas {
        edit marks = lapses.get_or_insert_by(area, () => List.filled(size, false))
        for hour, is_covered in changed.covered(area, size) {
          if not is_covered { marks[hour] = true }
        }
      }
    )
  }

  Settled { rota: rounds.rota, lapses, is_final: cycle is not none }
}
