type Start = Int where 0 <= it <= 10_000_000

fn chosen_hours(needs: [Need], start: Hour, budget: Size) -> List<Int> {
  listens = choose(needs, start, budget)
  List.filled_by(needs.size, i => i).filter(i => listens[i]).map(i => start + i)
}

fn longest_gap(chosen: [Int]) -> Int {
  List.filled_by(chosen.size - 1, i => chosen[i + 1] - chosen[i]).max() else panic("too few")
}

test "the whole budget is used, as far as there's a need" (
  needs: List<Need>,
  start: Start,
  budget: u8,
) {
  needed = needs.count(need => need != covered)
  expect chosen_hours(needs, start, budget).size == min(Int(budget), needed)
}

test "the longest schedule uses its whole budget, and is spread evenly" {
  budget = each(50, 400, 2_000, 9_000)
  chosen = chosen_hours(List.filled(9_624, routine_gap), 501_000, budget)
  expect chosen.size == budget
  expect longest_gap(chosen) <= 3 * 9_624 / budget
}

test "a priority of one hour a day is thinned evenly" {
  budget = each(10, 40, 200)
  needs =
    List.filled_by(9_600, i => if i % 24 == 6 { Need.gap(Grade { rank: 2 }) } else { covered })

  expect longest_gap(chosen_hours(needs, 501_000, budget)) <= 3 * 9_600 / budget
}

test "planning again later keeps the same hours" {
  needs = List.filled(1_000, routine_gap)
  still_to_come = chosen_hours(needs, 0, 100).filter(hour => hour >= 300)
  expect chosen_hours(needs[300..], 300, still_to_come.size) == still_to_come
}

test "events are kept earliest first, ahead of their rank's other hours" {
  (event, other) = (Grade { rank: 2, is_event: true }, Grade { rank: 2 })
  needs = List.filled_by(9_600, i => Need.gap(if i % 24 < 2 { event } else { other }))
  expect chosen_hours(needs, 0, 5) == [0, 1, 24, 25, 48]

  rest = chosen_hours(needs, 0, 1_000).filter(hour => hour % 24 >= 2)
  expect rest.size == 200 and longest_gap(rest) <= 4 * 9_600 / 200
}
