fn seconds(from: Int, until: Int) -> Span {
  Span { from: from * 1_000_000, until: until * 1_000_000 }
}

test "files that follow one another make a minute that neither has alone" {
  files = [seconds(90, 200), seconds(30, 90)]
  expect merged(files) == [seconds(30, 200)]
  expect whole_minutes(merged(files), 0, 4) == [false, true, true, false]
}

test "a span is cut at each midnight" {
  days = by_day([seconds(86_000, 172_900), seconds(10, 86_400)])
  expect days.keys() == [0, 1, 2]
  expect days.values() == [
    [seconds(86_000, 86_400), seconds(10, 86_400)],
    [seconds(86_400, 172_800)],
    [seconds(172_800, 172_900)],
  ]
}
