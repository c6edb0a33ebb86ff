fn span(first: Lsn, last: Lsn) -> Span { Span { first, last } }

test "gaps are found among unsorted and overlapping spans" {
  expect gaps([], 4, 4) == []
  expect gaps([], 0, 3) == [span(1, 3)]
  expect gaps([span(8, 9), span(2, 5), span(3, 4), span(20, 30)], 0, 12)
    == [span(1, 1), span(6, 7), span(10, 12)]
}

test "a chain prefers a merged run to its parts, unless that goes too far" {
  runs = [span(1, 4), span(5, 9), span(1, 9), span(10, 12)]
  expect chain(runs, 0, 12) == [span(1, 9), span(10, 12)]
  expect chain(runs, 0, 4) == [span(1, 4)]
  expect chain(runs, 0, 7) is none
}

test "a route ends before the first gap after its backup" {
  held = Holdings { backups: [2, 5], log: [span(6, 8), span(12, 14)], runs: [span(9, 9)] }
  expect held.route_to(14) == Route { backup: 5, target: 9, gap: span(10, 11) }
  expect held.route_to(7) == Route { backup: 5, target: 7, gap: none }
  expect held.route_to(4) == Route { backup: 2, target: 2, gap: span(3, 4) }
}

type Early = Int where 1 <= it <= 12

test "there's a chain exactly when whole runs hold every moment" (
  ends: List<(Early, Early)>,
  a: Early,
  b: Early,
) {
  runs = ends.map(((x, y)) => span(min(x, y), max(x, y)))
  (after, through) = (min(a, b) - 1, max(a, b))
  var is_whole = true
  for moment in after + 1..=through {
    if not runs.any(run => run.first <= moment <= run.last <= through) { is_whole = false }
  }

  expect (chain(runs, after, through) is not none) == is_whole
}
