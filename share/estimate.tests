// Each expected figure here was worked out by hand.

fn range(zones: [ZoneTally]) -> (Int?, Int?) {
  estimate = Estimate(zones)
  (estimate.low.people, estimate.high.people)
}

test "uncertain decoys are found for the low figure, and missed for the high one" {
  estimate = Estimate([
    ZoneTally { total: 60, counted: 4, missed: 1, uncertain: 1 },
    ZoneTally { total: 28, counted: 2, missed: 1, uncertain: 1 },
  ])
  expect estimate.low == Case { reported: 88, decoys: 10, found: 8, seen: 80, people: 100 }
  expect estimate.high == Case { reported: 88, decoys: 10, found: 6, seen: 82, people: 137 }
}

test "a case in which no decoy was found has no figure" {
  expect range([ZoneTally { total: 9, missed: 1, uncertain: 1 }]) == (16, none)
  expect range([ZoneTally { total: 9, missed: 2 }]) == (none, none)
  expect range([ZoneTally { total: 9 }]) == (none, none)
  expect range([]) == (none, none)
}

test "if every decoy was found, the estimate is the total without them" {
  expect range([ZoneTally { total: 9, counted: 3 }]) == (6, 6)
  expect range([ZoneTally { total: 3, counted: 3 }]) == (0, 0)
}

test "a total that's too small for its decoys takes nobody from another zone" {
  expect range([ZoneTally { total: 1, counted: 3 }, ZoneTally { total: 10 }]) == (10, 10)
}

test "a figure is rounded to the nearest person, and a half goes up" {
  expect scale(1, 2, 3) == 2 and scale(1, 3, 4) == 1 and scale(2, 3, 4) == 3
}
