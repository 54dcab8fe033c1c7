// Each expected figure here was worked out by hand.

fn range(zones: [ZoneTally]) -> (Int?, Int?) {
  estimate = Estimate(zones)
  (estimate.low.people, estimate.high.people)
}

test "uncertain decoys are found for the low figure, and missed for the high one" {
  estimate = Estimate([
    ZoneTally { total: 60, counted: 4, missed: 1, uncertain: 1 },
    ZoneTally { total: 28, counted: 2, missed: 1, uncertain: 1 },
  ])
  lowest = Likely { allowance: 4, found: 10, people: 80 }
  highest = Likely { allowance: 4, found: 2, people: 410 }
  expect estimate.low
    == Case { reported: 88, decoys: 10, found: 8, seen: 80, people: 100, likely: lowest }
  expect estimate.high
    == Case { reported: 88, decoys: 10, found: 6, seen: 82, people: 137, likely: highest }
}

test "a case in which no decoy was found has no figure" {
  expect range([ZoneTally { total: 9, missed: 1, uncertain: 1 }]) == (16, none)
  expect range([ZoneTally { total: 9, missed: 2 }]) == (none, none)
  expect range([ZoneTally { total: 9 }]) == (none, none)
  expect range([]) == (none, none)
}

test "if every decoy was found, the estimate is the total without them" {
  expect range([ZoneTally { total: 9, counted: 3 }]) == (6, 6)
  expect range([ZoneTally { total: 3, counted: 3 }]) == (0, 0)
}

test "a total that's too small for its decoys takes nobody from another zone" {
  expect range([ZoneTally { total: 1, counted: 3 }, ZoneTally { total: 10 }]) == (10, 10)
}

test "a figure is rounded to the nearest person, and a half goes up" {
  expect scale(1, 2, 3) == 2 and scale(1, 3, 4) == 1 and scale(2, 3, 4) == 3
}

// The allowance, and the four figures from lowest to highest.
fn wider(zones: [ZoneTally]) -> (Int, List<Int?>) {
  Estimate { low, high } = Estimate(zones)
  expect low.likely.allowance == high.likely.allowance
  (low.likely.allowance, [low.likely.people, low.people, high.people, high.likely.people])
}

test "the allowance for chance is the square root of the decoys, rounded up" {
  expect [0, 1, 2, 4, 5, 9, 10, 16, 17, 200].map(allowance_for) == [0, 1, 2, 2, 3, 3, 4, 4, 5, 15]
}

test "allowing for chance changes only the share found" {
  expect wider([ZoneTally { total: 315, counted: 15, uncertain: 2, missed: 8 }])
    == (5, [339, 438, 500, 750])
  expect wider([ZoneTally { total: 132, counted: 12, missed: 8 }]) == (5, [141, 200, 200, 343])
  expect wider([ZoneTally { total: 25, counted: 5, missed: 4 }]) == (3, [23, 36, 36, 90])
  expect wider([ZoneTally { total: 2_400, counted: 140, uncertain: 20, missed: 40 }])
    == (15, [2_560, 2_800, 3_229, 3_616])
}

test "the allowance goes by the whole count's decoys, and not by each zone's" {
  harbor = ZoneTally { total: 60, counted: 5, uncertain: 1, missed: 2 }
  expect wider([harbor, ZoneTally { total: 40, counted: 4, missed: 4 }])
    == (4, [103, 144, 162, 291])
  expect wider([harbor, ZoneTally { total: 40, counted: 4, missed: 5 }])
    == (5, [102, 153, 172, 387])
}

test "lowest likely stops at the people seen, where every decoy has been found" {
  expect wider([ZoneTally { total: 108, counted: 8, missed: 1 }]) == (3, [100, 113, 113, 180])
  expect wider([ZoneTally { total: 109, counted: 9 }]) == (3, [100, 100, 100, 150])
}

test "highest likely has no figure if the allowance leaves no decoy found" {
  expect wider([ZoneTally { total: 14, counted: 4, missed: 5 }]) == (3, [13, 23, 23, 90])
  expect wider([ZoneTally { total: 13, counted: 3, missed: 6 }]) == (3, [15, 30, 30, none])
  expect wider([ZoneTally { total: 12, counted: 2, missed: 7 }]) == (3, [18, 45, 45, none])
}

test "chance gives no figure to a case in which no decoy was found" {
  expect wider([ZoneTally { total: 9, missed: 4 }]) == (2, [none, none, none, none])
  expect wider([ZoneTally { total: 10, uncertain: 1, missed: 3 }]) == (2, [12, 36, none, none])
  expect wider([]) == (0, [none, none, none, none])
}
