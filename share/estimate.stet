// Estimating how many people were on the streets. If the teams found four decoys in five, we take
// it that they found four people in five too.

// One zone's total, and what became of the decoys who were in it.
pub data ZoneTally { total: Size, counted: Size = 0, missed: Size = 0, uncertain: Size = 0 }

// What to make of the uncertain decoys.
pub type Assumption = all_found | all_missed

pub fn ZoneTally.decoys(self) -> Int { @counted + @missed + @uncertain }

pub fn ZoneTally.found(self, assumption: Assumption) -> Int {
  if assumption is :all_found { @counted + @uncertain } else { @counted }
}

// The people in the total who weren't decoys. If more decoys were found than the total has room
// for, this stops at 0, so that it can't cancel people who were seen in another zone.
pub fn ZoneTally.seen(self, assumption: Assumption) -> Int { max(0, @total - @found(assumption)) }

// The working under one assumption. `people` is the scaled figure, if there is one.
pub data Case { reported: Int, decoys: Int, found: Int, seen: Int, people: Int?, likely: Likely }

// A case worked out again, allowing for luck in which decoys were found. That gives the lowest
// likely figure for the low case, and the highest likely for the high one.
pub data Likely { allowance: Int, found: Int, people: Int? }

pub data Estimate { low: Case, high: Case }

pub fn Estimate.new(zones: [ZoneTally]) -> Estimate {
  Estimate { low: Case(zones, :all_found), high: Case(zones, :all_missed) }
}

pub fn Case.new(zones: [ZoneTally], assumption: Assumption) -> Case {
  decoys = zones.sum(zone => zone.decoys())
  found = zones.sum(zone => zone.found(assumption))
  seen = zones.sum(zone => zone.seen(assumption))
  Case {
    reported: zones.sum(zone => zone.total),
    decoys,
    found,
    seen,
    people: scale(seen, found, decoys),
    likely: Likely(seen, found, decoys, assumption),
  }
}

// Luck can't find more decoys than there were, or fewer than none. Nor does it give a figure to a
// case in which none was really found.
fn Likely.new(seen: Int, really_found: Int, decoys: Int, assumption: Assumption) -> Likely {
  allowance = allowance_for(decoys)
  found = match assumption {
    :all_found => really_found + min(allowance, decoys - really_found)
    :all_missed => max(0, really_found - allowance)
  }

  people = if really_found == 0 { none } else { scale(seen, found, decoys) }
  Likely { allowance, found, people }
}

// The square root, rounded up to a whole decoy.
fn allowance_for(decoys: Int) -> Int {
  root = decoys.isqrt()
  if root * root == decoys { root } else { root + 1 }
}

// Divides `seen` by the share of the decoys who were found, to the nearest person.
pub fn scale(seen: Int, found: Int, decoys: Int) -> Int? {
  require seen >= 0 and 0 <= found <= decoys
  claim (result is none) == (found == 0)
  claim if result is some(people) { -found < 2 * (people * found - seen * decoys) <= found }
  claim if result is some(people) { people >= seen }

  if found == 0 { return none }
  (2 * seen * decoys + found) / (2 * found)
}

// This restates the brief without the helpers above, so that a slip in one of them would show.
pub proof fn follows_the_brief(zones: [ZoneTally]) {
  spec low = Estimate(zones).low
  spec high = Estimate(zones).high

  claim low.reported == high.reported == zones.sum(zone => zone.total)
  claim low.found == zones.sum(zone => zone.counted + zone.uncertain)
  claim high.found == zones.sum(zone => zone.counted)
  claim low.seen == zones.sum(zone => max(0, zone.total - zone.counted - zone.uncertain))
  claim high.seen == zones.sum(zone => max(0, zone.total - zone.counted))
  claim low.decoys == high.decoys == zones.sum(zone => zone.counted + zone.missed + zone.uncertain)
  claim low.people == scale(low.seen, low.found, low.decoys)
  claim high.people == scale(high.seen, high.found, high.decoys)
}

// Whatever the totals and the answers are, nobody who was seen is estimated away, and the range
// isn't upside down.
pub proof fn never_misleads(zones: [ZoneTally]) {
  spec low = Estimate(zones).low
  spec high = Estimate(zones).high

  claim if low.people is some(least) { least >= low.seen >= 0 }
  claim if high.people is some(most) { most >= high.seen >= 0 }
  claim if high.people is some(most) { low.people is some(least) and least <= most }

  follows_the_brief(zones)
  if high.found > 0 {
    fewer_found_means_more(low.seen, low.found, high.seen, high.found, low.decoys)
  }
}

proof fn fewer_found_means_more(
  seen: Int,
  found: Int,
  more_seen: Int,
  fewer_found: Int,
  decoys: Int,
) {
  require 0 <= seen <= more_seen and 0 < fewer_found <= found <= decoys
  require scale(seen, found, decoys) returns _ and scale(more_seen, fewer_found, decoys) returns _
  claim scale(seen, found, decoys) is some(least)
    and scale(more_seen, fewer_found, decoys) is some(most)
    and least <= most
}

// The same for the allowance for chance. It's the least whole number whose square is enough.
pub proof fn allows_for_chance(zones: [ZoneTally]) {
  spec low = Estimate(zones).low
  spec high = Estimate(zones).high
  spec allowance = low.likely.allowance

  claim high.likely.allowance == allowance >= 0 and allowance * allowance >= low.decoys
  claim allowance == 0 or (allowance - 1) * (allowance - 1) < low.decoys
  claim low.likely.found == min(low.found + allowance, low.decoys)
  claim high.likely.found == max(high.found - allowance, 0)
  claim (low.likely.people is none) == (low.found == 0)
  claim (high.likely.people is none) == (high.found <= allowance)
  claim low.found == 0 or low.likely.people == scale(low.seen, low.likely.found, low.decoys)
  claim high.likely.people == scale(high.seen, high.likely.found, high.decoys)
}

// Chance only ever widens the range, never estimates away anyone who was seen, and gives no figure
// to a case that has none.
pub proof fn chance_never_misleads(zones: [ZoneTally]) {
  spec low = Estimate(zones).low
  spec high = Estimate(zones).high

  claim if low.likely.people is some(lowest) {
    low.people is some(least) and low.seen <= lowest <= least
  }

  claim if high.likely.people is some(highest) {
    high.people is some(most) and high.seen <= most <= highest
  }
}
