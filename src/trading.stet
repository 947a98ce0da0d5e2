// Makes a plan's vases finer, a stem at a time. This needs no search, so it's done on any bench.
import ../share/requirement { Requirement }
import ../share/stem { Stem }
import ./choices { Choices }
import ./planner

// Does as `planner.propose`, and then makes every trade that's left to make.
pub fn propose(
  ranked: [Requirement],
  free: [Stem],
  suggested: [List<Stem>],
  chosen: Choices,
) -> List<List<Stem>> {
  proved require free.all_distinct(stem => stem.number)
  claim result.size == ranked.size
  claim every rank, vase in result {
    planner.is_fair_share(vase, ranked[rank], free, higher: result[..rank])
  }

  // Each round fills a class or makes a vase finer, and harms none above it, so the rounds end.
  var vases = planner.propose(ranked, free, suggested)
  while after_trades(ranked, free, vases, chosen) is some(traded) {
    vases = planner.propose(ranked, free, traded)
  }

  vases
}

// Goes down the ranking once. Returns none if no vase had a trade to make.
fn after_trades(
  ranked: [Requirement],
  free: [Stem],
  before: [List<Stem>],
  chosen: Choices,
) -> List<List<Stem>>? {
  placed = Set.of(before.flatten().map(stem => stem.number))
  var vases = before.list(), spare = free.filter(stem => not placed.has(stem.number))
  var has_traded = false
  for rank in 0..before.size {
    while find_trade(ranked, vases, spare, chosen, rank) is some((at, source)) {
      given = copy vases[rank][at]
      vases[rank][at] = match source {
        :spare(from) => replace(edit spare[from], given)
        :vase(lower, from) => replace(edit vases[lower][from], given)
      }

      has_traded = true
    }
  }

  if not has_traded { return none }
  vases.map(vase => vase.sorted_by(stem => stem.number))
}

type Source = spare(at: Int) | vase(rank: Int, at: Int)

// Returns the position of a stem to give up, and where to get a finer one. It tries the spare stems
// first, and then the lowest vases.
fn find_trade(
  ranked: [Requirement],
  vases: [List<Stem>],
  spare: [Stem],
  chosen: Choices,
  rank: Int,
) -> (Int, Source)? {
  (class, vase) = (ranked[rank], vases[rank])
  if chosen.has(rank, vase) { return none }
  for at in 0..vase.size {
    if spare.find_where(stem => would_gain(class, vase, at, stem)) is some(from) {
      return (at, :spare(from))
    }
  }

  for lower in reverse rank + 1..vases.size {
    if chosen.has(lower, vases[lower]) { continue }
    if find_swap(class, vase, ranked[lower], vases[lower]) is some((at, from)) {
      return (at, :vase(lower, from))
    }
  }

  none
}

fn find_swap(
  class: Requirement,
  vase: [Stem],
  lower_class: Requirement,
  lower: [Stem],
) -> (Int, Int)? {
  for at, given in vase {
    for from, stem in lower {
      if would_gain(class, vase, at, stem) and would_fit(lower_class, lower, from, given) {
        return (at, from)
      }
    }
  }

  none
}

fn would_gain(class: Requirement, vase: [Stem], at: Int, stem: Stem) -> Bool {
  Int(stem.quality) < Int(vase[at].quality) and would_fit(class, vase, at, stem)
}

// Whether this stem could take the place of the one that's `at` that position.
fn would_fit(class: Requirement, vase: [Stem], at: Int, stem: Stem) -> Bool {
  if stem.stage != class.stage { return false }
  for i, other in vase {
    if i != at and (other.variety == stem.variety) != (class.mix is :matching) { return false }
  }

  true
}
