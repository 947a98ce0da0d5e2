// Makes a plan's vases finer, a stem at a time. This needs no search, so it's done on any bench.
import ../share/requirement { Requirement }
import ../share/stem { Stem }
import ./choices { Choices }
import ./fineness { is_finer }
import ./planner

// No vase could be made finer by trading one stem for a spare one, or for one in a lower vase, with
// both still right. Her choices take no part.
pub spec fn leaves_no_trade(
  ranked: [Requirement],
  free: [Stem],
  vases: [List<Stem>],
  chosen: Choices,
) -> Bool {
  spare = free.filter(stem => not is_placed(stem, vases))
  every rank in 0..vases.size { has_no_trade(ranked, vases, spare, chosen, rank) }
}

spec fn has_no_trade(
  ranked: [Requirement],
  vases: [List<Stem>],
  spare: [Stem],
  chosen: Choices,
  rank: Int,
) -> Bool {
  if not (0 <= rank < vases.size <= ranked.size) { return false }
  (class, vase) = (ranked[rank], vases[rank])
  chosen.has(rank, vase)
    or ((every at in 0..vase.size {
      every stem in spare { not is_gain(class, vase, at, stem) }
    })
      and every lower in rank + 1..vases.size {
        chosen.has(lower, vases[lower]) or has_no_swap(class, vase, ranked[lower], vases[lower])
      })
}

spec fn has_no_swap(
  class: Requirement,
  vase: [Stem],
  lower_class: Requirement,
  lower: [Stem],
) -> Bool {
  every at, given in vase {
    every from, stem in lower {
      not (is_gain(class, vase, at, stem) and is_fit(lower_class, lower, from, given))
    }
  }
}

spec fn is_placed(stem: Stem, vases: [List<Stem>]) -> Bool {
  any vase in vases {
    any other in vase { other.number == stem.number }
  }
}

spec fn is_fit(class: Requirement, vase: [Stem], at: Int, stem: Stem) -> Bool {
  0 <= at < vase.size and class.is_met_by(vase.with_item_at(at, stem))
}

spec fn is_gain(class: Requirement, vase: [Stem], at: Int, stem: Stem) -> Bool {
  is_fit(class, vase, at, stem) and is_finer(vase.with_item_at(at, stem), vase)
}

// Does as `planner.propose`, and then makes every trade that's left to make.
pub fn propose(
  ranked: [Requirement],
  free: [Stem],
  suggested: [List<Stem>],
  chosen: Choices,
) -> List<List<Stem>> {
  proved require free.all_distinct(stem => stem.number)
  claim result.size == ranked.size
  claim every rank, vase in result {
    planner.is_fair_share(vase, ranked[rank], free, higher: result[..rank])
  }

  claim leaves_no_trade(ranked, free, result, chosen)

  // Each round fills a class or makes a vase finer, and harms none above it, so the rounds end.
  var vases = planner.propose(ranked, free, suggested)
  while after_trades(ranked, free, vases, chosen) is some(traded) {
    vases = planner.propose(ranked, free, traded)
  }

  vases
}

// Goes down the ranking once. Returns none if no vase had a trade to make.
fn after_trades(
  ranked: [Requirement],
  free: [Stem],
  before: [List<Stem>],
  chosen: Choices,
) -> List<List<Stem>>? {
  require before.size == ranked.size
  claim if result is none { leaves_no_trade(ranked, free, before, chosen) }

  placed = Set.of(before.flatten().map(stem => stem.number))
  var vases = before.list(), spare = free.filter(stem => not placed.has(stem.number))
  var has_traded = false
  spec spare_before = spare
  prove every stem in free { is_placed(stem, before) or spare.has(stem) }
  for rank in 0..before.size {
    invariant has_traded
      or (identical(vases, before)
        and identical(spare, spare_before)
        and every higher in 0..rank { has_no_trade(ranked, before, spare_before, chosen, higher) })

    while find_trade(ranked, vases, spare, chosen, rank) is some((at, source)) {
      invariant has_traded
        or (identical(vases, before)
          and identical(spare, spare_before)
          and every higher in 0..rank {
            has_no_trade(ranked, before, spare_before, chosen, higher)
          })

      given = copy vases[rank][at]
      vases[rank][at] = match source {
        :spare(from) => replace(edit spare[from], given)
        :vase(lower, from) => replace(edit vases[lower][from], given)
      }

      has_traded = true
    }
  }

  if not has_traded { return none }
  vases.map(vase => vase.sorted_by(stem => stem.number))
}

type Source = spare(at: Int) | vase(rank: Int, at: Int)

// Returns the position of a stem to give up, and where to get a finer one. It tries the spare stems
// first, and then the lowest vases.
fn find_trade(
  ranked: [Requirement],
  vases: [List<Stem>],
  spare: [Stem],
  chosen: Choices,
  rank: Int,
) -> (Int, Source)? {
  claim if result is none and vases.size <= ranked.size {
    has_no_trade(ranked, vases, spare, chosen, rank)
  }

  (class, vase) = (ranked[rank], vases[rank])
  if chosen.has(rank, vase) { return none }
  for at in 0..vase.size {
    for from, stem in spare {
      if would_gain(class, vase, at, stem) { return (at, :spare(from)) }
    }
  }

  for lower in reverse rank + 1..vases.size {
    if chosen.has(lower, vases[lower]) { continue }
    if find_swap(class, vase, ranked[lower], vases[lower]) is some((at, from)) {
      return (at, :vase(lower, from))
    }
  }

  none
}

fn find_swap(
  class: Requirement,
  vase: [Stem],
  lower_class: Requirement,
  lower: [Stem],
) -> (Int, Int)? {
  claim if result is none { has_no_swap(class, vase, lower_class, lower) }

  for at, given in vase {
    for from, stem in lower {
      if would_gain(class, vase, at, stem) and would_fit(lower_class, lower, from, given) {
        return (at, from)
      }
    }
  }

  none
}

fn would_gain(class: Requirement, vase: [Stem], at: Int, stem: Stem) -> Bool {
  claim result or not is_gain(class, vase, at, stem)

  Int(stem.quality) < Int(vase[at].quality) and would_fit(class, vase, at, stem)
}

// Whether this stem could take the place of the one that's `at` that position.
fn would_fit(class: Requirement, vase: [Stem], at: Int, stem: Stem) -> Bool {
  claim result or not is_fit(class, vase, at, stem)

  if stem.stage != class.stage { return false }
  for i, other in vase {
    if i != at and (other.variety == stem.variety) != (class.mix is :matching) { return false }
  }

  true
}
