// Slow, plain models that several files compare the planner with. Keep them apart from the code
// that they check, so that one slip can't change both.
import ../../share/requirement { Mix, Requirement }
import ../../share/stem { Stage, Stem }
import ../plan { Proposal }
import ./benches { Situation }

// ## Which classes get vases

// Tries every vase for the first class, and returns the best that the ranking can then do, as
// whether each class is filled.
pub fn best_possible(ranked: [Requirement], stems: [Stem]) -> List<Bool> {
  first = ranked.first() else return []
  var best = [false] + best_possible(ranked[1..], stems)
  for subset in 0..(1 << stems.size) {
    var vase = List<Stem>(), rest = List<Stem>()
    for at, stem in stems {
      if (subset >> at) & 1 == 1 { vase.push(stem) } else { rest.push(stem) }
    }

    if not first.is_met_by(vase) { continue }
    outcome = [true] + best_possible(ranked[1..], rest)
    if outcome > best { best = outcome }
  }

  best
}

// Tries every choice of varieties for every class. `counts` has the stems of each variety.
pub fn can_all_be_filled(classes: [Requirement], counts: [Int]) -> Bool {
  var outcomes = Set.of([counts.sorted()])
  for class in classes {
    var next = Set<List<Int>>()
    for before in outcomes {
      for after in ways_to_take(class.stems, class.mix, before) { next.add(after.sorted()) }
    }

    outcomes = next
  }

  outcomes.size > 0
}

// Returns the counts that each possible vase would leave.
fn ways_to_take(stems: Int, mix: Mix, counts: [Int]) -> List<List<Int>> {
  if stems == 0 { return [counts.list()] }
  first = counts.first() else return []
  share = if mix is :matching { stems } else { 1 }
  skipping = ways_to_take(stems, mix, counts[1..]).map(rest => [first] + rest)
  if first < share { return skipping }
  skipping + ways_to_take(stems - share, mix, counts[1..]).map(rest => [first - share] + rest)
}

pub fn are_fillable(classes: [Requirement], stems: [Stem]) -> Bool {
  Stage.all.all(stage => {
    groups = stems.filter(stem => stem.stage == stage).group_by(stem => stem.variety)
    can_all_be_filled(classes.filter(it => it.stage == stage), groups.map((_, it) => Int(it.size)))
  })
}

// The first of a plan's three steps in NOTES.md. Returns the ranks that keep her choice, the others
// that get a vase, and the stems that those have to share.
pub fn first_step(situation: Situation) -> (List<Int>, List<Int>, List<Stem>) {
  var kept = List<Int>(), filled = List<Int>(), left = situation.usable_stems()
  for rank, class in situation.ranked {
    (higher, hers) =
      (filled.map(it => situation.ranked[it]), situation.bench.arranged_for("{rank}"))
    rest = left.filter(stem => not hers.has(stem))
    if situation.bench.chosen.has("{rank}")
        and class.is_met_by(hers)
        and hers.all(stem => left.has(stem))
        and are_fillable(higher, rest) {
      kept.push(rank)
      left = rest
    } else if are_fillable(higher + [class], left) {
      filled.push(rank)
    }
  }

  (kept, filled, left)
}

// ## What a short card asks for

// Tries one new stem, then two, and so on, of each of her varieties in turn and then of a new one.
pub fn fewest_possible(
  situation: Situation,
  class: Requirement,
  higher: [Proposal],
) -> (Int, Text?) {
  rivals = higher.filter(it => not it.stems.is_empty()).map(it => it.class.details.requirement)
  classes = rivals.filter(it => it.stage == class.stage) + [class]
  usable = situation.usable_stems()
  hers = usable.group_by(stem => stem.variety).keys().sorted()
  counts = hers.map(name => Int(usable.count(it => it.variety == name and it.stage == class.stage)))
  for added in 0..class.stems {
    if class.mix is :different {
      if can_all_be_filled(classes, counts + List.filled(added, 1)) { return (added, none) }
      continue
    }

    for at, name in hers {
      var more = copy counts
      more[at] += added
      if can_all_be_filled(classes, more) { return (added, name) }
    }

    if can_all_be_filled(classes, counts + [added]) { return (added, none) }
  }

  (class.stems, none)
}

// ## Which vase is finer

// Whether `one` is the finer: it has fewer Fair stems, or as few and more Outstanding ones.
pub fn beats(one: [Stem], other: [Stem]) -> Bool {
  fewer = other.count(it => it.quality == :fair) - one.count(it => it.quality == :fair)
  more = one.count(it => it.quality == :outstanding) - other.count(it => it.quality == :outstanding)
  fewer > 0 or (fewer == 0 and more > 0)
}

// Tries every exchange of one stem. `is_hers` says which vases are her choice.
pub fn has_a_trade(
  ranked: [Requirement],
  free: [Stem],
  vases: [List<Stem>],
  is_hers: [Bool],
) -> Bool {
  for stem in free {
    holder = vases.find_where(vase => vase.has(stem))
    if holder is some(lower) and is_hers[lower] { continue }
    for rank in 0..(holder else vases.size) {
      if is_hers[rank] { continue }
      for given in vases[rank] {
        after = vases[rank].map(it => if it == given { stem } else { it })
        if not beats(after, vases[rank]) or not ranked[rank].is_met_by(after) { continue }
        lower = holder else return true
        if ranked[lower].is_met_by(vases[lower].map(it => if it == stem { given } else { it })) {
          return true
        }
      }
    }
  }

  false
}
