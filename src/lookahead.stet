// Chooses stems for the higher classes that leave the lower ones fillable. These are only
// suggestions, and planner.stet checks each of them, so a slip here can't make a wrong vase.
import ../share/requirement { Requirement }
import ../share/stem { Stage, Stem }
import ./choices { Choices }
import ./division
import ./filling { can_be_made }
import ./planner
import ./settling
import ./step_limits

// Returns a vase for each requirement, which is empty if it would cost a higher class its own.
// `earlier` has the vase that's on record for each. `shown` has some plans that she has seen, with
// the newest first, and those only count where a search gives up and they do better.
pub fn suggest(
  ranked: [Requirement],
  free: [Stem],
  earlier: [List<Stem>],
  shown: [List<List<Stem>>] = [],
  chosen: Choices = Choices {},
  max_steps: Int = step_limits.one_search,
) -> List<List<Stem>> {
  proved require free.all_distinct(stem => stem.number)
  require earlier.size == ranked.size

  var best = build_on(earlier, ranked, free, earlier, chosen, max_steps)
  for plan in shown {
    if plan != earlier
        and outcomes(planner.propose(ranked, free, plan), chosen) > outcomes(best, chosen) {
      best = build_on(plan, ranked, free, earlier, chosen, max_steps)
    }
  }

  best
}

// Returns a plan that's at least as good as `start` is now, and is close to the `earlier` vases.
fn build_on(
  start: [List<Stem>],
  ranked: [Requirement],
  free: [Stem],
  earlier: [List<Stem>],
  chosen: Choices,
  max_steps: Int,
) -> List<List<Stem>> {
  proved require free.all_distinct(stem => stem.number)

  patched = planner.propose(ranked, free, start)
  found = planner.propose(ranked, free, search(ranked, free, earlier, patched, chosen, max_steps))

  // A search that gave up may have moved stems for nothing, so a plan that's still good has to be
  // beaten before it's replaced.
  is_unbeaten = patched == start and outcomes(patched, chosen) >= outcomes(found, chosen)
  if is_unbeaten { patched } else { found }
}

// Whether each class has a vase, and whether that's her choice. The greater list is the better.
fn outcomes(vases: [List<Stem>], chosen: Choices) -> List<(Bool, Bool)> {
  List.filled_by(vases.size, rank => (not vases[rank].is_empty(), chosen.has(rank, vases[rank])))
}

// `patched` is a plan that keeps each vase that it can of another, and doesn't look ahead.
fn search(
  ranked: [Requirement],
  free: [Stem],
  earlier: [List<Stem>],
  patched: [List<Stem>],
  chosen: Choices,
  max_steps: Int,
) -> List<List<Stem>> {
  proved require free.all_distinct(stem => stem.number)

  var vases = List.filled(ranked.size, List<Stem>())

  // Classes only compete for stems if they call for the same stage.
  for stage in Stage.all {
    ranks = List.filled_by(ranked.size, i => i).filter(rank => ranked[rank].stage == stage)
    stems = free.filter(stem => stem.stage == stage)
    rivals = ranks.map(rank => ranked[rank])
    own = Choices { vases: ranks.map(rank => chosen.at(rank)) }
    filled = fill_most(rivals, stems, ranks.map(rank => patched[rank]), own, max_steps)
    had = ranks.map(rank => earlier[rank])
    settled = settling.settle(:same_classes, rivals, stems, filled, had, own, max_steps)
    for at, vase in settled { vases[ranks[at]] = vase.sorted_by(stem => stem.number) }
  }

  vases
}

// Goes down the ranking, and takes each class that can be filled along with those already taken.
// It keeps her choice if those can do without its stems.
fn fill_most(
  ranked: [Requirement],
  stems: [Stem],
  known: [List<Stem>],
  chosen: Choices,
  max_steps: Int,
) -> List<List<Stem>> {
  // `taken` and `left` leave out the choices that have been kept, and their stems.
  var taken = List<Int>(), left = stems.list(), vases = List.filled(ranked.size, List<Stem>())
  var usable = known.list()
  for rank in 0..ranked.size {
    choice = chosen.at(rank)
    if can_be_made(choice, ranked[rank], left) {
      rest = left.filter(stem => not choice.has(stem))
      apart = without(usable, choice)
      is_clear = taken.all(it => not vases[it].any(stem => choice.has(stem)))
      if is_clear or refill(edit vases, taken, ranked, rest, apart, max_steps) {
        (vases[rank], left, usable) = (choice, rest, apart)
        continue
      }
    }

    taken.push(rank)
    if not refill(edit vases, taken, ranked, left, usable, max_steps) { _ = taken.pop() }
  }

  vases
}

// Gives the classes at these ranks new vases, or returns false if they can't all have one. Where a
// search gives up, the `known` vases may still show that they can.
fn refill(
  edit vases: List<List<Stem>>,
  ranks: [Int],
  ranked: [Requirement],
  stems: [Stem],
  known: [List<Stem>],
  max_steps: Int,
) -> Bool {
  found =
    division.divide(ranks.map(it => ranked[it]), stems, max_steps) else ranks.map(it => known[it])
  if found.any(vase => vase.is_empty()) { return false }
  for at, vase in found { vases[ranks[at]] = vase }
  true
}

// Empties each vase that has any of these stems.
fn without(vases: [List<Stem>], stems: [Stem]) -> List<List<Stem>> {
  vases.map(vase => if vase.any(stem => stems.has(stem)) { List<Stem>() } else { vase })
}
