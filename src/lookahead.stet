// Chooses stems for the higher classes that leave the lower ones fillable. These are only
// suggestions, and planner.stet checks each of them, so a slip here can't make a wrong vase.
import ../share/requirement { Requirement }
import ../share/stem { Stage, Stem }
import ./division
import ./planner
import ./settling

// Each search gives up after this, so that no bench can hold up the server.
pub const usual_max_steps = 200_000

// Returns a vase for each requirement, which is empty if it would cost a higher class its own.
// `earlier` has the vase that's on record for each. `shown` has some plans that she has seen, with
// the newest first, and those only count where a search gives up and they do better.
pub fn suggest(
  ranked: [Requirement],
  free: [Stem],
  earlier: [List<Stem>],
  shown: [List<List<Stem>>] = [],
  max_steps: Int = usual_max_steps,
) -> List<List<Stem>> {
  proved require free.all_distinct(stem => stem.number)
  require earlier.size == ranked.size

  var best = build_on(earlier, ranked, free, earlier, max_steps)
  for plan in shown {
    if plan != earlier and are_filled(planner.propose(ranked, free, plan)) > are_filled(best) {
      best = build_on(plan, ranked, free, earlier, max_steps)
    }
  }

  best
}

// Returns a plan that's at least as good as `start` is now, and is close to the `earlier` vases.
fn build_on(
  start: [List<Stem>],
  ranked: [Requirement],
  free: [Stem],
  earlier: [List<Stem>],
  max_steps: Int,
) -> List<List<Stem>> {
  proved require free.all_distinct(stem => stem.number)

  patched = planner.propose(ranked, free, start)
  found = planner.propose(ranked, free, search(ranked, free, earlier, patched, max_steps))

  // A search that gave up may have moved stems for nothing, so a plan that's still good has to be
  // beaten before it's replaced.
  if patched == start and are_filled(patched) >= are_filled(found) { patched } else { found }
}

fn are_filled(vases: [List<Stem>]) -> List<Bool> { vases.map(vase => not vase.is_empty()) }

// `patched` is a plan that keeps each vase that it can of another, and doesn't look ahead.
fn search(
  ranked: [Requirement],
  free: [Stem],
  earlier: [List<Stem>],
  patched: [List<Stem>],
  max_steps: Int,
) -> List<List<Stem>> {
  proved require free.all_distinct(stem => stem.number)

  var vases = List.filled(ranked.size, List<Stem>())

  // Classes only compete for stems if they call for the same stage.
  for stage in Stage.all {
    ranks = List.filled_by(ranked.size, i => i).filter(rank => ranked[rank].stage == stage)
    stems = free.filter(stem => stem.stage == stage)
    rivals = ranks.map(rank => ranked[rank])
    filled = fill_most(rivals, stems, ranks.map(rank => patched[rank]), max_steps)
    settled = settling.settle(rivals, stems, filled, ranks.map(rank => earlier[rank]), max_steps)
    for at, vase in settled { vases[ranks[at]] = vase.sorted_by(stem => stem.number) }
  }

  vases
}

// Goes down the ranking, and takes each class that can be filled along with those already taken.
// Where a search gives up, the `known` vases may still show that they can.
fn fill_most(
  ranked: [Requirement],
  stems: [Stem],
  known: [List<Stem>],
  max_steps: Int,
) -> List<List<Stem>> {
  var taken = List<Int>(), vases = List.filled(ranked.size, List<Stem>())
  for rank in 0..ranked.size {
    trying = taken + [rank]
    found = division.divide(trying.map(it => ranked[it]), stems, max_steps)
      else trying.map(it => known[it])
    if found.any(vase => vase.is_empty()) { continue }
    for at, vase in found { vases[trying[at]] = vase }
    taken = trying
  }

  vases
}
