// Gives her finest blooms to her dearest classes, once the lookahead has said which classes get
// vases. Like that, this only suggests.
import ../share/requirement { Requirement }
import ../share/stem { Stage, Stem }
import ./choices { Choices }
import ./fineness { fineness_of }
import ./finest
import ./planner
import ./settling
import ./step_limits
import ./trading

// Up to these sizes at one stage, the searches never give up.
const exact_stems = 30
const exact_classes = 8

// Returns vases for the same classes that `vases` fills, with her choices as they are. The rest are
// as fine as they can be, in order, and then like the `earlier` ones. `last_plan` is the one
// that she saw last, which only counts where a search gives up and it does better.
pub fn refine(
  ranked: [Requirement],
  free: [Stem],
  vases: [List<Stem>],
  earlier: [List<Stem>],
  last_plan: [List<Stem>],
  chosen: Choices,
  max_steps: Int = step_limits.refining,
) -> List<List<Stem>> {
  proved require free.all_distinct(stem => stem.number)

  var refined = vases.list()
  (movable, left) = (chosen.movable(vases), chosen.leave(free, vases))
  for stage in Stage.all {
    ranks = movable.filter(rank => ranked[rank].stage == stage)
    stems = left.filter(stem => stem.stage == stage)
    if stems.all(stem => stem.quality == stems[0].quality) { continue }

    is_small = stems.size <= exact_stems and ranks.size <= exact_classes
    steps = if is_small { Int.max_value() } else { max_steps }
    rivals = ranks.map(rank => ranked[rank])
    best = finest_of(
      rivals,
      stems,
      ranks.map(rank => vases[rank]),
      ranks.map(rank => last_plan[rank]),
      steps,
    )
    had = ranks.map(rank => earlier[rank])
    settled = settling.settle(:same_fineness, rivals, stems, best, had, Choices {}, steps)
    for at, vase in settled { refined[ranks[at]] = vase.sorted_by(stem => stem.number) }
  }

  // Where the lookahead gave up on a class, these vases may happen to leave enough for it. It would
  // then take a lower class's stems, and qualities would have cost her that class.
  if planner.propose(ranked, free, refined) == refined { refined } else { vases.list() }
}

// If a search gave up, `vases` may leave some trades to make, and stems may have moved for nothing.
pub fn finish(
  ranked: [Requirement],
  free: [Stem],
  vases: [List<Stem>],
  earlier: [List<Stem>],
  chosen: Choices,
) -> List<List<Stem>> {
  proved require free.all_distinct(stem => stem.number)

  if free.all(stem => stem.quality is :good) { return vases.list() }
  traded = trading.propose(ranked, free, vases, chosen)
  without_idle_swaps(traded, earlier.map(vase => vase.filter(stem => free.has(stem))))
}

// No vase need give up a stem for one just like it. Undoing that takes no search, so it works on
// any bench. The stems in `earlier` have to be free.
fn without_idle_swaps(take settled: List<List<Stem>>, earlier: [List<Stem>]) -> List<List<Stem>> {
  var vases = settled
  for rank, own in earlier {
    for lost in own.filter(stem => not vases[rank].has(stem)) {
      holder = vases.find_where(vase => vase.has(lost))
      at = vases[rank].find_where(
        stem => not own.has(stem) and Stem { ..stem, number: lost.number } == lost
      ) else continue
      if holder is some(other) and earlier[other].has(lost) { continue }

      like = replace(edit vases[rank][at], lost)
      if holder is some(other) {
        vases[other] = vases[other].map(stem => if stem == lost { like } else { stem })
      }
    }
  }

  vases.map(vase => vase.sorted_by(stem => stem.number))
}

// The search doesn't start from her vases, and has to beat them. So even if it gives up, it has
// nothing more to offer once she has made its moves.
fn finest_of(
  ranked: [Requirement],
  stems: [Stem],
  vases: [List<Stem>],
  last_plan: [List<Stem>],
  max_steps: Int,
) -> List<List<Stem>> {
  proved require stems.all_distinct(stem => stem.number)

  var best = trading.propose(ranked, stems, vases, Choices {}), steps_left = max_steps
  found = finest.divide(ranked, stems, edit steps_left) else vases.list()
  for plan in [last_plan.list(), found] {
    traded = trading.propose(ranked, stems, plan, Choices {})
    if traded.any(vase => vase.is_empty()) { continue }
    if traded.map(fineness_of) > best.map(fineness_of) { best = traded }
  }

  best
}
