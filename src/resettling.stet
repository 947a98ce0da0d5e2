// Does as settling.stet does, for a plan that has been refined: it keeps stems where a grower has
// put them, as far as that leaves every vase just as fine.
import ../share/requirement { Requirement }
import ../share/stem { Stem }
import ./filling { can_be_made }
import ./fineness { fineness_of }
import ./finest
import ./settling
import ./step_limits

// `vases` has stems for every class. The searches that rearrange all of them share `max_steps`.
pub fn resettle(
  ranked: [Requirement],
  stems: [Stem],
  vases: [List<Stem>],
  earlier: [List<Stem>],
  max_steps: Int,
) -> List<List<Stem>> {
  proved require stems.all_distinct(stem => stem.number)

  var state = Resettling {
    ranked: ranked.list(),
    vases: vases.list(),
    unsettled: List.filled_by(ranked.size, i => i),
    left: stems.list(),
    steps_left: max_steps,
  }

  for rank in 0..ranked.size { _ = state.try_vase(rank, earlier[rank]) }
  for rank in copy state.unsettled { state.repair(rank, earlier) }

  state.vases
}

// No vase need give up a stem for one just like it. Undoing that takes no search, so it works on
// any bench. The stems in `earlier` have to be free.
pub fn without_idle_swaps(
  take settled: List<List<Stem>>,
  earlier: [List<Stem>],
) -> List<List<Stem>> {
  var vases = settled
  for rank, own in earlier {
    for lost in own.filter(stem => not vases[rank].has(stem)) {
      holder = vases.find_where(vase => vase.has(lost))
      at = vases[rank].find_where(
        stem => not own.has(stem) and Stem { ..stem, number: lost.number } == lost
      ) else continue
      if holder is some(other) and earlier[other].has(lost) { continue }

      like = replace(edit vases[rank][at], lost)
      if holder is some(other) {
        vases[other] = vases[other].map(stem => if stem == lost { like } else { stem })
      }
    }
  }

  vases.map(vase => vase.sorted_by(stem => stem.number))
}

// `vases` is always one way to fill the classes as finely. The unsettled ones have stems from
// `left`.
type Resettling {
  ranked: List<Requirement>,
  vases: List<List<Stem>>,
  unsettled: List<Int>,
  left: List<Stem>,
  steps_left: Int,
}
  claim @left.all_distinct(stem => stem.number)

// Settles a class on this vase, unless it's wrong, or it or the others wouldn't be as fine.
fn Resettling.try_vase(edit self, rank: Int, vase: [Stem]) -> Bool {
  if fineness_of(vase) != fineness_of(@vases[rank]) { return false }
  if not can_be_made(vase, @ranked[rank], @left) { return false }

  others = @unsettled.filter(other => other != rank)
  left = @left.filter(stem => not vase.has(stem))
  raided = others.filter(other => @vases[other].any(stem => vase.has(stem)))
  if not (raided.is_empty() or @mend(raided, others, left) or @rearrange(others, left)) {
    return false
  }

  @vases[rank] = vase.list()
  @unsettled = others
  @left = left
  true
}

// Refills just the `raided` vases, which is cheap on any bench, and leaves the `others` alone.
fn Resettling.mend(edit self, raided: [Int], others: [Int], stems: [Stem]) -> Bool {
  untouched = others.filter(other => not raided.has(other))
  held = Set.of(untouched.flat_map(other => @vases[other].map(stem => stem.number)))
  var steps = step_limits.one_search
  @refill(raided, stems.filter(stem => not held.has(stem.number)), edit steps)
}

// One search may only take a quarter of the steps, so that a hard one leaves some for the rest.
fn Resettling.rearrange(edit self, ranks: [Int], stems: [Stem]) -> Bool {
  var steps = @steps_left / 4
  @steps_left -= steps
  is_refilled = @refill(ranks, stems, edit steps)
  @steps_left += steps
  is_refilled
}

fn Resettling.refill(edit self, ranks: [Int], stems: [Stem], edit steps: Int) -> Bool {
  goal = ranks.map(rank => fineness_of(@vases[rank]))
  found =
    finest.divide_as(goal, ranks.map(rank => @ranked[rank]), stems, edit steps) else return false
  for at, rank in ranks { @vases[rank] = found[at] }
  true
}

// Tries the vases that would move the fewest stems first. This class is the highest unsettled one.
fn Resettling.repair(edit self, rank: Int, earlier: [List<Stem>]) {
  (nearest, unclaimed) = settling.nearest_first(@left, rank, @unsettled, earlier)
  goal = fineness_of(@vases[rank])
  for stems in [unclaimed.filter(stem => settling.has_variety(earlier[rank], stem)), unclaimed] {
    var steps = step_limits.one_search
    found = finest.divide_as([goal], [@ranked[rank]], stems, edit steps) else continue
    if @try_vase(rank, found[0]) { return }
  }

  _ = @rearrange(copy @unsettled, nearest)
  _ = @try_vase(rank, copy @vases[rank])
}
