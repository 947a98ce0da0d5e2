// Keeps stems where a grower has already put them, as far as that leaves her plan just as good.
import ../share/requirement { Requirement }
import ../share/stem { Stem }
import ./bench { numbers_of }
import ./choices { Choices }
import ./division
import ./filling { can_be_made, fill }
import ./fineness { fineness_of }
import ./finest
import ./step_limits

// What "just as good" means. The lookahead only needs the same classes to have vases. Once the plan
// has been refined, each vase also has to stay just as fine.
pub type Goal = same_classes | same_fineness

// Returns vases that are as good as `vases`, but more like the `earlier` ones. Those that are her
// choice stay as they are.
pub fn settle(
  goal: Goal,
  ranked: [Requirement],
  stems: [Stem],
  vases: [List<Stem>],
  earlier: [List<Stem>],
  chosen: Choices,
  max_steps: Int,
) -> List<List<Stem>> {
  proved require stems.all_distinct(stem => stem.number)

  unsettled = chosen.movable(vases)
  var state = Settling {
    goal,
    ranked: ranked.list(),
    vases: vases.list(),
    unsettled,
    left: chosen.leave(stems, vases),
    steps: max_steps,
  }

  // The vases that are still good go first, so that a spoiled one doesn't raid them needlessly.
  for rank in unsettled { _ = state.try_vase(rank, earlier[rank]) }
  for rank in copy state.unsettled {
    match goal {
      :same_classes => state.repair(rank, earlier)
      :same_fineness => state.repair_as_finely(rank, earlier)
    }
  }

  state.vases
}

// `vases` always meets the goal. The unsettled ones have stems from `left`.
type Settling {
  goal: Goal,
  ranked: List<Requirement>,
  vases: List<List<Stem>>,
  unsettled: List<Int>,
  left: List<Stem>,
  steps: Int,  // Each search for the same classes may take these. Those for fineness share them.
}
  claim @left.all_distinct(stem => stem.number)

// Settles a class on this vase, unless it's wrong, or it or the others would then miss the goal.
fn Settling.try_vase(edit self, rank: Int, vase: [Stem]) -> Bool {
  if @goal is :same_fineness and fineness_of(vase) != fineness_of(@vases[rank]) { return false }
  if not can_be_made(vase, @ranked[rank], @left) { return false }

  others = @unsettled.filter(other => other != rank)
  left = @left.filter(stem => not vase.has(stem))
  raided = others.filter(other => @vases[other].any(stem => vase.has(stem)))
  can_do_without = raided.is_empty() or match @goal {
    :same_classes => @refill(others, left)
    :same_fineness => @mend(raided, others, left) or @rearrange(others, left)
  }

  if not can_do_without { return false }
  @vases[rank] = vase.list()
  @unsettled = others
  @left = left
  true
}

// Returns these stems with the handiest for this class first, and then the same without any that
// another `unsettled` class had.
fn nearest_first(
  stems: [Stem],
  rank: Int,
  unsettled: [Int],
  earlier: [List<Stem>],
) -> (List<Stem>, List<Stem>) {
  proved require stems.all_distinct(stem => stem.number)
  claim result.0.all_distinct(stem => stem.number) and result.1.all_distinct(stem => stem.number)

  own = earlier[rank]
  claimed =
    Set.of(unsettled.filter(other => other != rank).flat_map(other => numbers_of(earlier[other])))
  was_placed = Set.of(earlier.flat_map(vase => numbers_of(vase)))
  nearest = stems.sorted_by(
    stem => (not own.has(stem), claimed.has(stem.number), was_placed.has(stem.number))
  )
  proof permutation_distinct(nearest, stems, stem => stem.number)

  unclaimed = nearest.filter(stem => own.has(stem) or not claimed.has(stem.number))
  (nearest, unclaimed)
}

fn has_variety(vase: [Stem], stem: Stem) -> Bool { vase.any(it => it.variety == stem.variety) }

// ## For the same classes

fn Settling.refill(edit self, ranks: [Int], stems: [Stem]) -> Bool {
  found = division.divide(ranks.map(rank => @ranked[rank]), stems, @steps) else return false
  for at, rank in ranks { @vases[rank] = found[at] }
  true
}

// Tries the vases that would move the fewest stems first.
fn Settling.repair(edit self, rank: Int, earlier: [List<Stem>]) {
  (own, fallback) = (earlier[rank], copy @vases[rank])
  (nearest, unclaimed) = nearest_first(@left, rank, @unsettled, earlier)
  requirement = @ranked[rank]
  tries = [
    fill(requirement, unclaimed.filter(stem => has_variety(own, stem))),
    fill(requirement, unclaimed),
    fill(requirement, nearest),
    fill(requirement, nearest.filter(stem => has_variety(fallback, stem))),
    fallback,
  ]

  for vase in tries {
    if @try_vase(rank, vase) { return }
  }
}

// ## For the same fineness

// Refills just the `raided` vases, which is cheap on any bench, and leaves the `others` alone.
fn Settling.mend(edit self, raided: [Int], others: [Int], stems: [Stem]) -> Bool {
  untouched = others.filter(other => not raided.has(other))
  held = Set.of(untouched.flat_map(other => @vases[other].map(stem => stem.number)))
  var steps = step_limits.one_search
  @refill_as_finely(raided, stems.filter(stem => not held.has(stem.number)), edit steps)
}

// One search may only take a quarter of the steps, so that a hard one leaves some for the rest.
fn Settling.rearrange(edit self, ranks: [Int], stems: [Stem]) -> Bool {
  var share = @steps / 4
  @steps -= share
  is_refilled = @refill_as_finely(ranks, stems, edit share)
  @steps += share
  is_refilled
}

fn Settling.refill_as_finely(edit self, ranks: [Int], stems: [Stem], edit steps: Int) -> Bool {
  wanted = ranks.map(rank => fineness_of(@vases[rank]))
  found =
    finest.divide_as(wanted, ranks.map(rank => @ranked[rank]), stems, edit steps) else return false
  for at, rank in ranks { @vases[rank] = found[at] }
  true
}

// Tries the vases that would move the fewest stems first. This class is the highest unsettled one.
fn Settling.repair_as_finely(edit self, rank: Int, earlier: [List<Stem>]) {
  (nearest, unclaimed) = nearest_first(@left, rank, @unsettled, earlier)
  wanted = fineness_of(@vases[rank])
  for stems in [unclaimed.filter(stem => has_variety(earlier[rank], stem)), unclaimed] {
    var steps = step_limits.one_search
    found = finest.divide_as([wanted], [@ranked[rank]], stems, edit steps) else continue
    if @try_vase(rank, found[0]) { return }
  }

  _ = @rearrange(copy @unsettled, nearest)
  _ = @try_vase(rank, copy @vases[rank])
}
