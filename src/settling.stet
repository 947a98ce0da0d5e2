// Keeps stems where a grower has already put them, as far as that costs no class its vase.
import ../share/requirement { Requirement }
import ../share/stem { Stem }
import ./bench { numbers_of }
import ./choices { Choices }
import ./division
import ./filling { can_be_made, fill }

// Returns vases for the same classes that `vases` fills, but more like the `earlier` ones. Those
// that are her choice stay as they are.
pub fn settle(
  ranked: [Requirement],
  stems: [Stem],
  vases: [List<Stem>],
  earlier: [List<Stem>],
  chosen: Choices,
  max_steps: Int,
) -> List<List<Stem>> {
  proved require stems.all_distinct(stem => stem.number)

  unsettled = chosen.movable(vases)
  var state = Settling {
    ranked: ranked.list(),
    vases: vases.list(),
    unsettled,
    left: chosen.leave(stems, vases),
    max_steps,
  }

  // The vases that are still good go first, so that a spoiled one doesn't raid them needlessly.
  for rank in unsettled { _ = state.try_vase(rank, earlier[rank]) }
  for rank in copy state.unsettled { state.repair(rank, earlier) }

  state.vases
}

// `vases` is always one way to fill the classes. The unsettled ones have stems from `left`.
type Settling {
  ranked: List<Requirement>,
  vases: List<List<Stem>>,
  unsettled: List<Int>,
  left: List<Stem>,
  max_steps: Int,
}
  claim @left.all_distinct(stem => stem.number)

// Settles a class on this vase, unless it's wrong or the other classes then couldn't be filled.
fn Settling.try_vase(edit self, rank: Int, vase: [Stem]) -> Bool {
  if not can_be_made(vase, @ranked[rank], @left) { return false }

  others = @unsettled.filter(other => other != rank)
  left = @left.filter(stem => not vase.has(stem))
  if others.any(other => @vases[other].any(stem => vase.has(stem))) {
    found = division.divide(others.map(other => @ranked[other]), left, @max_steps) else return false
    for at, other in others { @vases[other] = found[at] }
  }

  @vases[rank] = vase.list()
  @unsettled = others
  @left = left
  true
}

// Tries the vases that would move the fewest stems first.
fn Settling.repair(edit self, rank: Int, earlier: [List<Stem>]) {
  (own, fallback) = (earlier[rank], copy @vases[rank])
  (nearest, unclaimed) = nearest_first(@left, rank, @unsettled, earlier)
  requirement = @ranked[rank]
  choices = [
    fill(requirement, unclaimed.filter(stem => has_variety(own, stem))),
    fill(requirement, unclaimed),
    fill(requirement, nearest),
    fill(requirement, nearest.filter(stem => has_variety(fallback, stem))),
    fallback,
  ]

  for vase in choices {
    if @try_vase(rank, vase) { return }
  }
}

// Returns these stems with the handiest for this class first, and then the same without any that
// another `unsettled` class had.
pub fn nearest_first(
  stems: [Stem],
  rank: Int,
  unsettled: [Int],
  earlier: [List<Stem>],
) -> (List<Stem>, List<Stem>) {
  proved require stems.all_distinct(stem => stem.number)
  claim result.0.all_distinct(stem => stem.number) and result.1.all_distinct(stem => stem.number)

  own = earlier[rank]
  claimed =
    Set.of(unsettled.filter(other => other != rank).flat_map(other => numbers_of(earlier[other])))
  was_placed = Set.of(earlier.flat_map(vase => numbers_of(vase)))
  nearest = stems.sorted_by(
    stem => (not own.has(stem), claimed.has(stem.number), was_placed.has(stem.number))
  )
  proof permutation_distinct(nearest, stems, stem => stem.number)

  unclaimed = nearest.filter(stem => own.has(stem) or not claimed.has(stem.number))
  (nearest, unclaimed)
}

pub fn has_variety(vase: [Stem], stem: Stem) -> Bool { vase.any(it => it.variety == stem.variety) }
