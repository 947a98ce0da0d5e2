// Works out the fewest new stems with which a class that goes without could be filled, along with
// every higher class that has a vase. Those vases may be rearranged, unless they're her choice.
import extra/text_order
import ../share/requirement { Requirement, StemCount }
import ../share/stem { Stem, Variety }
import ./choices { Choices }
import ./division
import ./filling
import ./step_limits

// For a class of different varieties, `missing` counts new varieties. For a matching one it counts
// stems of `variety`, which is none if she needs a whole vase or none of hers would do. The class
// `is_outranked` if ranking it first would do instead.
pub data Shortfall { missing: StemCount, variety: Variety?, is_outranked: Bool }

// What's sure of a card, even if its searches gave up. That its number is enough is only tested.
pub spec fn Shortfall.suits(self, class: Requirement, free: [Stem]) -> Bool {
  @missing <= class.stems
    and @is_outranked == (any vase: List<Stem> { filling.can_be_made(vase, class, free) })
    and if @variety is some(name) {
      class.mix is :matching
        and @missing < class.stems
        and any stem in free { stem.variety == name }
    }
}

// Returns a shortfall for each vase that's empty. If a search gives up, its number may be too high.
pub fn shortfalls(
  ranked: [Requirement],
  free: [Stem],
  vases: [List<Stem>],
  chosen: Choices = Choices {},
  max_steps: Int = step_limits.all_cards,
) -> List<Shortfall?> {
  proved require free.all_distinct(stem => stem.number)
  require vases.size == ranked.size
  claim result.size == ranked.size
  claim every rank, lacking in result { (lacking is not none) == vases[rank].is_empty() }
  claim every rank, lacking in result {
    if lacking is some(card) { card.suits(ranked[rank], free) }
  }

  var varieties = free.group_by(stem => stem.variety).keys()
  text_order.sort_by(edit varieties, variety => variety)
  short_count = vases.count(vase => vase.is_empty())
  List.filled_by(ranked.size, rank => {
    if not vases[rank].is_empty() { return none }
    shortfall(
      ranked[rank],
      ranked[..rank],
      vases[..rank],
      chosen,
      free,
      varieties,
      max_steps / short_count,
    )
  })
}

// `vases` are those of the `higher` classes, and `varieties` are hers, in alphabetical order.
fn shortfall(
  class: Requirement,
  higher: [Requirement],
  vases: [List<Stem>],
  chosen: Choices,
  free: [Stem],
  varieties: [Variety],
  max_steps: Int,
) -> Shortfall {
  proved require free.all_distinct(stem => stem.number)
  proved require every name in varieties {
    any stem in free { stem.variety == name }
  }

  claim result.suits(class, free)

  rivals = chosen.movable(vases).filter(rank => higher[rank].stage == class.stage)
  stems = chosen.leave(free, vases).filter(stem => stem.stage == class.stage)
  counts = count_each(varieties, stems)

  // At most one search fails for each count, and each that succeeds saves a stem.
  most_searches = Set.of(counts).size + class.stems
  supply = Supply {
    classes: rivals.map(rank => higher[rank]) + [class],
    counts,
    left: count_each(varieties, stems.filter(stem => not vases.any(vase => vase.has(stem)))),
    max_steps: min(max_steps / most_searches, step_limits.one_search),
  }

  (missing, variety) = match class.mix {
    :matching => supply.fewest_stems(class.stems)
    :different => (supply.fewest_varieties(class.stems), none)
  }

  Shortfall {
    missing,
    variety: variety.map(at => varieties[at]),
    is_outranked: not filling.fill(class, free).is_empty(),
  }
}

fn count_each(varieties: [Variety], stems: [Stem]) -> List<Int> {
  groups = stems.group_by(stem => stem.variety)
  varieties.map(variety => Int(groups.get(variety)?.size else 0))
}

// What she has at one stage, for a short class and the higher vases that compete with it.
type Supply {
  classes: List<Requirement>,
  counts: List<Int>,  // her free stems of each variety, alphabetically, less her higher choices
  left: List<Int>,    // those of them that aren't in a higher vase
  max_steps: Int,     // for each search, and no more than the lookahead will have to repeat it
}

fn Supply.would_do(self, counts: [Int]) -> Bool {
  division.can_divide(@classes, counts, @max_steps)
}

// `added` has the stems of each new variety.
fn Supply.would_do_with(self, added: [Int]) -> Bool { @would_do(@counts + added) }

// Returns how many stems, and the position of the first of her varieties that they could be.
fn Supply.fewest_stems(self, size: StemCount) -> (StemCount, Int?) {
  claim result.0 <= size and (result.1 is none or result.0 < size)

  var fewest = size, variety: Int? = none
  var searched = Set<Int>()
  for at, count in @counts {
    // Stems that are left over need no search, and nor does a count that has been tried.
    is_new = searched.add(count)
    while fewest > 1 {
      fewer = fewest - 1
      if @left[at] + fewer < size and not (is_new and @would_do(@with_more(at, fewer))) { break }
      (fewest, variety) = (fewer, at)
    }
  }

  // A new variety can take others' places in the vases of different varieties.
  while fewest > 1 and @would_do_with([fewest - 1]) { (fewest, variety) = (fewest - 1, none) }

  (fewest, variety)
}

fn Supply.with_more(self, variety: Int, added: Int) -> List<Int> {
  var counts = copy @counts
  counts[variety] += added
  counts
}

fn Supply.fewest_varieties(self, size: StemCount) -> StemCount {
  claim result <= size

  var fewest = size - @left.count(count => count > 0)
  while fewest > 1 and @would_do_with(List.filled(fewest - 1, 1)) { fewest -= 1 }

  fewest
}
