// Divides a grower's free stems among the classes that she has ranked.
import ../share/requirement { Requirement }
import ../share/stem { Stem }
import ./filling { can_be_made, fill }

// Returns a vase for each requirement, in order. It's empty if that class has to go without.
// `suggested` may have a vase for each too, which is used only if it's right and its stems are
// free.
pub fn propose(ranked: [Requirement], free: [Stem], suggested: [List<Stem>]) -> List<List<Stem>> {
  proved require free.all_distinct(stem => stem.number)
  claim result.size == ranked.size
  claim every rank, vase in result {
    is_fair_share(vase, ranked[rank], free, higher: result[..rank])
  }

  var vases = List<List<Stem>>(), left = free.list()
  for rank, requirement in ranked {
    invariant vases.size == rank and left.all_distinct(stem => stem.number)
    invariant every stem: Stem { left.has(stem) == is_left(stem, free, vases) }
    invariant every at, vase in vases { is_fair_share(vase, ranked[at], free, higher: vases[..at]) }

    vase = if suggested.get(rank) is some(wish) and can_be_made(wish, requirement, left) {
      copy wish
    } else {
      fill(requirement, left)
    }

    left.retain(stem => not vase.any(other => other.number == stem.number))
    vases.push(vase)
  }

  vases
}

// A class gets a vase that meets its requirement, from free stems that no higher class has. It goes
// without only if there is no such vase.
pub spec fn is_fair_share(
  vase: [Stem],
  requirement: Requirement,
  free: [Stem],
  higher: [List<Stem>],
) -> Bool {
  if vase.is_empty() {
    every other: List<Stem> { not is_possible(other, requirement, free, higher) }
  } else {
    is_possible(vase, requirement, free, higher)
  }
}

pub spec fn is_possible(
  vase: [Stem],
  requirement: Requirement,
  free: [Stem],
  higher: [List<Stem>],
) -> Bool {
  requirement.is_met_by(vase) and every stem in vase { is_left(stem, free, higher) }
}

spec fn is_left(stem: Stem, free: [Stem], higher: [List<Stem>]) -> Bool {
  free.has(stem) and every taken in higher {
    every other in taken { other.number != stem.number }
  }
}

// These are the two harms that a grower fears, in her words and not the planner's.
pub proof fn does_no_harm(ranked: [Requirement], free: [Stem], suggested: [List<Stem>]) {
  require free.all_distinct(stem => stem.number)

  spec vases = propose(ranked, free, suggested)

  // She's never told to put one stem in two places.
  claim every i, one in vases {
    every j, other in vases {
      every m, a in one {
        every n, b in other { a.number != b.number or (i == j and m == n) }
      }
    }
  }

  // She's never told to show a blown rose, or one that isn't free.
  claim every vase in vases {
    every stem in vase { stem.stage != :blown and free.has(stem) }
  }
}
