// Fills one vase, with no thought for any other.
import ../share/requirement { Requirement }
import ../share/stem { Stem }

pub fn can_be_made(vase: [Stem], requirement: Requirement, stems: [Stem]) -> Bool {
  requirement.is_met_by(vase) and vase.all(stem => stems.has(stem))
}

// Returns a vase that meets the requirement, or an empty one if these stems can't make any. It
// prefers the stems that come first.
pub fn fill(requirement: Requirement, stems: [Stem]) -> List<Stem> {
  proved require stems.all_distinct(stem => stem.number)
  claim if result.is_empty() {
    every vase: List<Stem> { not can_be_made(vase, requirement, stems) }
  } else {
    can_be_made(result, requirement, stems)
  }

  most = most_that_suit(requirement, stems)
  if most.size < requirement.stems { return [] }
  most[..requirement.stems].list()
}

// As many of these stems as could share a vase in this class, however many it calls for.
pub fn most_that_suit(requirement: Requirement, stems: [Stem]) -> List<Stem> {
  proved require stems.all_distinct(stem => stem.number)
  claim result.all_distinct(stem => stem.number)
  claim every stem in result { stems.has(stem) and stem.stage == requirement.stage }
  claim match requirement.mix {
    :matching => every stem in result { stem.variety == result[0].variety }
    :different => result.all_distinct(stem => stem.variety)
  }

  claim every vase: List<Stem> {
    if can_be_made(vase, requirement, stems) { vase.size <= result.size }
  }

  at_stage = stems.filter(stem => stem.stage == requirement.stage)
  most = match requirement.mix {
    :matching => largest_variety(at_stage)
    :different => one_of_each_variety(at_stage)
  }

  // A vase has no more stems than its variety has, or else no more than there are varieties.
  prove every vase: List<Stem> {
    if can_be_made(vase, requirement, stems) { vase.size <= most.size }
  } by {
    if can_be_made(vase, requirement, stems) {
      prove every stem in vase { at_stage.has(stem) }
      if requirement.mix is :matching {
        pigeonhole(vase, stem => stem, of_variety(at_stage, vase[0].variety))
      } else {
        pigeonhole(vase, stem => stem.variety, most.map(stem => stem.variety))
      }
    }
  }

  most
}

fn of_variety(stems: [Stem], variety: Str) -> List<Stem> {
  stems.filter(stem => stem.variety == variety)
}

fn largest_variety(stems: [Stem]) -> List<Stem> {
  proved require stems.all_distinct(stem => stem.number)
  claim result.all_distinct(stem => stem.number)
  claim every stem in result { stems.has(stem) and stem.variety == result[0].variety }
  claim every stem in stems { of_variety(stems, stem.variety).size <= result.size }

  var largest = List<Stem>()
  for _, same in stems.group_by(stem => stem.variety) {
    if same.size > largest.size { largest = same }
  }

  largest
}

pub fn one_of_each_variety(stems: [Stem]) -> List<Stem> {
  claim result.all_distinct(stem => stem.variety)
  claim every stem in result { stems.has(stem) }
  claim every stem in stems { result.any(other => other.variety == stem.variety) }

  var picked = List<Stem>()
  for stem in stems {
    if not picked.any(other => other.variety == stem.variety) { picked.push(stem) }
  }

  picked
}
