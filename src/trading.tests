import random
import ../share/stem { Quality }
import ./planner { different, matching, numbers, stems_like }

// As `stems_like`, where "+" after a letter makes that stem Outstanding, and "-" makes it Fair.
pub fn graded_like(marked: Str) -> List<Stem> {
  var stems = stems_like(marked.replace("+", "").replace("-", "")), at = -1
  for mark in marked.chars {
    match mark {
      '+' => stems[at].quality = :outstanding
      '-' => stems[at].quality = :fair
      else => at += 1
    }
  }

  stems
}

fn traded(ranked: [Requirement], marked: Str) -> List<List<Int>> {
  numbers(propose(ranked, graded_like(marked), [], Choices {}))
}

test "a vase trades up from the spare stems and the lower vases, if both stay right" {
  expect traded([matching(2)], "A-AB+A") == [[2, 4]]
  expect traded([matching(1), matching(1)], "A-AA+") == [[3], [2]]
  expect traded([different(2)], "AB-A+b+") == [[2, 3]]
  expect traded([different(1), matching(2)], "BA+A") == [[1], [2, 3]]
}

// The ticket's words: fewer Fair stems, or as few and more Outstanding ones.
pub fn beats(one: [Stem], other: [Stem]) -> Bool {
  fewer = other.count(it => it.quality == :fair) - one.count(it => it.quality == :fair)
  more = one.count(it => it.quality == :outstanding) - other.count(it => it.quality == :outstanding)
  fewer > 0 or (fewer == 0 and more > 0)
}

// Tries every exchange of one stem. `is_hers` says which vases are her choice.
pub fn has_a_trade(
  ranked: [Requirement],
  free: [Stem],
  vases: [List<Stem>],
  is_hers: [Bool],
) -> Bool {
  for stem in free {
    holder = vases.find_where(vase => vase.has(stem))
    if holder is some(lower) and is_hers[lower] { continue }
    for rank in 0..(holder else vases.size) {
      if is_hers[rank] { continue }
      for given in vases[rank] {
        after = vases[rank].map(it => if it == given { stem } else { it })
        if not beats(after, vases[rank]) or not ranked[rank].is_met_by(after) { continue }
        lower = holder else return true
        if ranked[lower].is_met_by(vases[lower].map(it => if it == stem { given } else { it })) {
          return true
        }
      }
    }
  }

  false
}

test "no trade is left to make, and her choices have had no part in any" (seed: u32) {
  var rng = random.new(seed)
  free = stems_like(List.filled_by(40, _ => "{Char(u8('A' + rng.below(6)))}").join(""))
    .map(stem => Stem { ..stem, quality: Quality.all[rng.below(3)] })
  ranked = List.filled_by(8, _ => {
    if rng.below(2) == 0 { matching(1 + rng.below(3)) } else { different(1 + rng.below(2)) }
  })

  start = planner.propose(ranked, free, [])
  choices = start.map(vase => if rng.below(4) == 0 { vase } else { List<Stem>() })
  vases = propose(ranked, free, start, Choices { vases: choices })
  expect not has_a_trade(ranked, free, vases, choices.map(vase => not vase.is_empty()))
  for rank, choice in choices { expect choice.is_empty() or vases[rank] == choice }
}
