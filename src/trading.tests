import random
import ../share/stem { Quality }
import ./planner
import ./helpers/benches { different, graded_like, matching, numbers, stems_like }
import ./helpers/models { has_a_trade }

fn traded(ranked: [Requirement], marked: Str) -> List<List<Int>> {
  numbers(propose(ranked, graded_like(marked), [], Choices {}))
}

test "a vase trades up from the spare stems and the lower vases, if both stay right" {
  expect traded([matching(2)], "A-AB+A") == [[2, 4]]
  expect traded([matching(1), matching(1)], "A-AA+") == [[3], [2]]
  expect traded([different(2)], "AB-A+b+") == [[2, 3]]
  expect traded([different(1), matching(2)], "BA+A") == [[1], [2, 3]]
}

test "no trade is left to make, and her choices have had no part in any" (seed: u32) {
  var rng = random.new(seed)
  free = stems_like(List.filled_by(40, _ => "{Char(u8('A' + rng.below(6)))}").join(""))
    .map(stem => Stem { ..stem, quality: Quality.all[rng.below(3)] })
  ranked = List.filled_by(8, _ => {
    if rng.below(2) == 0 { matching(1 + rng.below(3)) } else { different(1 + rng.below(2)) }
  })

  start = planner.propose(ranked, free, [])
  choices = start.map(vase => if rng.below(4) == 0 { vase } else { List<Stem>() })
  vases = propose(ranked, free, start, Choices { vases: choices })
  expect not has_a_trade(ranked, free, vases, choices.map(vase => not vase.is_empty()))
  for rank, choice in choices { expect choice.is_empty() or vases[rank] == choice }
}
