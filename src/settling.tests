import random
import ./lookahead
import ./helpers/benches {
  SmallClass, SmallStem, different, fresh_plan, matching, replan, small_bench, small_ranking,
  stems_like,
}
import ./helpers/models { best_possible }

test "a spoiled vase takes a spare stem, and leaves a lower vase alone" {
  ranked = [matching(2), matching(2)]
  expect replan(ranked, stems_like("aAAAA"), [[1, 2], [3, 4]]) == [[2, 5], [3, 4]]
}

test "a spare stem is used before one from a vase that's being given up" {
  expect replan([matching(2), different(2)], stems_like("aAAbA"), [[1, 2], [3, 4]]) == [[2, 5], []]
}

test "a spoiled vase keeps its variety, though another is more plentiful" {
  expect replan([matching(2)], stems_like("aAABBB"), [[1, 2]]) == [[2, 3]]
}

test "a vase of different varieties keeps its good stems" {
  expect replan([different(3)], stems_like("DDBaBCC"), [[4, 5, 7]]) == [[1, 5, 7]]
}

test "two spoiled vases don't take each other's good stems" {
  ranked = [matching(2), matching(2)]
  expect replan(ranked, stems_like("aAaAAA"), [[1, 2], [3, 4]]) == [[2, 5], [4, 6]]
}

test "a good vase does move, if that's the only way to fill a lower class" {
  expect replan([matching(1), matching(2)], stems_like("AaAB"), [[1], [2, 3]]) == [[4], [1, 3]]
}

test "whatever was in the vases, the best classes are filled, and then nothing moves" (
  classes: [SmallClass],
  before: [SmallStem],
  after: [SmallStem],
) {
  (ranked, free) = (small_ranking(classes), small_bench(after))
  replanned = replan(ranked, free, fresh_plan(ranked, small_bench(before)))
  expect replanned.map(vase => not vase.is_empty()) == best_possible(ranked, free)
  expect replan(ranked, free, replanned) == replanned
}

test "discarding a spare stem moves nothing" (classes: [SmallClass], stems: [SmallStem]) {
  (ranked, free) = (small_ranking(classes), small_bench(stems))
  vases = fresh_plan(ranked, free)
  for spare in free.filter(stem => not vases.flatten().has(stem.number)) {
    expect replan(ranked, free.filter(stem => stem != spare), vases) == vases
  }
}

test "when the search gives up, stems still only move to fill a higher class" {
  set_time_limit(3m)
  var rng = random.new(each(0..20))
  ranked = List.filled_by(40, i => {
    stems = 3 + rng.below(6)
    if i % 10 == 0 { different(stems) } else { matching(stems) }
  })

  free = stems_like(List.filled_by(200, _ => "{Char(u8('A' + rng.below(20)))}").join(""))
  nothing = List.filled(ranked.size, List<Stem>())
  first = lookahead.suggest(ranked, free, nothing, max_steps: 1_500)
  second = lookahead.suggest(ranked, free, first, max_steps: 1_500)
  expect second == first or second.map(it => not it.is_empty()) > first.map(it => not it.is_empty())
}
