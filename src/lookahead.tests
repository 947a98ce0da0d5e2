import ./planner { propose }
import ./helpers/benches {
  SmallClass, SmallStem, different, fresh_plan, matching, numbers, small_bench, small_ranking,
  stems_like,
}
import ./helpers/models { best_possible }

test "a single stem doesn't break up the only three that match" {
  expect numbers(propose([matching(1), matching(3)], stems_like("AAAB"), [])) == [[1], []]
  expect fresh_plan([matching(1), matching(3)], stems_like("AAAB")) == [[4], [1, 2, 3]]
}

test "a matching pair leaves the varieties that a lower class needs" {
  expect fresh_plan([matching(2), different(2)], stems_like("AABBB")) == [[3, 4], [1, 5]]
}

test "one higher class is worth more than any number of lower ones" {
  expect fresh_plan([matching(3), matching(1), matching(1)], stems_like("AAA"))
    == [[1, 2, 3], [], []]
}

// `choices` has the stems that she has chosen for each class.
fn plan_around(ranked: [Requirement], free: [Stem], choices: [List<Int>]) -> List<List<Int>> {
  vases = choices.map(vase => free.filter(stem => vase.has(stem.number)))
  numbers(propose(ranked, free, suggest(ranked, free, vases, chosen: Choices { vases })))
}

test "her choice stays, even if a lower class goes without" {
  expect plan_around([matching(1), matching(2)], stems_like("ABA"), [[1], []]) == [[1], []]
}

test "a higher class only takes from her choice if it would otherwise go without" {
  ranked = [matching(2), matching(1), matching(2)]
  expect plan_around(ranked, stems_like("AABBC"), [[], [1], []]) == [[3, 4], [1], []]
  expect plan_around(ranked, stems_like("AABC"), [[], [1], []]) == [[1, 2], [3], []]
}

test "when one of two choices has to give way, it's the lower" {
  ranked = [matching(1), matching(1), matching(1)]
  expect plan_around(ranked, stems_like("AA"), [[], [1], [2]]) == [[2], [1], []]
}

// ## Against a slow, plain model

test "the plan fills the same classes as the best of all possible plans" (
  classes: [SmallClass],
  stems: [SmallStem],
) {
  (ranked, free) = (small_ranking(classes), small_bench(stems))
  expect fresh_plan(ranked, free).map(vase => not vase.is_empty()) == best_possible(ranked, free)
}

// Generated benches are seldom this crowded.
test "and so it does when three classes compete for seven stems" {
  set_time_limit(2m)
  kinds = [matching(1), matching(2), matching(3), different(2), different(3)]
  ranked = [kinds[each(0..5)], kinds[each(0..5)], kinds[each(0..5)]]
  free = stems_like(each("AAAABBC", "AAABBBC", "AAABBCC", "AAAAABC", "AABBCCD", "AAAABBB"))
  expect fresh_plan(ranked, free).map(vase => not vase.is_empty()) == best_possible(ranked, free)
}
