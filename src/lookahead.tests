import ./planner { different, matching, numbers, propose, stems_like }

pub fn plan(ranked: [Requirement], free: [Stem]) -> List<List<Int>> {
  replan(ranked, free, List.filled(ranked.size, List<Int>()))
}

// `earlier` has the numbers of the stems that were in each vase.
pub fn replan(ranked: [Requirement], free: [Stem], earlier: [List<Int>]) -> List<List<Int>> {
  vases = earlier.map(vase => free.filter(stem => vase.has(stem.number)))
  numbers(propose(ranked, free, suggest(ranked, free, vases)))
}

test "a single stem doesn't break up the only three that match" {
  expect numbers(propose([matching(1), matching(3)], stems_like("AAAB"), [])) == [[1], []]
  expect plan([matching(1), matching(3)], stems_like("AAAB")) == [[4], [1, 2, 3]]
}

test "a matching pair leaves the varieties that a lower class needs" {
  expect plan([matching(2), different(2)], stems_like("AABBB")) == [[3, 4], [1, 5]]
}

test "one higher class is worth more than any number of lower ones" {
  expect plan([matching(3), matching(1), matching(1)], stems_like("AAA")) == [[1, 2, 3], [], []]
}

// `choices` has the stems that she has chosen for each class.
fn plan_around(ranked: [Requirement], free: [Stem], choices: [List<Int>]) -> List<List<Int>> {
  vases = choices.map(vase => free.filter(stem => vase.has(stem.number)))
  numbers(propose(ranked, free, suggest(ranked, free, vases, chosen: Choices { vases })))
}

test "her choice stays, even if a lower class goes without" {
  expect plan_around([matching(1), matching(2)], stems_like("ABA"), [[1], []]) == [[1], []]
}

test "a higher class only takes from her choice if it would otherwise go without" {
  ranked = [matching(2), matching(1), matching(2)]
  expect plan_around(ranked, stems_like("AABBC"), [[], [1], []]) == [[3, 4], [1], []]
  expect plan_around(ranked, stems_like("AABC"), [[], [1], []]) == [[1, 2], [3], []]
}

test "when one of two choices has to give way, it's the lower" {
  ranked = [matching(1), matching(1), matching(1)]
  expect plan_around(ranked, stems_like("AA"), [[], [1], [2]]) == [[2], [1], []]
}

// ## Against a slow, plain model

pub type Few = Int where 0 <= it <= 3
pub data SmallClass { stems: Few, is_bud: Bool, is_matching: Bool }
pub data SmallStem { variety: Few, is_bud: Bool }

pub fn small_ranking(classes: [SmallClass]) -> List<Requirement> {
  classes.first_items(5).map(class => Requirement {
    stems: class.stems + 1,
    stage: if class.is_bud { :bud } else { :perfect },
    mix: if class.is_matching { :matching } else { :different },
  })
}

pub fn small_bench(stems: [SmallStem]) -> List<Stem> {
  letters = stems.first_items(9).map(stem => {
    Text(
      if stem.is_bud {
        ["a", "b", "c", "d"][stem.variety]
      } else {
        ["A", "B", "C", "D"][stem.variety]
      }
    )
  })

  stems_like(letters.join(""))
}

// Tries every vase for the first class, and returns the best that the ranking can then do, as
// whether each class is filled.
pub fn best_possible(ranked: [Requirement], stems: [Stem]) -> List<Bool> {
  first = ranked.first() else return []
  var best = [false] + best_possible(ranked[1..], stems)
  for subset in 0..(1 << stems.size) {
    var vase = List<Stem>(), rest = List<Stem>()
    for at, stem in stems {
      if (subset >> at) & 1 == 1 { vase.push(stem) } else { rest.push(stem) }
    }

    if not first.is_met_by(vase) { continue }
    outcome = [true] + best_possible(ranked[1..], rest)
    if outcome > best { best = outcome }
  }

  best
}

test "the plan fills the same classes as the best of all possible plans" (
  classes: [SmallClass],
  stems: [SmallStem],
) {
  (ranked, free) = (small_ranking(classes), small_bench(stems))
  expect plan(ranked, free).map(vase => not vase.is_empty()) == best_possible(ranked, free)
}

// Generated benches are seldom this crowded.
test "and so it does when three classes compete for seven stems" {
  set_time_limit(2m)
  kinds = [matching(1), matching(2), matching(3), different(2), different(3)]
  ranked = [kinds[each(0..5)], kinds[each(0..5)], kinds[each(0..5)]]
  free = stems_like(each("AAAABBC", "AAABBBC", "AAABBCC", "AAAAABC", "AABBCCD", "AAAABBB"))
  expect plan(ranked, free).map(vase => not vase.is_empty()) == best_possible(ranked, free)
}
