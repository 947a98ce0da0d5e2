import ./helpers/benches { different, matching, numbers, stems_like }

test "a matching vase has one variety, and a different one has no variety twice" {
  expect numbers(propose([matching(3)], stems_like("ABbBAB"), [])) == [[2, 4, 6]]
  expect numbers(propose([different(3)], stems_like("AAcBBC"), [])) == [[1, 4, 6]]
}

test "the higher class gets the stems, and one that can't be filled takes none" {
  stems = stems_like("AAB")
  expect numbers(propose([matching(2), different(2)], stems, [])) == [[1, 2], []]
  expect numbers(propose([different(2), matching(2)], stems, [])) == [[1, 3], []]
  expect numbers(propose([matching(3), different(2)], stems, [])) == [[], [1, 3]]
}

test "with no stems or no classes, nothing is proposed" {
  expect numbers(propose([matching(1)], [], [])) == [[]]
  expect propose([], stems_like("A"), []).is_empty()
}

test "a suggestion is followed, unless it's wrong or its stems are taken" {
  stems = stems_like("AAAB")
  pair = stems[1..3].list()
  expect numbers(propose([matching(2)], stems, [pair])) == [[2, 3]]
  expect numbers(propose([different(2)], stems, [pair])) == [[1, 4]]
  expect numbers(propose([matching(2), matching(2)], stems, [pair, pair])) == [[2, 3], []]
}
