import ./lookahead
import ./planner { propose }
import ./helpers/benches { different, matching, stems_like }

// What the last class asks for.
fn asked(ranked: [Requirement], free: [Stem]) -> (Int, Text?) {
  suggested = lookahead.suggest(ranked, free, List.filled(ranked.size, List<Stem>()))
  lacking = shortfalls(ranked, free, propose(ranked, free, suggested))
  shortfall = lacking[ranked.size - 1] else panic("the last class has a vase")
  (shortfall.missing, shortfall.variety)
}

fn one_of_each(varieties: [Variety]) -> List<Stem> {
  List.filled_by(varieties.size, i => {
    Stem { number: i + 1, variety: varieties[i], color: :pink, stage: :perfect }
  })
}

test "capitals and accents don't change which variety comes first" {
  expect asked([matching(2)], one_of_each(["Peace", "elina"])) == (1, "elina")
  expect asked([matching(2)], one_of_each(["Eva", "Étoile de Hollande"]))
    == (1, "Étoile de Hollande")
}

test "a variety that she has only at another stage is still one of hers" {
  expect asked([different(2), matching(3)], stems_like("CCCB")) == (1, "C")
  expect asked([different(2), matching(3)], stems_like("CCCBa")) == (1, "A")
}

test "no variety is named if only a new one would do" {
  ranked = [matching(2), different(2), different(3), matching(4)]
  expect asked(ranked, stems_like("ABBBBBCCC")) == (2, none)
}

test "with no stems, she needs the whole vase" {
  expect asked([each(matching(24), different(24))], []) == (24, none)
  expect asked([each(matching(1), different(1))], []) == (1, none)
}
