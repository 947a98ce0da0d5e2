// Checks SPEC.md's rules over a whole morning, in any order.
import server/scenarios
import ../share/requirement { Mix }
import ../share/stem { Stage, Stem, Variety }
import ./main { play }
import ./vases { Morning }
import ./helpers/ann { ann_with }
import ./helpers/grower { morning_of, office_of }
import ./helpers/steps { Action, Step }

type Class = Int where 0 <= it <= 3
type Number = Int where 1 <= it <= 9

type BriefAction = Action
  where it is :cut | :regrade | :discard | :rank_last | :enter | :withdraw | :close | :reopen

// What's generated for each step. It has few values, so that steps often name the same thing.
data Draw { action: BriefAction, class: Class, stem: Number, stage: Stage, is_peace: Bool }

// Each class's number of stems and its mix. They all call for perfect blooms, so they all compete.
const schedule: List<(Int, Mix)> = [
  (2, :matching), (3, :different), (1, :matching), (2, :different),
]

test "whatever the grower and the secretary do, the brief's rules hold" (draws: [Draw])
    with scenarios {
  set_time_limit(5m)
  play(() => {
    (ann, ids) = ann_with([(4, "Peace"), (2, "Elina"), (1, "Gemini")], schedule)
    office = office_of(ann)
    for draw in draws.first_items(12) {
      Draw { action, class, stem, stage, is_peace } = draw
      variety: Variety = if is_peace { "Peace" } else { "Gemini" }
      step = Step { action, class_id: ids[class], stem, variety, stage }
      before = morning_of(ann)
      is_open = ids.map(id => office.class(id).status is :open)

      // A step may be refused, but only in words that say why.
      _ = step.carry_out(ann, office) catch e { expect e.kind is :invalid | :not_found }
      after = morning_of(ann)
      check_vases(after, ann.stems())
      for at, id in ids {
        may_change = is_open[at] and at == class and action is :enter | :withdraw
        expect may_change or entry_in(after, id) == entry_in(before, id)
      }
    }
  })
}

fn entry_in(morning: Morning, class_id: Str) -> List<Stem>? {
  morning.entered.first_where(vase => vase.class.id == class_id)?.stems
}

// Every stem that she has kept is in just one place, and every vase is what its class calls for.
fn check_vases(morning: Morning, kept: [Stem]) {
  vases = morning.proposals.map(it => (it.class.details.number, it.stems))
    + morning.entered.map(it => (it.class.details.number, it.stems))
  placed = vases.flat_map(((_, stems)) => stems) + morning.spare
  expect placed.sorted_by(stem => stem.number) == kept

  for (number, stems) in vases.filter(((_, stems)) => not stems.is_empty()) {
    (size, mix) = schedule[number - 1]
    expect stems.size == size and stems.all(stem => stem.stage is :perfect)
    expect Set.of(stems.map(stem => stem.variety)).size == if mix is :matching { 1 } else { size }
  }
}
