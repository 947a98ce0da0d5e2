// Compares the notice with a plain list of each vase's forms.
import random
import server/scenarios
import ./main { play }
import ./vases { Proposal }
import ./helpers/ann { ann_with_five_classes }
import ./helpers/grower { cards_for, changes_for, confirm_notice, morning_of, moves_for, office_of }
import ./helpers/steps { Action, try_action }

// `step` says which of her changes gave the vase these stems.
data Form { numbers: List<Int>, step: Int }

fn form_of(card: Proposal, step: Int) -> Form {
  Form { numbers: card.stems.map(stem => stem.number), step }
}

const her_actions: List<Action> = [
  :cut, :regrade, :regrade, :mark, :keep, :let_go, :rank_last, :enter, :withdraw,
]

test "a notice has just the moves that its vases' forms call for" with scenarios {
  set_time_limit(5m)
  seed = each(0..30)
  play(() => {
    var rng = random.new(seed), forms = Map<Text, List<Form>>()
    (ann, ids) = ann_with_five_classes()
    office = office_of(ann)
    for step in 0..38 {
      if step == 0 or rng.below(8) == 0 {
        confirm_notice(ann)
        for card in cards_for(ann) { forms[card.class.id] = [form_of(card, step)] }
      }

      action = her_actions[rng.below(her_actions.size)]
      _ = try_action(action, ids[rng.below(ids.size)], rng.below(6), ann, office)
      morning = morning_of(ann)
      entered = morning.entered.flat_map(vase => vase.stems.map(stem => stem.number))
      for vase in morning.entered {
        forms[vase.class.id] = [Form { numbers: vase.stems.map(stem => stem.number), step }]
      }

      var expected = List<(Int, List<Int>, List<Int>)>(), replans = Set<Int>()
      for card in morning.proposals {
        now = form_of(card, step)
        edit had = forms.get_or_insert(card.class.id, [])
        if action is not :enter | :withdraw | :let_go and had.all(it => it.numbers.is_empty()) {
          had.clear()
        }

        if had.last()?.numbers != now.numbers { had.push(now) }

        take_out = List.filled_by(40, i => Int(i)).filter(number => {
          had.any(it => it.numbers.has(number)) and not (now.numbers + entered).has(number)
        })

        put_in = now.numbers.filter(number => had.any(it => not it.numbers.has(number)))
        if take_out.is_empty() and put_in.is_empty() { continue }
        expected.push((card.class.details.number, take_out, put_in))
        for form in had[1..] { replans.add(form.step) }
      }

      expect moves_for(ann) == expected
      expect changes_for(ann).any(change => change.may_be_begun) == (replans.size > 1)
    }
  })
}
