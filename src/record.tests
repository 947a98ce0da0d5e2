import random
import test_tabs
import server/scenarios
import ../share/requirement { Mix }
import ../share/stem { Quality }
import ./filling
import ./fineness { Fineness, fineness_of }
import ./main { play }
import ./ranking
import ./vases { Morning, Proposal }
import ./helpers/ann { ann_with, ann_with_graded }
import ./helpers/benches { Situation }
import ./helpers/grower {
  Grower, confirm_notice, enter_vase, keep_vase, let_app_choose, morning_of, moves_for, notice_for,
  office_of, proposed, withdraw_vase,
}
import ./helpers/steps { Action, Step }

const two_singles: List<(Int, Mix)> = [(1, :matching), (1, :matching)]

test "entering a vase leaves another's card and line as they were" with scenarios, test_tabs {
  play(() => {
    (ann, ids) = ann_with_graded("EPE+GG", two_singles)
    expect proposed(ann) == [(1, [3]), (2, [1])]
    ann.regrade(1, :blown)
    expect proposed(ann) == [(1, [3]), (2, [2])]
    enter_vase(ann, ids[0])
    expect proposed(ann) == [(2, [2])]
    expect notice_for(ann) == ["Class 2: take out Elina #1, and put in Peace #2."]
  })
}

test "withdrawing a vase leaves another's card and line as they were" with scenarios {
  play(() => {
    (ann, ids) = ann_with_graded("EPE+GG", two_singles)
    enter_vase(ann, ids[0])
    ann.regrade(1, :blown)
    expect moves_for(ann) == [(2, [1], [4])]
    withdraw_vase(ann, ids[0])
    expect proposed(ann) == [(1, [3]), (2, [4])] and moves_for(ann) == [(2, [1], [4])]
  })
}

test "keeping a vase leaves another's card as it was" with scenarios {
  play(() => {
    (ann, ids) = ann_with_graded("PPPE+", two_singles)
    expect proposed(ann) == [(1, [4]), (2, [1])]
    ann.client.send(Server.ranking.move(ids[1], ids[0]))
    before = proposed(ann)
    expect before[0] == (2, [4])
    keep_vase(ann, ids[1])
    expect proposed(ann) == before
  })
}

test "letting the app choose takes a spare stem, and not another vase's that's just like it"
    with scenarios {
  play(() => {
    (ann, ids) = ann_with_graded("EG", two_singles)
    keep_vase(ann, ids[0])
    ann.cut(2, "Peace", quality: :outstanding)
    expect proposed(ann) == [(1, [1]), (2, [3])]
    let_app_choose(ann, ids[0])
    expect proposed(ann) == [(1, [4]), (2, [3])]
  })
}

test "such a press doesn't confirm the rest, so undoing a regrade still puts its stem back"
    with scenarios {
  is_entering = each(false, true)
  play(() => {
    (ann, ids) = ann_with_graded("PPP", two_singles)
    ann.regrade(2, :blown)
    if is_entering { enter_vase(ann, ids[0]) } else { keep_vase(ann, ids[0]) }
    expect proposed(ann).last() == (2, [3])
    ann.regrade(2, :perfect)
    expect proposed(ann).last() == (2, [2])
  })
}

// ## On drawn benches

const buttons: List<Action> = [:enter, :keep, :let_go, :withdraw, :choose]

// Brings about a replan, which she doesn't confirm.
fn unsettle(ann: Grower, seed: Int) {
  var rng = random.new(seed)
  morning = morning_of(ann)
  placed = morning.proposals.flat_map(card => card.stems)
  if placed.is_empty() { return }
  (stem, card) =
    (placed[rng.below(placed.size)], morning.proposals[rng.below(morning.proposals.size)])
  match rng.below(8) {
    0..=2 => ann.regrade(stem.number, :blown)
    3 | 4 => ann.mark(stem.number, Quality.all[(Int(stem.quality) + 1 + rng.below(2)) % 3])
    5 => ann.client.send(Server.ranking.move(card.class.id, none))
    6 => office_of(ann).set_status(card.class.id, :closed)
    else => for class in morning.missed { office_of(ann).set_status(class.id, :open) }
  }
}

// Returns none if no vase has this button.
fn drawn_press(button: Action, morning: Morning, seed: Int) -> Step? {
  if button is :withdraw {
    return Step { action: button, class_id: (try morning.entered.first()).class.id }
  }

  var rng = random.new(seed)
  var cards = morning.proposals.filter(card => {
    not card.stems.is_empty() and (card.is_her_choice or button is not :let_go)
  })

  rng.shuffle(edit cards)
  class = (try cards.first()).class
  var offered = morning.proposals.flat_map(card => card.stems) + morning.spare
  rng.shuffle(edit offered)
  chosen = numbers_of(filling.fill(class.details.requirement, offered))
  Step { action: button, class_id: class.id, chosen }
}

fn merits_of(cards: [Proposal]) -> List<(Int, Fineness)> {
  cards.map(card => (Int(card.stems.size), fineness_of(card.stems)))
}

// Whether a plan that's just as good could have left the vase at this rank as it was, along with
// every other that hasn't changed. `had` has each class's stems from before.
fn has_changed_for_nothing(
  rank: Int,
  had: Map<Text, List<Stem>>,
  now: Morning,
  all: [Stem],
) -> Bool {
  cards = now.proposals
  var own = Bench { stems: all.list() }
  for at, card in cards {
    if card.is_her_choice or card.stems == had.get(card.class.id) { own.choose("{at}", card.stems) }
  }

  own.choose("{rank}", had.get(cards[rank].class.id) else [])
  ranked = cards.map(card => card.class.details.requirement)
  other = Situation { bench: own, entered: now.entered.flat_map(it => it.stems), ranked }.cards()
  merits_of(other) == merits_of(cards)
    and other.count(card => card.is_her_choice)
      == own.chosen.count(id => not own.arranged_for(id).is_empty())
}

test "on up to 30 stems and 8 classes, no button on one vase changes another for nothing"
    with scenarios {
  set_time_limit(5m)

  // On the last two, a choice takes from a vase whose record is out of date, or has just that stem.
  seed = each(List.filled_by(60, i => Int(i)) + [245, 829])
  play(() => {
    var rng = random.new(seed)
    (ann, _) = ann_with([], List.filled_by(8, _ => (1 + rng.below(4), Mix.all[rng.below(2)])))
    for _ in 0..18 + rng.below(13) {
      ann.cut(
        1,
        "Rose {rng.below(6)}",
        quality: Quality.all.get(rng.below(3 + seed % 8)) else :good,
      )
    }

    office = office_of(ann)
    for round in 0..20 {
      if round % 6 == 0 { confirm_notice(ann) }
      unsettle(ann, rng.below(1000))
      (before, button) = (morning_of(ann), buttons[rng.below(buttons.size)])
      press = drawn_press(button, before, rng.below(1000)) else continue
      _ = press.carry_out(ann, office) catch e {
        expect button is :choose and e.message.contains("ranked it")
        continue
      }

      var had = Map.of(before.proposals, card => (card.class.id, card.stems))
      for vase in before.entered { had[vase.class.id] = vase.stems }

      now = morning_of(ann)
      for rank, card in now.proposals {
        if card.class.id == press.class_id or card.stems == had[card.class.id] { continue }
        expect button is not :enter | :keep
        expect had[card.class.id].is_empty()
          or not has_changed_for_nothing(rank, had, now, ann.stems())
      }
    }
  })
}
