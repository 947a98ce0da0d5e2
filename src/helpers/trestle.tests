// A grower's real vases, which only change as she moves their stems by hand.
import random
import ../../share/notice { Check }
import ../../share/stem { Stem }
import ../replanning { Change }
import ../vases { Proposal }
import ./grower { Grower, cards_for, changes_for, confirm_notice, notice_sent_to }
import ./office { Office }
import ./steps { Action, try_action }

// By class id, the numbers of the stems that are really standing in each of her vases.
pub data Trestle { vases: Map<Text, List<Int>> = Map() }

fn Trestle.holding(self, class_id: Str) -> List<Int> { (@vases.get(class_id) else []).sorted() }

fn Trestle.take_out(edit self, class_id: Str, stems: [Stem]) {
  for stem in stems {
    expect @holding(class_id).has(stem.number)
    @vases[class_id].retain(number => number != stem.number)
  }
}

fn Trestle.put_in(edit self, class_id: Str, stems: [Stem]) {
  for stem in stems {
    expect not @holding(class_id).has(stem.number)
    @move_to(class_id, stem)
  }
}

// She fetches the stem from wherever it is.
fn Trestle.move_to(edit self, class_id: Str, stem: Stem) {
  for id in @vases.keys() { @vases[id].retain(number => number != stem.number) }
  @vases.get_or_insert(class_id, []).push(stem.number)
}

pub fn Trestle.fill(edit self, class_id: Str, stems: [Stem]) {
  @vases[class_id] = []
  for stem in stems { @move_to(class_id, stem) }
}

fn Trestle.expect_to_match(self, cards: [Proposal]) {
  for card in cards {
    expect @holding(card.class.id) == card.stems.map(stem => stem.number)
  }
}

// She follows the notice, and fills any vase that's still empty as its card shows. She never looks
// at the cards of the others, so the notice has to be enough to keep those right.
pub fn Trestle.follow(edit self, grower: Grower) {
  told = changes_for(grower)
  for change in told { @take_out(change.class.id, change.take_out) }
  for change in told { @put_in(change.class.id, change.put_in) }
  if not told.is_empty() { confirm_notice(grower) }

  cards = cards_for(grower)
  for card in cards {
    if @holding(card.class.id).is_empty() { @put_in(card.class.id, card.stems) }
  }

  @expect_to_match(cards)
}

// She makes each move with this chance. One that she has made already does nothing.
pub fn Trestle.make_moves(edit self, told: [Change], percent: Int, seed: Int) {
  var rng = random.new(seed)
  for change in told {
    for stem in change.take_out {
      if rng.below(100) >= percent { continue }
      @vases.get_or_insert(change.class.id, []).retain(number => number != stem.number)
    }

    for stem in change.put_in {
      if rng.below(100) < percent { @move_to(change.class.id, stem) }
    }
  }
}

// Tries an action, and expects that doing all that the notice then says would give her the vases on
// her cards. Returns the trestle as that would leave it, or none if nothing happened.
pub fn Trestle.go_through(
  edit self,
  action: Action,
  class_id: Str,
  pick: Int,
  ann: Grower,
  office: Office,
) -> Trestle? {
  (before, told_before) = (cards_for(ann), changes_for(ann))
  if not try_action(action, class_id, pick, ann, office) { return none }
  (cards, told) = (cards_for(ann), notice_sent_to(ann))
  to_check = cards.filter(card => is_to_be_checked(card, told.check))
  trusted = before.filter(card => not to_check.any(other => other.class.id == card.class.id))
  @go_by_cards(action, class_id, trusted, cards, told_before + told.changes)

  var finished = copy self
  finished.make_moves(told.changes, 100, 0)
  for card in to_check { finished.fill(card.class.id, card.stems) }
  finished.expect_to_match(cards)
  finished
}

fn is_to_be_checked(card: Proposal, check: Check) -> Bool {
  check is :every_vase or (check is :reopened(numbers) and numbers.has(card.class.details.number))
}

// She only goes by a card to enter its vase, or when her own change has made a new one appear.
// `told` has the notices from before and after the action.
fn Trestle.go_by_cards(
  edit self,
  action: Action,
  class_id: Str,
  before: [Proposal],
  after: [Proposal],
  told: [Change],
) {
  for card in before {
    if action is :enter and card.class.id == class_id { @fill(class_id, card.stems) }
    is_told = told.any(change => change.class.id == card.class.id)
    if action.kind is :bench_change and card.stems.is_empty() and not is_told {
      now = after.first_where(it => it.class == card.class) else panic("it's still open")
      @put_in(card.class.id, now.stems)
    }
  }
}
