import calls { Edit }
import random
import test_tabs { css }
import server/scenarios { becomes_true, kill, start }
import ../share/notice { Check }
import ../share/requirement { Mix, Requirement }
import ../share/stem
import ./classes { ClassDetails, Status }
import ./ranking
import ./vases { Proposal }
import ./helpers/ann { ann_with, ann_with_graded, ann_with_two_vases }
import ./helpers/benches { matching }
import ./helpers/grower {
  Grower, cards_for, changes_for, confirm_notice, confirming, enter_vase, is_warned, keep_vase,
  morning_of, moves_for, notice_for, notice_sent_to, office_of, proposed, rank, remarks_on,
  withdraw_vase,
}
import ./helpers/office { Office }
import ./helpers/scenes { each_order, play, race }
import ./helpers/steps { Action, choose_for, try_action, usual_actions }

test "she's told every stem to move, until she says that she has" with scenarios, test_tabs {
  play(() => {
    (ann, _, _) = ann_with_two_vases(Office())
    ann.cut(1, "Peace")
    tab = ann.open("/roses")
    expect tab.count(css("nav .badge")) == 0
    tab.click("Grade stem 1 full bloom")
    tab.click("Discard stem 4")
    expect tab.texts(css("nav .badge")) == ["2"]

    tab.click(css("nav a:first-child"))
    expect tab.texts(css(".replanned li")) == [
      "Class 2: take out Peace #1, and put in Peace #7.",
      "Class 1: this can't be filled now, so take out Peace #3, Elina #4, and Gemini #5.",
    ]
    tab.click("I've moved them")
    expect tab.count(css(".replanned")) == 0 and tab.count(css("nav .badge")) == 0

    // Stem 7 is in the vase now, so stem 1 doesn't get its place back.
    ann.regrade(1, :perfect)
    expect proposed(ann) == [(2, [2, 7]), (1, [])] and changes_for(ann).is_empty()
  })
}

test "a vase that a closing class made possible is followed too" with scenarios {
  play(() => {
    office = Office()
    (ann, pair, _) = ann_with_two_vases(office)
    ann.discard(3)
    confirm_notice(ann)
    office.set_status(pair, :closed)
    expect proposed(ann) == [(1, [1, 4, 5])] and moves_for(ann) == [(1, [], [1, 4, 5])]

    // She may not have filled it yet.
    ann.regrade(1, :blown)
    expect moves_for(ann) == [(1, [1], [2, 4, 5])]
  })
}

test "she's told when one closing class gives her a vase, and when the next one changes it"
    with scenarios, test_tabs {
  play(() => {
    office = Office()
    ids = [1, 2, 3].map(number => office.publish(number, 2, :perfect, :matching))
    ann = Grower("ann", office)
    for variety in ["Peace", "Elina"] { ann.cut(2, variety) }
    rank(ann, ids)
    office.set_status(ids[1], :closed)
    expect proposed(ann) == [(1, [1, 2]), (3, [3, 4])]

    office.set_status(ids[0], :closed)
    expect proposed(ann) == [(3, [1, 2])]
    expect ann.open("").texts(css(".replanned li")) == ["Class 3: put in Peace #1 and Peace #2."]
  })
}

test "she's told when a reopened class takes back its stems" with scenarios {
  play(() => {
    office = Office()
    (ann, pair, _) = ann_with_two_vases(office)
    bud = office.publish(3, 1, :bud, :matching)
    rank(ann, [bud])
    ann.discard(3)
    confirm_notice(ann)
    office.set_status(pair, :closed)
    enter_vase(ann, bud)
    office.set_status(pair, :open)
    expect moves_for(ann) == [(2, [], [1]), (1, [1, 4, 5], [])]
  })
}

test "a reopened class's vase has lost a stem that she entered without confirming the replan"
    with scenarios {
  play(() => {
    office = Office()
    (ann, pair, trio) = ann_with_two_vases(office)
    office.set_status(pair, :closed)
    ann.discard(3)
    expect moves_for(ann) == [(1, [3], [1])]
    enter_vase(ann, trio)
    ann.cut(1, "Peace")
    office.set_status(pair, :open)
    expect moves_for(ann) == [(2, [], [7])]
  })
}

test "she's told when the secretary changes what a class calls for" with scenarios, test_tabs {
  play(() => {
    office = Office()
    (ann, _, trio) = ann_with_two_vases(office)
    tab = ann.open("")
    office.resize(trio, 2)
    expect becomes_true(
      15s,
      () => tab.texts(css(".replanned li")) == ["Class 1: take out Gemini #5."],
    )
  })
}

test "she can't confirm a replan that she hasn't seen, and entering a vase settles it"
    with scenarios {
  play(() => {
    (ann, pair, _) = ann_with_two_vases(Office())
    ann.cut(2, "Peace")
    ann.discard(1)
    stale = confirming(ann)
    ann.discard(2)
    expect ann.client.send(stale) fails e and e.message.contains("another replan")
    enter_vase(ann, pair)
    expect changes_for(ann).is_empty()
  })
}

test "once she has entered a stem, she isn't told to take it out of a vase" with scenarios {
  play(() => {
    (ann, pair, _) = ann_with_two_vases(Office())
    ann.regrade(1, :blown)
    expect moves_for(ann) == [(2, [1], [3]), (1, [3, 4, 5], [])]
    enter_vase(ann, pair)
    expect moves_for(ann) == [(1, [4, 5], [])]
  })
}

// ## Replans that she hasn't confirmed

const caution = "You may have made some of these moves already."

test "a second notice undoes the moves of the first, in case she made them"
    with scenarios, test_tabs {
  play(() => {
    (ann, _) = ann_with([(4, "Peace")], [(3, :matching), (1, :matching)])
    ann.regrade(1, :blown)
    expect moves_for(ann) == [(1, [1], [4]), (2, [4], [])]
    ann.cut(1, "Peace")
    expect proposed(ann) == [(1, [2, 3, 5]), (2, [4])]
    expect notice_for(ann) == [
      "Class 1: take out Peace #1 and Peace #4, and put in Peace #5.",
      "Class 2: put in Peace #4.",
      caution,
    ]
  })
}

test "a notice covers the replans since she last confirmed, even after a restart"
    with scenarios, test_tabs {
  confirms = each(false, true)
  play(() => {
    (ann, _) = ann_with([(5, "Peace")], [(3, :matching)])
    ann.regrade(1, :blown)
    expect notice_for(ann) == ["Class 1: take out Peace #1, and put in Peace #4."]
    if confirms { confirm_notice(ann) }
    ann.regrade(4, :blown)
    expected: List<Text> = if confirms {
      ["Class 1: take out Peace #4, and put in Peace #5."]
    } else {
      ["Class 1: take out Peace #1 and Peace #4, and put in Peace #5.", caution]
    }

    expect notice_for(ann) == expected
    kill()
    start([])
    expect notice_for(ann) == expected
  })
}

test "a vase that changed and changed back has a line, until she confirms or enters it"
    with scenarios, test_tabs {
  button = each("I've moved them", "Enter class 1")
  play(() => {
    (ann, _) = ann_with([(4, "Peace")], [(3, :matching)])
    ann.regrade(1, :blown)
    ann.regrade(1, :perfect)
    expect proposed(ann) == [(1, [1, 2, 3])]
    expect notice_for(ann) == ["Class 1: take out Peace #4, and put in Peace #1.", caution]
    tab = ann.open("")
    tab.click(button)
    expect tab.count(css(".replanned")) == 0 and changes_for(ann).is_empty()
  })
}

test "replans of two different vases add the sentence, until she enters one of them"
    with scenarios, test_tabs {
  play(() => {
    (ann, ids) = ann_with([(5, "Peace")], [(1, :matching), (1, :matching)])
    ann.regrade(1, :blown)
    ann.cut(1, "Peace")
    first = "Class 1: take out Peace #1, and put in Peace #3."
    expect notice_for(ann) == [first]
    ann.regrade(2, :blown)
    expect notice_for(ann) == [first, "Class 2: take out Peace #2, and put in Peace #4.", caution]
    enter_vase(ann, ids[1])
    expect notice_for(ann) == [first]
  })
}

test "a reopened class is told to take back a stem that she may have moved out of it"
    with scenarios {
  play(() => {
    office = Office()
    (ann, pair, _) = ann_with_two_vases(office)
    office.set_status(pair, :closed)
    ann.regrade(3, :full)
    expect moves_for(ann) == [(1, [3], [1])]
    ann.regrade(3, :perfect)
    office.set_status(pair, :open)
    expect moves_for(ann) == [(2, [], [1]), (1, [1], [3])]
  })
}

test "a bench that was saved with no histories has its notice from the vases on record" {
  var own = Bench { arranged: Map.of([0], _ => (Text("cup"), [1, 2].list())) }
  own.add_stems("Peace", :pink, :perfect, 3)
  details = ClassDetails { number: 1, title: "Cup", requirement: matching(2) }
  class = ShownClass { id: "cup", details, status: :open, revision: 0 }
  expect changes_in(own, [PlannedVase { class, stems: own.numbered([1, 2]) }], []).is_empty()
  expect changes_in(own, [PlannedVase { class, stems: own.numbered([2, 3]) }], [])
    == [Change { class, take_out: own.numbered([1]), put_in: own.numbered([3]), is_left: true }]
}

// ## When the classes change more than once

const warning = "The classes changed more than once, so check every vase against its card."

const three_singles: List<(Int, Mix)> = [(1, :matching), (1, :matching), (1, :matching)]

test "after two closings she's told to check every vase, until she confirms"
    with scenarios, test_tabs {
  play(() => {
    (ann, ids) = ann_with_graded("P+PP-", three_singles)
    office = office_of(ann)
    office.set_status(ids[0], :closed)
    expect notice_for(ann) == [
      "Class 2: take out Peace #2, and put in Peace #1 (Outstanding).",
      "Class 3: take out Peace #3 (Fair), and put in Peace #2.",
    ]

    office.set_status(ids[1], :closed)
    expect proposed(ann) == [(3, [1])] and notice_for(ann).has(warning)
    ann.cut(1, "Peace", :bud)
    expect notice_for(ann).has(warning)
    kill()
    start([])
    expect notice_for(ann).has(warning)

    tab = ann.open("")
    tab.click("I've moved them")
    expect tab.count(css(".replanned")) == 0
  })
}

test "if she confirms between two closings, the moves are enough" with scenarios, test_tabs {
  play(() => {
    (ann, ids) = ann_with_graded("P+PP-", three_singles)
    office = office_of(ann)
    office.set_status(ids[0], :closed)
    confirm_notice(ann)
    office.set_status(ids[1], :closed)
    expect notice_for(ann) == ["Class 3: take out Peace #2, and put in Peace #1 (Outstanding)."]
  })
}

test "a class that closes and reopens leaves a notice with no moves, if she has ranked it"
    with scenarios, test_tabs {
  play(() => {
    (ann, ids) = ann_with_graded("P+P", three_singles[..2])
    office = office_of(ann)
    office.close_and_reopen(office.publish(3, 1, :perfect, :matching))
    was = office.class(ids[1]).details
    retitled = ClassDetails { ..was, title: "Shield" }
    _ = office.secretary.send(Server.classes.update(ids[1], Edit.of(was, retitled)))
    expect ann.open("").count(css(".replanned")) == 0

    office.close_and_reopen(ids[0])
    expect proposed(ann) == [(1, [1]), (2, [2])] and notice_for(ann) == [warning]
    tab = ann.open("")
    expect tab.texts(css("nav .badge")) == ["!"]
    tab.click("I've moved them")
    expect tab.count(css(".replanned, nav .badge")) == 0

    for id in ids { office.set_status(id, :closed) }
    expect ann.open("").count(css(".vase, .replanned, nav .badge")) == 0
  })
}

test "she can't confirm if the warning has appeared since she saw the notice" with scenarios {
  play(() => {
    (ann, ids) = ann_with_graded("PPP", three_singles[..2])
    ann.regrade(1, :blown)
    (stale, moves) = (confirming(ann), moves_for(ann))
    office_of(ann).close_and_reopen(ids[1])
    expect moves_for(ann) == moves
    expect ann.client.send(stale) fails e and e.message.contains("another replan")
    expect is_warned(ann)
  })
}

test "when confirming races a second closing, she's warned just if it's refused" with scenarios {
  order = each_order(2)
  play(() => {
    (ann, ids) = ann_with_graded("P+PP-", three_singles)
    office = office_of(ann)
    office.set_status(ids[0], :closed)
    closing = Server.classes.set_status(Seen.of([office.class(ids[2])].list()), :closed)
    racing = [(ann.client, confirming(ann)), (office.secretary, closing)]
    replies = simulate(only: [], () => race(order, i => racing[i].0.post_call(racing[i].1)))
    expect replies[1].status() == 200
    expect is_warned(ann) == (replies[0].status() != 200)
  })
}

test "two classes that close together are two changes, and so is one that closes and is removed"
    with scenarios {
  is_removed = each(false, true)
  play(() => {
    (ann, ids) = ann_with_graded("PPP", three_singles)
    office = office_of(ann)
    closing = ids[..if is_removed { 1 } else { 2 }].map(id => office.class(id))
    office.secretary.send(Server.classes.set_status(Seen.of(closing), :closed))
    if is_removed { office.remove(ids[0]) }
    expect is_warned(ann)
  })
}

test "a class's changes count if she hadn't entered it at the time" with scenarios {
  play(() => {
    (ann, ids) = ann_with_graded("PP", three_singles[..2])
    office = office_of(ann)
    office.close_and_reopen(ids[0])
    enter_vase(ann, ids[0])
    expect is_warned(ann)

    confirm_notice(ann)
    office.close_and_reopen(ids[0])
    expect not is_warned(ann)
    withdraw_vase(ann, ids[0])
    expect not is_warned(ann)
  })
}

test "a class that was closed when she checked every vase is to be checked once it reopens"
    with scenarios, test_tabs {
  button = each("I've moved them", "Enter class 1")
  play(() => {
    (ann, ids) = ann_with_graded("P+PP-", three_singles)
    office = office_of(ann)
    office.set_status(ids[0], :closed)

    // She moves stem 1 out of class 1's vase, and has no card to check that one against.
    expect proposed(ann) == [(2, [1]), (3, [2])]
    office.set_status(ids[1], :closed)
    office.set_status(ids[2], :closed)
    rank(ann, [office.publish(4, 1, :bud, :matching)])
    expect notice_for(ann) == [warning]
    for _ in 0..2 { confirm_notice(ann) }
    expect ann.open("").count(css(".replanned")) == 0

    stale = confirming(ann)
    office.set_status(ids[0], :open)
    expect ann.client.send(stale) fails e and e.message.contains("another replan")
    ann.cut(1, "Peace", :full)
    expect notice_for(ann)
      == ["Class 1 was closed when you checked your vases, so check it against its card."]

    tab = ann.open("")
    tab.click(button)
    expect tab.count(css(".replanned")) == 0
    if button == "Enter class 1" { withdraw_vase(ann, ids[0]) }
    expect notice_for(ann).is_empty()
  })
}

type Meanwhile = nothing | refused_change | saved_change

test "a requirement that changes and changes back warns her, unless she saved a change between"
    with scenarios, test_tabs {
  meanwhile = each(Meanwhile.all)
  play(() => {
    (ann, ids) = ann_with_graded("PPP", three_singles[..2])
    office = office_of(ann)
    office.resize(ids[0], 2)
    expect moves_for(ann) == [(1, [], [3])]
    match meanwhile {
      :nothing => {}
      :refused_change => expect ann.regrade(9, :blown) fails e and e.kind is :not_found
      :saved_change => ann.cut(1, "Peace", :bud)
    }

    office.resize(ids[0], 1)
    expect proposed(ann) == [(1, [1]), (2, [2])]
    expected: List<Text> = if meanwhile is :saved_change {
      ["Class 1: take out Peace #3.", caution]
    } else {
      [warning]
    }

    expect notice_for(ann) == expected
  })
}

test "a reopened class's sentence goes if she drops it, and a new warning takes its place"
    with scenarios, test_tabs {
  is_dropping = each(false, true)
  play(() => {
    (ann, ids) = ann_with_graded("P+PP-", three_singles)
    office = office_of(ann)
    for id in ids[..2] { office.set_status(id, :closed) }
    confirm_notice(ann)
    office.set_status(ids[0], :open)
    expect moves_for(ann) == [(1, [], [1]), (3, [1], [2])]
    expect notice_sent_to(ann).check == :reopened([1])

    if is_dropping {
      ann.client.send(Server.ranking.remove(ids[0]))
      expect moves_for(ann) == [(3, [2], [1])] and notice_sent_to(ann).check is :nothing
    } else {
      office.set_status(ids[1], :open)
      expect proposed(ann) == [(1, [1]), (2, [2]), (3, [3])] and is_warned(ann)
    }
  })
}

test "her choice and the warning outlast a restart, and a reopening" with scenarios, test_tabs {
  play(() => {
    (ann, ids) = ann_with_graded("P+PP-E-", three_singles)
    keep_vase(ann, ids[2])
    for id in ids[..2] { office_of(ann).set_status(id, :closed) }
    kill()
    start([])
    expect proposed(ann) == [(3, [3])]
    expect remarks_on(ann, 3) == ["Your choice"] and notice_for(ann) == [warning]

    office_of(ann).set_status(ids[0], :open)
    expect proposed(ann) == [(1, [1]), (3, [3])]
    expect remarks_on(ann, 3) == ["Your choice"] and notice_for(ann) == [warning]
  })
}

// ## A grower who does just as she's told

// By class id, the numbers of the stems that are really standing in each of her vases.
data Trestle { vases: Map<Text, List<Int>> = Map() }

fn Trestle.holding(self, class_id: Str) -> List<Int> { (@vases.get(class_id) else []).sorted() }

fn Trestle.take_out(edit self, class_id: Str, stems: [Stem]) {
  for stem in stems {
    expect @holding(class_id).has(stem.number)
    @vases[class_id].retain(number => number != stem.number)
  }
}

fn Trestle.put_in(edit self, class_id: Str, stems: [Stem]) {
  for stem in stems {
    expect not @holding(class_id).has(stem.number)
    @move_to(class_id, stem)
  }
}

// She fetches the stem from wherever it is.
fn Trestle.move_to(edit self, class_id: Str, stem: Stem) {
  for id in @vases.keys() { @vases[id].retain(number => number != stem.number) }
  @vases.get_or_insert(class_id, []).push(stem.number)
}

// She follows the notice, and fills any vase that's still empty as its card shows. She never looks
// at the cards of the others, so the notice has to be enough to keep those right.
fn Trestle.follow(edit self, grower: Grower) {
  told = changes_for(grower)
  for change in told { @take_out(change.class.id, change.take_out) }
  for change in told { @put_in(change.class.id, change.put_in) }
  if not told.is_empty() { confirm_notice(grower) }

  cards = cards_for(grower)
  for card in cards {
    if @holding(card.class.id).is_empty() { @put_in(card.class.id, card.stems) }
  }

  for card in cards {
    expect @holding(card.class.id) == card.stems.map(stem => stem.number)
  }
}

// Ann has six stems for five classes, each of which calls for a matching pair.
fn ann_with_five_classes(office: Office) -> (Grower, List<Text>) {
  ids = [1, 2, 3, 4, 5].map(number => office.publish(number, 2, :perfect, :matching))
  ann = Grower("ann", office)
  for (count, variety) in [(3, "Peace"), (3, "Elina")] { ann.cut(count, variety) }
  rank(ann, ids)
  (ann, ids)
}

// The secretary's changes come up more often, since it's a run of those that's hard to follow.
const weighted_actions: List<Action> = usual_actions + [:close, :close, :reopen, :resize]

test "whoever changes the plan, a grower who follows the notices has the vases on her cards"
    with scenarios {
  set_time_limit(5m)
  seed = each(0..60)
  play(() => {
    var rng = random.new(seed), trestle = Trestle {}
    office = Office()
    (ann, ids) = ann_with_five_classes(office)
    trestle.follow(ann)

    for _ in 0..25 {
      (action, id) = (weighted_actions[rng.below(weighted_actions.size)], ids[rng.below(ids.size)])
      _ = try_action(action, id, rng.below(6), ann, office)
      trestle.follow(ann)
    }
  })
}

// ## A grower who makes some of the moves, and seldom confirms

// She makes each move with this chance. One that she has made already does nothing.
fn Trestle.make_moves(edit self, told: [Change], percent: Int, seed: Int) {
  var rng = random.new(seed)
  for change in told {
    for stem in change.take_out {
      if rng.below(100) >= percent { continue }
      @vases.get_or_insert(change.class.id, []).retain(number => number != stem.number)
    }

    for stem in change.put_in {
      if rng.below(100) < percent { @move_to(change.class.id, stem) }
    }
  }
}

fn Trestle.fill(edit self, class_id: Str, stems: [Stem]) {
  @vases[class_id] = []
  for stem in stems { @move_to(class_id, stem) }
}

// She only goes by a card to enter its vase, or when her own change has made a new one appear.
// `told` has the notices from before and after the action.
fn Trestle.go_by_cards(
  edit self,
  action: Action,
  class_id: Str,
  before: [Proposal],
  after: [Proposal],
  told: [Change],
) {
  for card in before {
    if action is :enter and card.class.id == class_id { @fill(class_id, card.stems) }
    is_told = told.any(change => change.class.id == card.class.id)
    if action.kind is :bench_change and card.stems.is_empty() and not is_told {
      now = after.first_where(it => it.class == card.class) else panic("it's still open")
      @put_in(card.class.id, now.stems)
    }
  }
}

test "whichever moves she has made, the latest notice leaves her with the vases on her cards"
    with scenarios {
  set_time_limit(5m)
  seed = each(0..60)
  play(() => {
    var rng = random.new(seed), trestle = Trestle {}, was_secretary = false
    office = Office()
    (ann, ids) = ann_with_five_classes(office)
    trestle.follow(ann)

    for _ in 0..35 {
      (action, id) = (usual_actions[rng.below(usual_actions.size)], ids[rng.below(ids.size)])
      (shown, told_before) = (cards_for(ann), changes_for(ann))
      is_secretary = action.kind is :class_change

      // The plan between two of the secretary's changes only counts if Ann makes one between them.
      if is_secretary and was_secretary { ann.cut(1, "Pascali", :bud) }
      if not try_action(action, id, rng.below(6), ann, office) { continue }
      was_secretary = is_secretary
      (cards, told) = (cards_for(ann), changes_for(ann))
      trestle.go_by_cards(action, id, shown, cards, told_before + told)

      var finished = copy trestle
      finished.make_moves(told, 100, 0)
      for card in cards {
        expect finished.holding(card.class.id) == card.stems.map(stem => stem.number)
      }

      trestle.make_moves(told, [0, 50, 100][rng.below(3)], rng.below(1000))
      match rng.below(8) {
        0 => {
          confirm_notice(ann)
          (trestle, was_secretary) = (finished, false)
        }
        1..=3 => if choose_for(ann, id, may_take: rng.below(3) > 0) is some(chosen) {
          trestle.fill(id, chosen)
          was_secretary = false
        }
        else => {}
      }
    }
  })
}

// ## A secretary who makes one change after another

test "whatever the secretary changes, the notice has every move or tells her to check"
    with scenarios {
  set_time_limit(5m)
  seed = each(0..60)
  play(() => {
    var rng = random.new(seed), trestle = Trestle {}
    office = Office()
    (ann, _) = ann_with_five_classes(office)
    trestle.follow(ann)

    for _ in 0..35 {
      ids = office.class_ids()
      (action, id) = (busy_actions[rng.below(busy_actions.size)], ids[rng.below(ids.size)])
      (shown, told_before) = (cards_for(ann), changes_for(ann))
      if not try_action(action, id, rng.below(6), ann, office) { continue }
      (cards, Notice { changes: told, check }) = (cards_for(ann), notice_sent_to(ann))
      to_check = cards.filter(card => is_to_be_checked(card, check))
      trusted = shown.filter(card => not to_check.any(other => other.class.id == card.class.id))
      trestle.go_by_cards(action, id, trusted, cards, told_before + told)

      var finished = copy trestle
      finished.make_moves(told, 100, 0)
      for card in to_check { finished.fill(card.class.id, card.stems) }
      for card in cards {
        expect finished.holding(card.class.id) == card.stems.map(stem => stem.number)
      }

      match rng.below(4) {
        0 => trestle.make_moves(told, 50, rng.below(1000))
        1 => trestle = finished
        2 if not cards.is_empty() => {
          confirm_notice(ann)
          trestle = finished
        }
        else => {}
      }
    }
  })
}

fn is_to_be_checked(card: Proposal, check: Check) -> Bool {
  check is :every_vase or (check is :reopened(numbers) and numbers.has(card.class.details.number))
}

const busy_actions: List<Action> = weighted_actions + [:close, :reopen, :reopen, :resize, :remove]

// The status and the requirement of each class that she hasn't entered. She has ranked them all.
fn unentered_classes(ann: Grower) -> List<(Text, Status, Requirement)> {
  morning = morning_of(ann)
  waiting = morning.proposals.map(card => card.class) + morning.missed
  waiting.map(class => (class.id, class.status, class.details.requirement))
}

test "she's warned just from the second change in a row until she confirms, if she has a card"
    with scenarios {
  set_time_limit(5m)
  seed = each(0..30)
  play(() => {
    var rng = random.new(seed), in_a_row = 0, is_due = false
    office = Office()
    (ann, _) = ann_with_five_classes(office)

    for _ in 0..35 {
      ids = office.class_ids()
      (action, id) = (busy_actions[rng.below(busy_actions.size)], ids[rng.below(ids.size)])
      before = unentered_classes(ann)
      if not try_action(action, id, rng.below(6), ann, office) { continue }
      after = unentered_classes(ann)
      is_secretary = action.kind is :class_change
      in_a_row = if is_secretary { in_a_row + before.count(it => not after.has(it)) } else { 0 }
      is_due = is_due or in_a_row >= 2
      expect is_warned(ann) == (is_due and not cards_for(ann).is_empty())

      if rng.below(4) == 0 {
        confirm_notice(ann)
        (in_a_row, is_due) = (0, false)
      }
    }
  })
}

// ## Against a plain list of each vase's forms

// `step` says which of her changes gave the vase these stems.
data Form { numbers: List<Int>, step: Int }

fn form_of(card: Proposal, step: Int) -> Form {
  Form { numbers: card.stems.map(stem => stem.number), step }
}

const her_actions: List<Action> = [
  :cut, :regrade, :regrade, :mark, :keep, :let_go, :rank_last, :enter, :withdraw,
]

test "a notice has just the moves that its vases' forms call for" with scenarios {
  set_time_limit(5m)
  seed = each(0..30)
  play(() => {
    var rng = random.new(seed), forms = Map<Text, List<Form>>()
    office = Office()
    (ann, ids) = ann_with_five_classes(office)
    for step in 0..38 {
      if step == 0 or rng.below(8) == 0 {
        confirm_notice(ann)
        for card in cards_for(ann) { forms[card.class.id] = [form_of(card, step)] }
      }

      action = her_actions[rng.below(her_actions.size)]
      _ = try_action(action, ids[rng.below(ids.size)], rng.below(6), ann, office)
      morning = morning_of(ann)
      entered = morning.entered.flat_map(vase => vase.stems.map(stem => stem.number))
      for vase in morning.entered {
        forms[vase.class.id] = [Form { numbers: vase.stems.map(stem => stem.number), step }]
      }

      var expected = List<(Int, List<Int>, List<Int>)>(), replans = Set<Int>()
      for card in morning.proposals {
        now = form_of(card, step)
        edit had = forms.get_or_insert(card.class.id, [])
        if action is not :enter | :withdraw | :let_go and had.all(it => it.numbers.is_empty()) {
          had.clear()
        }

        if had.last()?.numbers != now.numbers { had.push(now) }

        take_out = List.filled_by(40, i => Int(i)).filter(number => {
          had.any(it => it.numbers.has(number)) and not (now.numbers + entered).has(number)
        })

        put_in = now.numbers.filter(number => had.any(it => not it.numbers.has(number)))
        if take_out.is_empty() and put_in.is_empty() { continue }
        expected.push((card.class.details.number, take_out, put_in))
        for form in had[1..] { replans.add(form.step) }
      }

      expect moves_for(ann) == expected
      expect changes_for(ann).any(change => change.may_be_begun) == (replans.size > 1)
    }
  })
}
