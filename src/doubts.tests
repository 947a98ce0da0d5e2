import calls { Edit, Seen }
import random
import test_tabs { css }
import server/scenarios { kill, start }
import ../share/requirement { Mix, Requirement }
import ./classes { ClassDetails, Status }
import ./main { play }
import ./ranking
import ./helpers/ann { ann_with_five_classes, ann_with_graded }
import ./helpers/grower {
  Grower, cards_for, caution, confirm_notice, confirming, enter_vase, is_warned, keep_vase,
  morning_of, moves_for, notice_for, notice_sent_to, office_of, proposed, rank, remarks_on,
  withdraw_vase,
}
import ./helpers/races { each_order, race }
import ./helpers/steps { busy_actions, try_action }

const warning = "The classes changed more than once, so check every vase against its card."

const three_singles: List<(Int, Mix)> = [(1, :matching), (1, :matching), (1, :matching)]

test "after two closings she's told to check every vase, until she confirms"
    with scenarios, test_tabs {
  play(() => {
    (ann, ids) = ann_with_graded("P+PP-", three_singles)
    office = office_of(ann)
    office.set_status(ids[0], :closed)
    expect notice_for(ann) == [
      "Class 2: take out Peace #2, and put in Peace #1 (Outstanding).",
      "Class 3: take out Peace #3 (Fair), and put in Peace #2.",
    ]

    office.set_status(ids[1], :closed)
    expect proposed(ann) == [(3, [1])] and notice_for(ann).has(warning)
    ann.cut(1, "Peace", :bud)
    expect notice_for(ann).has(warning)
    kill()
    start([])
    expect notice_for(ann).has(warning)

    tab = ann.open("")
    tab.click("I've moved them")
    expect tab.count(css(".replanned")) == 0
  })
}

test "if she confirms between two closings, the moves are enough" with scenarios, test_tabs {
  play(() => {
    (ann, ids) = ann_with_graded("P+PP-", three_singles)
    office = office_of(ann)
    office.set_status(ids[0], :closed)
    confirm_notice(ann)
    office.set_status(ids[1], :closed)
    expect notice_for(ann) == ["Class 3: take out Peace #2, and put in Peace #1 (Outstanding)."]
  })
}

test "a class that closes and reopens leaves a notice with no moves, if she has ranked it"
    with scenarios, test_tabs {
  play(() => {
    (ann, ids) = ann_with_graded("P+P", three_singles[..2])
    office = office_of(ann)
    office.close_and_reopen(office.publish(3, 1, :perfect, :matching))
    was = office.class(ids[1]).details
    retitled = ClassDetails { ..was, title: "Shield" }
    _ = office.secretary.send(Server.classes.update(ids[1], Edit.of(was, retitled)))
    expect ann.open("").count(css(".replanned")) == 0

    office.close_and_reopen(ids[0])
    expect proposed(ann) == [(1, [1]), (2, [2])] and notice_for(ann) == [warning]
    tab = ann.open("")
    expect tab.texts(css("nav .badge")) == ["!"]
    tab.click("I've moved them")
    expect tab.count(css(".replanned, nav .badge")) == 0

    for id in ids { office.set_status(id, :closed) }
    expect ann.open("").count(css(".vase, .replanned, nav .badge")) == 0
  })
}

test "she can't confirm if the warning has appeared since she saw the notice" with scenarios {
  play(() => {
    (ann, ids) = ann_with_graded("PPP", three_singles[..2])
    ann.regrade(1, :blown)
    (stale, moves) = (confirming(ann), moves_for(ann))
    office_of(ann).close_and_reopen(ids[1])
    expect moves_for(ann) == moves
    expect ann.client.send(stale) fails e and e.message.contains("another replan")
    expect is_warned(ann)
  })
}

test "when confirming races a second closing, she's warned just if it's refused" with scenarios {
  order = each_order(2)
  play(() => {
    (ann, ids) = ann_with_graded("P+PP-", three_singles)
    office = office_of(ann)
    office.set_status(ids[0], :closed)
    closing = Server.classes.set_status(Seen.of([office.class(ids[2])].list()), :closed)
    racing = [(ann.client, confirming(ann)), (office.secretary, closing)]
    replies = simulate(only: [], () => race(order, i => racing[i].0.post_call(racing[i].1)))
    expect replies[1].status() == 200
    expect is_warned(ann) == (replies[0].status() != 200)
  })
}

test "two classes that close together are two changes, and so is one that closes and is removed"
    with scenarios {
  is_removed = each(false, true)
  play(() => {
    (ann, ids) = ann_with_graded("PPP", three_singles)
    office = office_of(ann)
    closing = ids[..if is_removed { 1 } else { 2 }].map(id => office.class(id))
    office.secretary.send(Server.classes.set_status(Seen.of(closing), :closed))
    if is_removed { office.remove(ids[0]) }
    expect is_warned(ann)
  })
}

test "a class's changes count if she hadn't entered it at the time" with scenarios {
  play(() => {
    (ann, ids) = ann_with_graded("PP", three_singles[..2])
    office = office_of(ann)
    office.close_and_reopen(ids[0])
    enter_vase(ann, ids[0])
    expect is_warned(ann)

    confirm_notice(ann)
    office.close_and_reopen(ids[0])
    expect not is_warned(ann)
    withdraw_vase(ann, ids[0])
    expect not is_warned(ann)
  })
}

test "a class that was closed when she checked every vase is to be checked once it reopens"
    with scenarios, test_tabs {
  button = each("I've moved them", "Enter class 1")
  play(() => {
    (ann, ids) = ann_with_graded("P+PP-", three_singles)
    office = office_of(ann)
    office.set_status(ids[0], :closed)

    // She moves stem 1 out of class 1's vase, and has no card to check that one against.
    expect proposed(ann) == [(2, [1]), (3, [2])]
    office.set_status(ids[1], :closed)
    office.set_status(ids[2], :closed)
    rank(ann, [office.publish(4, 1, :bud, :matching)])
    expect notice_for(ann) == [warning]
    for _ in 0..2 { confirm_notice(ann) }
    expect ann.open("").count(css(".replanned")) == 0

    stale = confirming(ann)
    office.set_status(ids[0], :open)
    expect ann.client.send(stale) fails e and e.message.contains("another replan")
    ann.cut(1, "Peace", :full)
    expect notice_for(ann)
      == ["Class 1 was closed when you checked your vases, so check it against its card."]

    tab = ann.open("")
    tab.click(button)
    expect tab.count(css(".replanned")) == 0
    if button == "Enter class 1" { withdraw_vase(ann, ids[0]) }
    expect notice_for(ann).is_empty()
  })
}

type Meanwhile = nothing | refused_change | saved_change

test "a requirement that changes and changes back warns her, unless she saved a change between"
    with scenarios, test_tabs {
  meanwhile = each(Meanwhile.all)
  play(() => {
    (ann, ids) = ann_with_graded("PPP", three_singles[..2])
    office = office_of(ann)
    office.resize(ids[0], 2)
    expect moves_for(ann) == [(1, [], [3])]
    match meanwhile {
      :nothing => {}
      :refused_change => expect ann.regrade(9, :blown) fails e and e.kind is :not_found
      :saved_change => ann.cut(1, "Peace", :bud)
    }

    office.resize(ids[0], 1)
    expect proposed(ann) == [(1, [1]), (2, [2])]
    expected: List<Text> = if meanwhile is :saved_change {
      ["Class 1: take out Peace #3.", caution]
    } else {
      [warning]
    }

    expect notice_for(ann) == expected
  })
}

test "a reopened class's sentence goes if she drops it, and a new warning takes its place"
    with scenarios, test_tabs {
  is_dropping = each(false, true)
  play(() => {
    (ann, ids) = ann_with_graded("P+PP-", three_singles)
    office = office_of(ann)
    for id in ids[..2] { office.set_status(id, :closed) }
    confirm_notice(ann)
    office.set_status(ids[0], :open)
    expect moves_for(ann) == [(1, [], [1]), (3, [1], [2])]
    expect notice_sent_to(ann).check == :reopened([1])

    if is_dropping {
      ann.client.send(Server.ranking.remove(ids[0]))
      expect moves_for(ann) == [(3, [2], [1])] and notice_sent_to(ann).check is :nothing
    } else {
      office.set_status(ids[1], :open)
      expect proposed(ann) == [(1, [1]), (2, [2]), (3, [3])] and is_warned(ann)
    }
  })
}

test "her choice and the warning outlast a restart, and a reopening" with scenarios, test_tabs {
  play(() => {
    (ann, ids) = ann_with_graded("P+PP-E-", three_singles)
    keep_vase(ann, ids[2])
    for id in ids[..2] { office_of(ann).set_status(id, :closed) }
    kill()
    start([])
    expect proposed(ann) == [(3, [3])]
    expect remarks_on(ann, 3) == ["Your choice"] and notice_for(ann) == [warning]

    office_of(ann).set_status(ids[0], :open)
    expect proposed(ann) == [(1, [1]), (3, [3])]
    expect remarks_on(ann, 3) == ["Your choice"] and notice_for(ann) == [warning]
  })
}

// ## On drawn mornings

// The status and the requirement of each class that she hasn't entered. She has ranked them all.
fn unentered_classes(ann: Grower) -> List<(Text, Status, Requirement)> {
  morning = morning_of(ann)
  waiting = morning.proposals.map(card => card.class) + morning.missed
  waiting.map(class => (class.id, class.status, class.details.requirement))
}

test "she's warned just from the second change in a row until she confirms, if she has a card"
    with scenarios {
  set_time_limit(5m)
  seed = each(0..30)
  play(() => {
    var rng = random.new(seed), in_a_row = 0, is_due = false
    (ann, _) = ann_with_five_classes()
    office = office_of(ann)

    for _ in 0..35 {
      ids = office.class_ids()
      (action, id) = (busy_actions[rng.below(busy_actions.size)], ids[rng.below(ids.size)])
      before = unentered_classes(ann)
      if not try_action(action, id, rng.below(6), ann, office) { continue }
      after = unentered_classes(ann)
      is_secretary = action.kind is :class_change
      in_a_row = if is_secretary { in_a_row + before.count(it => not after.has(it)) } else { 0 }
      is_due = is_due or in_a_row >= 2
      expect is_warned(ann) == (is_due and not cards_for(ann).is_empty())

      if rng.below(4) == 0 {
        confirm_notice(ann)
        (in_a_row, is_due) = (0, false)
      }
    }
  })
}
