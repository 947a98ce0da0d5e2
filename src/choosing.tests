import random
import test_tabs { BrowserTab, css }
import server/scenarios { becomes_true, kill, start }
import ../share/requirement { Mix }
import ../share/stem { Quality }
import ./bench { numbers_of }
import ./entries
import ./filling
import ./main { play }
import ./ranking
import ./stems
import ./helpers/ann { ann_with, ann_with_graded, ann_with_two_vases }
import ./helpers/benches { Situation }
import ./helpers/grower {
  Grower, asked_of, cards_for, choices_of, choose, confirm_notice, enter_vase, is_warned, keep_vase,
  let_app_choose, morning_of, moves_for, notice_for, office_of, proposed, rank, remarks_on,
  seen_card, tags_in, withdraw_vase,
}
import ./helpers/models { first_step }
import ./helpers/office { Office }
import ./helpers/races { each_order, race }
import ./helpers/steps { Action, choose_for, try_action, usual_actions }

test "a grower puts her finest pair in place of the proposed one, and a replan respects that"
    with scenarios, test_tabs {
  play(() => {
    (ann, _, _) = ann_with_two_vases(Office())
    ann.cut(3, "Pascali")
    tab = ann.open("")
    tab.click("Choose stems for class 2")
    expect tab.texts(css("dialog .tag")) == ["4", "5", "7", "8", "9", "1", "2", "3"]
    for target in ["Use stem 1", "Use stem 9"] { tab.click(target) }
    expect tab.is_visible("They have to be of one variety.") and tab.is_disabled("Use these stems")
    tab.click("Use stem 2")
    expect tab.is_visible("Choose 2 stems. You've chosen 1.")
    tab.click("Use stem 8")
    tab.click("Use these stems")
    expect tags_in(tab, 2) == ["8", "9"] and tab.count(css(".replanned")) == 0
    expect tab.texts(css("[data-class='2'] .choice")) == ["Your choice"]

    ann.regrade(9, :full)
    expect proposed(ann) == [(2, [7, 8]), (1, [3, 4, 5])] and choices_of(ann).is_empty()
  })
}

test "her choice outlasts the class's being closed and reopened" with scenarios {
  play(() => {
    office = Office()
    (ann, pair, _) = ann_with_two_vases(office)
    ann.cut(2, "Pascali")
    ann.client.send(Server.choosing.set_stems(pair, [7, 8]))
    office.set_status(pair, :closed)
    ann.regrade(6, :full)
    office.set_status(pair, :open)
    expect proposed(ann) == [(2, [7, 8]), (1, [3, 4, 5])] and choices_of(ann) == [2]
  })
}

test "she can't choose a stem that isn't free, or a vase that breaks the class's rule"
    with scenarios {
  play(() => {
    (ann, pair, trio) = ann_with_two_vases(Office())
    ann.cut(1, "Pascali")
    wrong: List<List<Int>> = [[], [1], [1, 1], [1, 6], [1, 7], [1, 2, 7]]
    for numbers in wrong {
      expect ann.client.send(Server.choosing.set_stems(pair, numbers)) fails e
        and e.message == "Class 2 calls for 2 stems · perfect · one variety."
    }

    enter_vase(ann, trio)
    expect ann.client.send(Server.choosing.set_stems(trio, [3, 4, 7])) fails e
      and e.message == "You have no vase waiting for class 1."
    ann.cut(1, "Peace")
    ann.discard(8)
    expect choose(ann, pair, [1, each(3, 8, 99)]) fails e and e.message.contains("isn't free")
    expect proposed(ann) == [(2, [1, 2])]
  })
}

test "a vase that she keeps stays though a lower class goes without, until she lets the app choose"
    with scenarios, test_tabs {
  play(() => {
    (ann, _) = ann_with([(1, "Peace"), (1, "Elina")], [(1, :matching), (2, :matching)])
    ann.open("").click("Keep this vase for class 1")
    ann.cut(1, "Peace")
    kill()
    start([])
    expect proposed(ann) == [(1, [1]), (2, [])]
    expect asked_of(ann) == ["You need 1 more perfect stem of Elina, or to rank this class higher."]

    tab = ann.open("")
    expect tab.texts(css(".choice")) == ["Your choice"]
    expect not tab.is_visible("Keep this vase for class {each(1, 2)}")
    tab.click("Let the app choose for class 1")
    expect proposed(ann) == [(1, [2]), (2, [1, 3])] and tab.count(css(".choice")) == 0
    expect moves_for(ann) == [(1, [1], [2]), (2, [], [1, 3])]
  })
}

test "confirming a notice makes no choice and ends none, and keeping a vase leaves its line"
    with scenarios {
  play(() => {
    (ann, ids) = ann_with([(4, "Peace")], [(1, :matching), (1, :matching)])
    for number in [1, 2] { ann.discard(number) }
    keep_vase(ann, ids[1])
    expect moves_for(ann) == [(1, [1], [3]), (2, [2], [4])]
    confirm_notice(ann)
    expect choices_of(ann) == [2] and moves_for(ann).is_empty()
  })
}

type Ending = spoiled | outranked | entered | dropped

test "a choice that has ended doesn't come back when she undoes the cause" with scenarios {
  ending = each(Ending.all)
  play(() => {
    (ann, ids) = ann_with([(2, "Peace")], [(1, :matching), (1, :matching)])
    keep_vase(ann, ids[1])
    match ending {
      :spoiled | :outranked => {
        number = if ending is :spoiled { 2 } else { 1 }
        ann.regrade(number, :blown)
        ann.regrade(number, :perfect)
      }
      :entered => {
        enter_vase(ann, ids[1])
        withdraw_vase(ann, ids[1])
      }
      :dropped => {
        ann.client.send(Server.ranking.remove(ids[1]))
        rank(ann, ids[1..])
      }
    }

    expect proposed(ann) == [(1, [1]), (2, [2])] and choices_of(ann).is_empty()
  })
}

test "a closed class holds no stems, and once she has moved them they're no longer her choice"
    with scenarios {
  confirms = each(false, true)
  play(() => {
    office = Office()
    (ann, pair, _) = ann_with_two_vases(office)
    keep_vase(ann, pair)
    office.set_status(pair, :closed)
    ann.discard(3)
    expect proposed(ann) == [(1, [1, 4, 5])]
    if confirms { confirm_notice(ann) }
    office.set_status(pair, :open)
    expect proposed(ann) == [(2, [1, 2]), (1, [])] and choices_of(ann).is_empty() == confirms
  })
}

test "a reopened class has her choice back, though a short class was offered its stem"
    with scenarios, test_tabs {
  play(() => {
    (ann, ids) = ann_with_graded("P", [(1, :matching), (1, :matching)])
    office = office_of(ann)
    keep_vase(ann, ids[0])
    office.set_status(ids[0], :closed)
    expect notice_for(ann) == ["Class 2: put in Peace #1."]
    ann.cut(1, "Elina")
    office.set_status(ids[0], :open)
    expect proposed(ann) == [(1, [1]), (2, [2])] and remarks_on(ann, 1) == ["Your choice"]
    expect not is_warned(ann)
  })
}

test "a reopened class has her choice back, though another class had its stem before she kept it"
    with scenarios, test_tabs {
  play(() => {
    (ann, ids) = ann_with_graded("P+P", [(1, :matching), (1, :matching)])
    office = office_of(ann)
    ann.client.send(Server.ranking.move(ids[1], ids[0]))
    keep_vase(ann, ids[1])
    office.set_status(ids[1], :closed)
    ann.cut(1, "Peace", :bud)
    office.set_status(ids[1], :open)
    expect proposed(ann) == [(2, [1]), (1, [2])] and remarks_on(ann, 2) == ["Your choice"]
    expect not is_warned(ann)
  })
}

test "a choice that a reopened class took stays ended when she finds that class other stems"
    with scenarios {
  play(() => {
    office = Office()
    (ann, pair, trio) = ann_with_two_vases(office)
    office.set_status(pair, :closed)
    ann.discard(3)
    keep_vase(ann, trio)
    office.set_status(pair, :open)
    expect proposed(ann) == [(2, [1, 2]), (1, [])]
    ann.cut(1, "Peace")
    expect proposed(ann) == [(2, [2, 7]), (1, [1, 4, 5])] and choices_of(ann).is_empty()
  })
}

test "she can't keep an empty vase, or decide on one that has since been replanned" with scenarios {
  play(() => {
    (ann, ids) = ann_with([(2, "Peace")], [(1, :matching), (1, :matching)])
    stale = seen_card(ann, ids[0])
    ann.discard(1)
    keep_vase(ann, ids[0])
    for call in [Server.choosing.keep(stale), Server.choosing.leave_to_app(stale)] {
      expect ann.client.send(call) fails e and e.message.contains("has been replanned")
    }

    expect keep_vase(ann, ids[1]) fails e and e.message == "You haven't the stems for class 2."
    expect choices_of(ann) == [1]
  })
}

test "when keeping a vase races a discard of its stem, no other stem becomes her choice"
    with scenarios {
  order = each_order(2)
  play(() => {
    (ann, ids) = ann_with([(2, "Peace")], [(1, :matching)])
    racing = [
      Server.choosing.keep(seen_card(ann, ids[0])),
      Server.stems.set_discarded(ann.show_id, 1, true),
    ]

    _ = simulate(only: [], () => race(order, i => ann.client.post_call(racing[i])))
    expect proposed(ann) == [(1, [2])] and choices_of(ann).is_empty()
  })
}

// ## Taking stems from her other vases

const status_line = "dialog [role=status]"

fn open_chooser(grower: Grower, class_number: Int) -> BrowserTab {
  tab = grower.open("")
  tab.click("Choose stems for class {class_number}")
  tab
}

fn offered_in(tab: BrowserTab) -> List<Text> { tab.texts(css(".choices label")) }

fn click_all(tab: BrowserTab, targets: [Str]) {
  for target in targets { tab.click(target) }
}

test "she takes a stem from a lower vase, which is told to take hers" with scenarios, test_tabs {
  play(() => {
    (ann, _) = ann_with_graded("PPPP", [(1, :matching), (3, :matching)])
    tab = open_chooser(ann, 1)
    expect offered_in(tab)
      == ["1 Peace", "2 Peace For class 2", "3 Peace For class 2", "4 Peace For class 2"]
    click_all(tab, ["Use stem 1", "Use stem 3", "Use these stems"])
    expect tab.count(css("dialog")) == 0 and tags_in(tab, 1) == ["3"]

    for _ in 0..2 {
      expect proposed(ann) == [(1, [3]), (2, [1, 2, 4])] and remarks_on(ann, 1) == ["Your choice"]
      expect notice_for(ann) == ["Class 2: take out Peace #3, and put in Peace #1."]
      kill()
      start([])
    }
  })
}

test "she takes her finest stem from a higher vase, until she lets the app choose"
    with scenarios, test_tabs {
  play(() => {
    (ann, _) = ann_with_graded("P+P", [(1, :matching), (1, :matching)])
    tab = open_chooser(ann, 2)
    click_all(tab, ["Use stem 2", "Use stem 1 (Outstanding)", "Use these stems"])
    expect notice_for(ann) == ["Class 1: take out Peace #1 (Outstanding), and put in Peace #2."]
    expect remarks_on(ann, 1).is_empty()
    click_all(tab, ["I've moved them", "Let the app choose for class 2"])
    expect proposed(ann) == [(1, [1]), (2, [2])]
  })
}

test "the lower class that she takes from may go without" with scenarios, test_tabs {
  play(() => {
    (ann, _) = ann_with_graded("PPPE", [(1, :matching), (3, :matching)])
    tab = open_chooser(ann, 1)
    click_all(tab, ["Use stem 4", "Use stem 1", "Use these stems"])
    expect proposed(ann) == [(1, [1]), (2, [])]
    expect asked_of(ann) == ["You need 1 more perfect stem of Peace, or to rank this class higher."]
    expect not tab.is_visible("Choose stems for class 2")
    expect tab.texts(css(".spare .tag")) == ["2", "3", "4"]
  })
}

test "she takes stems from two vases at once" with scenarios, test_tabs {
  play(() => {
    (ann, _) = ann_with_graded("P+EA-G-", [(2, :different), (1, :matching), (1, :matching)])
    expect proposed(ann) == [(1, [1, 2]), (2, [3]), (3, [4])]
    tab = open_chooser(ann, 1)
    expect tab.texts(css("dialog .tag")) == ["3", "2", "4", "1"]
    click_all(tab, ["Use stem 1 (Outstanding)", "Use stem 2"])
    click_all(tab, ["Use stem 3 (Fair)", "Use stem 4 (Fair)", "Use these stems"])
    expect moves_for(ann) == [(2, [3], [1]), (3, [4], [2])]
  })
}

test "she's offered just her class's stage, and canceling changes nothing"
    with scenarios, test_tabs {
  play(() => {
    (ann, _) = ann_with_graded("PPE", [(2, :matching), (1, :matching)])
    ann.cut(1, "Peace", :bud)
    tab = open_chooser(ann, 1)
    expect offered_in(tab) == ["3 Elina For class 2", "1 Peace", "2 Peace"]
    click_all(tab, ["Use stem 2", "Use stem 3"])
    expect tab.is_visible("They have to be of one variety.") and tab.is_disabled("Use these stems")
    tab.click("Cancel")
    expect proposed(ann) == [(1, [1, 2]), (2, [3])]
    expect choices_of(ann).is_empty() and moves_for(ann).is_empty()

    tab.click("Choose stems for class 1")
    expect tab.is_checked("Use stem 2") and not tab.is_checked("Use stem 3")
  })
}

test "a vase has no chooser if her other stems are entered, or at another stage"
    with scenarios, test_tabs {
  play(() => {
    office = Office()
    (ann, pair, _) = ann_with_two_vases(office)
    rank(ann, [office.publish(3, 1, :bud, :matching)])
    tab = ann.open("")
    expect tab.is_visible("Choose stems for class {each(1, 2)}")
    expect not tab.is_visible("Choose stems for class 3")
    enter_vase(ann, pair)
    expect not ann.open("").is_visible("Choose stems for class 1")
  })
}

test "the list ignores capitals and accents" with scenarios, test_tabs {
  play(() => {
    (ann, _) =
      ann_with([(1, "Zambra"), (1, "Éclair"), (1, "elina"), (1, "Ålborg")], [(1, :matching)])
    for variety in ["Eclair", "Éclair", "Fame"] { ann.cut(1, variety) }
    ann.cut(3, "Ålborg")
    expect open_chooser(ann, 1).texts(css("dialog .tag"))
      == ["4", "8", "9", "10", "2", "5", "6", "3", "7", "1"]
  })
}

test "a label has its class's number and not its rank, and follows a replan"
    with scenarios, test_tabs {
  play(() => {
    (ann, _, _) = ann_with_two_vases(Office())
    tab = open_chooser(ann, 1)
    expect offered_in(tab)[2..] == ["1 Peace For class 2", "2 Peace For class 2", "3 Peace"]
    ann.mark(1, :fair)
    expect becomes_true(15s, () => tags_in(tab, 2) == ["2", "3"])
    expect offered_in(tab)[2..] == ["1 Peace Fair", "2 Peace For class 2", "3 Peace For class 2"]
  })
}

test "when a choice is refused, the chooser stays open and says why" with scenarios, test_tabs {
  play(() => {
    (ann, _) = ann_with_graded("PPPEG", [(3, :matching), (1, :matching)])
    tab = open_chooser(ann, 2)
    click_all(tab, ["Use stem 4", "Use stem 2", "Use these stems"])
    expect tab.texts(css(status_line)) == ["Class 1 would go without, and you've ranked it higher."]
    expect tab.is_checked("Use stem 2")
    expect proposed(ann) == [(1, [1, 2, 3]), (2, [4])]
    expect choices_of(ann).is_empty() and moves_for(ann).is_empty()

    click_all(tab, ["Use stem 2", "Use stem 5"])
    expect tab.texts(css(status_line)) == ["These make a vase."]
    tab.click("Use these stems")
    expect proposed(ann) == [(1, [1, 2, 3]), (2, [5])]
  })
}

test "she can take a stem from a vase that's her choice, which is then an ordinary one"
    with scenarios {
  taker = each(0, 1)
  play(() => {
    (ann, ids) = ann_with([(2, "Peace")], [(1, :matching), (1, :matching)])
    for id in ids { keep_vase(ann, id) }
    choose(ann, ids[taker], [2 - taker])
    expect proposed(ann) == [(1, [2]), (2, [1])] and choices_of(ann) == [taker + 1]
    expect moves_for(ann) == [(2 - taker, [2 - taker], [1 + taker])]
  })
}

test "a stem that she has taken doesn't drift back, though she hasn't confirmed the notice"
    with scenarios {
  play(() => {
    (ann, ids) = ann_with([(2, "Peace")], [(1, :matching), (1, :matching)])
    choose(ann, ids[1], [1])
    let_app_choose(ann, ids[1])
    expect proposed(ann) == [(1, [2]), (2, [1])] and moves_for(ann) == [(1, [1], [2])]
  })
}

// Whether it's within the dialog, which is itself within the window.
fn is_in_view(tab: BrowserTab, target: Str, window_height: Int) -> Bool {
  (box, frame) = (tab.bounding_box(target), tab.bounding_box(css("dialog")))
  0.0 <= frame.y <= box.y and box.y + box.height <= frame.y + frame.height <= F64(window_height)
}

test "on a phone, the status line and the buttons are in view at both ends of a long list"
    with scenarios, test_tabs {
  (width, height) = each((390, 800), (320, 480), (800, 360))
  play(() => {
    (ann, _) = ann_with([(40, "Peace")], [(3, :matching)])
    tab = open_chooser(ann, 1)
    tab.resize(width, height)
    for stem in ["Use stem 1", "Use stem 40"] {
      for target in [css(status_line), "Use these stems", "Cancel", stem] {
        expect is_in_view(tab, target, height)
      }

      tab.scroll_by(css(".choices"), 0.0, 5000.0)
    }
  })
}

// Her cards and her notice.
fn all_shown(grower: Grower) -> (List<Proposal>, List<(Int, List<Int>, List<Int>)>) {
  (cards_for(grower), moves_for(grower))
}

test "a choice is refused if a higher class would go without, even one that she has chosen"
    with scenarios {
  is_kept = each(false, true)
  play(() => {
    (ann, ids) = ann_with([(3, "Peace"), (1, "Elina")], [(3, :matching), (1, :matching)])
    if is_kept { keep_vase(ann, ids[0]) }
    before = all_shown(ann)
    expect choose(ann, ids[1], [2]) fails e
      and e.message == "Class 1 would go without, and you've ranked it higher."
    kill()
    start([])
    expect all_shown(ann) == before
  })
}

test "a choice is refused if it would undo a higher one that she took nothing from" with scenarios {
  play(() => {
    classes: List<(Int, Mix)> = [(2, :matching), (1, :matching), (1, :matching)]
    (ann, ids) = ann_with([(3, "Peace"), (1, "Elina")], classes)
    choose(ann, ids[1], [3])
    before = all_shown(ann)
    expect choose(ann, ids[2], [1]) fails e
      and e.message == "That would undo your choice for class 2, and you've ranked it higher."
    expect all_shown(ann) == before

    let_app_choose(ann, ids[1])
    choose(ann, ids[2], [1])
    expect proposed(ann) == [(1, [2, 3]), (2, [4]), (3, [1])]
  })
}

test "a choice may cost a higher class its vase or its choice, if a still higher one gains by it"
    with scenarios {
  is_kept = each(false, true)
  play(() => {
    (ann, ids) =
      ann_with_graded("PPPEGA", [(2, :different), (3, :matching), (2, :matching), (1, :matching)])
    choose(ann, ids[0], [1, 4])
    confirm_notice(ann)
    expect proposed(ann) == [(1, [1, 4]), (2, []), (3, [2, 3]), (4, [6])]
    if is_kept { keep_vase(ann, ids[2]) }
    choose(ann, ids[3], [4])
    expect proposed(ann) == [(1, [5, 6]), (2, [1, 2, 3]), (3, []), (4, [4])]
  })
}

test "a lower choice gives way when the vase that she took from needs its stem" with scenarios {
  play(() => {
    classes: List<(Int, Mix)> = [(2, :matching), (1, :matching), (1, :matching)]
    (ann, ids) = ann_with([(3, "Peace"), (1, "Elina")], classes)
    choose(ann, ids[2], [3])
    choose(ann, ids[1], [1])
    expect proposed(ann) == [(1, [2, 3]), (2, [1]), (3, [4])] and choices_of(ann) == [2]
  })
}

test "when two of her choices race for a stem, it goes to just one, and the other is replanned"
    with scenarios {
  order = each_order(2)
  play(() => {
    (ann, ids) = ann_with([(3, "Peace")], [(1, :matching), (1, :matching), (1, :matching)])
    racing = ids[..2].map(id => Server.choosing.set_stems(id, [3]))
    _ = simulate(only: [], () => race(order, i => ann.client.post_call(racing[i])))
    [winner] = choices_of(ann) else panic("just one is her choice")
    expect proposed(ann)[winner - 1].1 == [3]
    expect proposed(ann).flat_map(((_, stems)) => stems).sorted() == [1, 2, 3]
  })
}

test "when taking a stem races entering its vase, just one of them is done" with scenarios {
  order = each_order(2)
  play(() => {
    (ann, ids) = ann_with([(2, "Peace")], [(1, :matching), (1, :matching)])
    racing = [Server.choosing.set_stems(ids[0], [2]), Server.entries.enter(seen_card(ann, ids[1]))]
    _ = simulate(only: [], () => race(order, i => ann.client.post_call(racing[i])))
    expect proposed(ann) == if choices_of(ann) == [1] { [(1, [2]), (2, [1])] } else { [(1, [1])] }
  })
}

// ## Against a slow, plain model

// Her bench as it would be with this choice, in place of any that it takes a stem from.
fn with_choice(stems: [Stem], cards: [Proposal], rank: Int, wish: [Stem]) -> Situation {
  var own = Bench {}
  for stem in stems {
    own.add_stems(stem.variety, :pink, stem.stage, 1, quality: stem.quality)
  }

  for at, card in cards {
    if card.is_her_choice and not card.stems.any(it => wish.has(it)) {
      own.choose("{at}", card.stems)
    }
  }

  own.choose("{rank}", wish)
  Situation { bench: own, entered: [], ranked: cards.map(card => card.class.details.requirement) }
}

test "a choice is made just when the best plan has it, and otherwise changes nothing"
    with scenarios {
  set_time_limit(5m)
  seed = each(0..40)
  play(() => {
    var rng = random.new(seed)
    (ann, ids) = ann_with([], List.filled_by(5, _ => (1 + rng.below(3), Mix.all[rng.below(2)])))
    for _ in 0..8 + rng.below(5) {
      quality = Quality.all.get(rng.below(3 + seed)) else :good
      ann.cut(1, "Rose {rng.below(4)}", quality: quality)
    }

    var stems = ann.stems()
    for _ in 0..20 {
      if rng.below(3) == 0 { confirm_notice(ann) }
      (at, before) = (rng.below(ids.size), all_shown(ann))
      rng.shuffle(edit stems)
      wish = filling.fill(before.0[at].class.details.requirement, stems).sorted_by(it => it.number)
      if before.0[at].stems.is_empty() { continue }

      (kept, filled, _) = first_step(with_choice(ann.stems(), before.0, at, wish))
      if not kept.has(at) {
        expect choose(ann, ids[at], numbers_of(wish)) fails e and e.message.contains("ranked it")
        expect all_shown(ann) == before
        continue
      }

      choose(ann, ids[at], numbers_of(wish))
      (cards, moves) = all_shown(ann)
      expect cards[at].stems == wish and choices_of(ann) == kept.map(it => it + 1)
      for other, card in cards {
        expect card.stems.is_empty() == not (kept + filled).has(other)
        has_line = moves.any(line => line.0 == other + 1)
        expect if other == at {
          not has_line
        } else {
          has_line or card.stems == before.0[other].stems
        }
      }

      // The plan has settled, so a change that has nothing to do with it moves no stem.
      if rng.below(2) == 0 { ann.cut(1, "Pascali", :bud) }
      expect all_shown(ann).1 == moves
    }
  })
}

// ## While a class is closed

const closing_actions: List<Action> = usual_actions.filter(action => action is not :resize)
  + [:keep, :keep, :keep, :cut, :mark, :rank_last, :close, :close, :close, :reopen, :reopen]

// The vases that her own change to her stems or ranking has made possible, and that have no line.
fn just_appeared(before: [Proposal], after: [Proposal], told: [Int]) -> List<Proposal> {
  after.filter(card => {
    before.any(it => it.class == card.class and it.stems.is_empty())
      and not told.has(card.class.details.number)
  })
}

test "a reopened class has her choice back just if she has put none of its stems elsewhere"
    with scenarios {
  set_time_limit(5m)
  seed = each(0..60)
  play(() => {
    var rng = random.new(seed), closed_choices = Map<Text, List<Stem>>(), was_secretary = false
    (ann, ids) = ann_with_graded("PPPPPP", List.filled_by(4, _ => (1 + rng.below(3), Mix.matching)))
    office = office_of(ann)

    for _ in 0..40 {
      (action, id) = (closing_actions[rng.below(closing_actions.size)], ids[rng.below(ids.size)])

      // The plan between two of the secretary's changes ends no choice, so Ann makes one of hers.
      if was_secretary and action.kind is :class_change { ann.cut(1, "Pascali", :bud) }
      (before, moves_before) = all_shown(ann)
      if not try_action(action, id, rng.below(6), ann, office) { continue }
      was_secretary = action.kind is :class_change
      (cards, moves) = all_shown(ann)
      entered = morning_of(ann).entered.flat_map(it => it.stems)

      for card in before {
        if action is :close and card.class.id == id and card.is_her_choice {
          closed_choices[id] = card.stems
        }
      }

      for at, card in cards {
        if action is not :reopen or before.any(it => it.class.id == card.class.id) { continue }
        hers = closed_choices.swap_remove(card.class.id) else []
        kept = first_step(Situation { ..with_choice(ann.stems(), cards, at, hers), entered }).0
        expect card.is_her_choice == kept.has(at)
        expect not card.is_her_choice or numbers_of(card.stems) == numbers_of(hers)
      }

      var in_place = cards.filter(card => card.is_her_choice)
      if action.kind is :bench_change {
        in_place += just_appeared(before, cards, (moves_before + moves).map(line => line.0))
      }

      var placed = entered + in_place.flat_map(card => card.stems)
      match rng.below(12) {
        0 => {
          confirm_notice(ann)
          placed += cards.flat_map(card => card.stems)
        }
        1 => placed += choose_for(ann, id, may_take: true) else []
        else => {}
      }

      closed_choices.retain((_, vase) => not vase.any(stem => numbers_of(placed).has(stem.number)))
    }
  })
}
