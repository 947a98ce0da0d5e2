import random
import test_tabs { css }
import server/scenarios { becomes_true, wait }
import ../share/requirement { Mix }
import ../share/stem { Variety }
import ./main { play }
import ./ranking
import ./stems
import ./helpers/ann { ann_with, ann_with_two_vases }
import ./helpers/benches { classes_like }
import ./helpers/grower {
  Grower, asked_of, cards_for, confirm_notice, enter_vase, office_of, proposed, rank, tags_in,
  withdraw_vase,
}
import ./helpers/office { Office }

test "the vases are shown in her order, with their stems and the spare ones"
    with scenarios, test_tabs {
  play(() => {
    tab = ann_with_two_vases(Office()).0.open("")
    expect tab.texts(css(".vase h3")) == ["2. Cup 2", "1. Cup 1"]
    expect tags_in(tab, 2) == ["1", "2"] and tags_in(tab, 1) == ["3", "4", "5"]
    expect tab.texts(css("[data-class='1'] .name")) == ["Peace", "Elina", "Gemini"]
    expect tab.count(css("[data-class='1'] .drawing .bloom.perfect")) == 3
    expect tab.texts(css(".spare .tag")) == ["6"]
    expect tab.texts(css(".stats dd")) == ["0", "2", "0", "1"]
  })
}

test "when a bloom opens too far, the lower class gives up a stem, and says so"
    with scenarios, test_tabs {
  play(() => {
    tab = ann_with_two_vases(Office()).0.open("")
    tab.click("Stem 2, Peace")
    tab.click("Grade stem 2 blown")
    expect tags_in(tab, 2) == ["1", "3"] and tags_in(tab, 1).is_empty()
    expect tab.texts(css(".shortfall"))
      == ["You need 1 more variety at the perfect stage, or to rank this class higher."]
    expect tab.texts(css(".stats dd")) == ["0", "1", "1", "3"]

    tab.click("Stem 6, Gemini")
    tab.click("Discard")
    expect tab.texts(css(".spare .tag")) == ["4", "5"]
      and tab.texts(css(".blown-stems .tag")) == ["2"]
  })
}

test "a blown stem isn't spare, and she can still tap it" with scenarios, test_tabs {
  play(() => {
    (ann, _) = ann_with([(3, "Peace")], [(1, :matching)])
    ann.regrade(3, :blown)
    roses = ann.open("/roses")
    expect roses.texts(css(".stem .badge")) == ["For class 1", "Spare"]
    expect roses.texts(css(".stem:nth-child(2) .badge")) == ["Spare"]

    tab = ann.open("")
    expect tab.texts(css(".stats dd")) == ["0", "1", "0", "1"]
    expect tab.texts(css("section h2")) == ["Spare stems", "Blown stems"]
    expect tab.texts(css(".spare .tag")) == ["2"] and tab.texts(css(".blown-stems .tag")) == ["3"]
    tab.click("Stem 3, Peace")
    tab.click("Grade stem 3 perfect")
    expect tab.texts(css(".stats dd")) == ["0", "1", "0", "2"]
    expect tab.texts(css("section h2")) == ["Spare stems"]

    for number in [2, 3] { ann.regrade(number, :blown) }
    expect ann.open("").texts(css("section h2")) == ["Blown stems"]
  })
}

test "a class that she hasn't the stems for says how many more would fill it"
    with scenarios, test_tabs {
  play(() => {
    office = Office()
    (ann, _, _) = ann_with_two_vases(office)
    rank(ann, [office.publish(3, 5, :perfect, :matching), office.publish(4, 2, :bud, :different)])
    rank(ann, [office.publish(5, 1, :full, :matching)])
    expect ann.open("").texts(css(".shortfall")) == [
      "You need 5 more perfect stems of one variety.",
      "You need 1 more variety in bud.",
      "You need 1 more full bloom.",
    ]
  })
}

test "a vase is drawn with its own blooms, or with an outline for each that it wants"
    with scenarios, test_tabs {
  play(() => {
    office = Office()
    (ann, _, _) = ann_with_two_vases(office)
    _ = ann.client.send(Server.stems.add(ann.show_id, "Pascali", :white, :bud, 1))
    rank(ann, [office.publish(3, 2, :bud, :different), office.publish(4, 24, :full, :matching)])
    tab = ann.open("")
    expect tab.count(css("[data-class='3'] .drawing .bloom")) == 2
    expect tab.count(css("[data-class='3'] .drawing .bud.{each("pink", "white")}")) == 1
    expect tab.count(css("[data-class='4'] .outline")) == 24
  })
}

test "when a class closes, its stems go to the next one" with scenarios, test_tabs {
  play(() => {
    office = Office()
    (ann, pair, _) = ann_with_two_vases(office)
    ann.discard(3)
    tab = ann.open("")
    expect tags_in(tab, 1).is_empty()
    office.set_status(pair, :closed)
    expect becomes_true(15s, () => tags_in(tab, 1) == ["1", "4", "5"])
    expect tab.texts(css(".missed strong")) == ["2. Cup 2"]
  })
}

test "a newcomer is told how to begin" with scenarios, test_tabs {
  play(() => {
    tab = Grower("ann", Office()).client.open_tab("/")
    tab.click("Spring Show")
    tab.click("List your roses")
    expect tab.address().ends_with("/roses")
  })
}

test "a regrade moves only the stem that it has to, and undoing it puts that back" with scenarios {
  play(() => {
    (ann, pair, _) = ann_with_two_vases(Office())
    ann.cut(1, "Peace")
    ann.regrade(1, :full)
    expect proposed(ann) == [(2, [2, 7]), (1, [3, 4, 5])]
    ann.regrade(1, :perfect)
    expect proposed(ann) == [(2, [1, 2]), (1, [3, 4, 5])]

    ann.client.send(Server.ranking.move(pair, none))
    expect proposed(ann) == [(1, [3, 4, 5]), (2, [1, 2])]
  })
}

// ## Dialogs, while she makes changes on her other device

fn ann_with_a_pair_and_a_single() -> (Grower, List<Text>) {
  ann_with([(2, "Peace"), (1, "Elina")], [(2, :matching), (1, :matching)])
}

test "a chooser that went away with its vase stays shut when the vase is back"
    with scenarios, test_tabs {
  play(() => {
    (ann, _) = ann_with_a_pair_and_a_single()
    tab = ann.open("")
    tab.click("Choose stems for class 1")
    ann.regrade(1, :blown)
    expect becomes_true(15s, () => tab.count(css("dialog")) == 0)
    ann.regrade(1, :perfect)
    expect becomes_true(15s, () => tab.count(css(".short")) == 0)
    expect tab.count(css("dialog")) == 0
    tab.click("Choose stems for class 1")
    expect tab.is_visible("Use these stems")
  })
}

test "a stem's dialog that went away when it was entered stays shut when it's withdrawn"
    with scenarios, test_tabs {
  play(() => {
    (ann, ids) = ann_with_a_pair_and_a_single()
    tab = ann.open("")
    tab.click("Stem 3, Elina")
    enter_vase(ann, ids[1])
    expect becomes_true(15s, () => tab.count(css("dialog")) == 0)
    tab.click("Withdraw from class 2")
    tab.click("Withdraw vase")
    expect tab.count(css(".entered")) == 0 and tab.count(css("dialog")) == 0
    tab.click("Stem 3, Elina")
    expect tab.is_visible("Grade stem 3 blown")
  })
}

type Upset = regrade | discard | rename | enter | close | drop | outrank

// Does something to Elina #3 or to its class, or undoes that.
fn upset(kind: Upset, ann: Grower, ids: [Text], is_undoing: Bool) {
  match kind {
    :regrade => ann.regrade(3, if is_undoing { :perfect } else { :blown })
    :discard => ann.client.send(Server.stems.set_discarded(ann.show_id, 3, not is_undoing))
    :rename => _ = ann.rename(3, if is_undoing { "Elina" } else { "Gemini" }, :pink)
    :enter => if is_undoing { withdraw_vase(ann, ids[1]) } else { enter_vase(ann, ids[1]) }
    :close => office_of(ann).set_status(ids[1], if is_undoing { :open } else { :closed })
    :drop => if is_undoing {
      rank(ann, ids[1..])
    } else {
      ann.client.send(Server.ranking.remove(ids[1]))
    }
    :outrank => office_of(ann).resize(ids[0], if is_undoing { 2 } else { 3 })
  }
}

test "whatever is done and undone elsewhere, a dialog only opens when she presses its button"
    with scenarios, test_tabs {
  set_time_limit(3m)
  (screen, button) =
    each(("", "Choose stems for class 2"), ("", "Stem 3, Elina"), ("/roses", "Correct Elina"))
  kind = each(Upset.all)
  play(() => {
    (ann, ids) =
      ann_with([(1, "Peace"), (1, "Pascali"), (1, "Elina")], [(2, :different), (1, :matching)])
    tab = ann.open(screen)
    tab.click(button)
    upset(kind, ann, ids, is_undoing: false)
    wait(15s)
    open = tab.count(css("dialog"))
    upset(kind, ann, ids, is_undoing: true)
    wait(15s)
    expect tab.count(css("dialog")) == open

    if open == 0 { tab.click(button) }
    expect tab.count(css("dialog")) == 1
  })
}

// ## What a short vase's card asks for

test "a card asks for one stem, if rearranging the higher vases would free the rest"
    with scenarios, test_tabs {
  play(() => {
    (ann, _) = ann_with(
      [(2, "Elina"), (5, "Peace"), (4, "Gemini"), (3, "Pascali")],
      [(1, :matching), (3, :matching), (3, :different), (6, :matching)],
    )

    expect asked_of(ann) == ["You need 1 more perfect stem of Peace."]
    ann.cut(1, "Peace")
    expect proposed(ann).map(((_, stems)) => stems.size) == [1, 3, 3, 6]
  })
}

test "a card counts on a higher vase's stem, until that's entered" with scenarios, test_tabs {
  play(() => {
    (ann, ids) = ann_with([(3, "Peace"), (1, "Elina")], [(1, :matching), (4, :matching)])
    expect proposed(ann) == [(1, [1]), (2, [])]
    expect asked_of(ann) == ["You need 1 more perfect stem of Peace."]
    enter_vase(ann, ids[0])
    expect asked_of(ann) == ["You need 2 more perfect stems of Peace."]
  })
}

test "a card for different varieties asks for the fewest new ones" with scenarios, test_tabs {
  play(() => {
    (ann, _) = ann_with(
      [(1, "Elina"), (3, "Peace"), (4, "Gemini"), (3, "Pascali"), (4, "Alexander")],
      [(3, :different), (6, :different)],
    )

    expect asked_of(ann) == ["You need 1 more variety at the perfect stage."]
  })
}

test "a card may ask for a variety that goes in a higher vase" with scenarios, test_tabs {
  play(() => {
    (ann, _) = ann_with([(6, "Peace"), (2, "Elina")], [(3, :matching), (6, :matching)])
    expect asked_of(ann) == ["You need 1 more perfect stem of Elina, or to rank this class higher."]
    ann.cut(1, "Elina")
    expect proposed(ann) == [(1, [7, 8, 9]), (2, [1, 2, 3, 4, 5, 6])]
  })
}

test "a card names the first variety that would do, and ignores a higher class that goes without"
    with scenarios, test_tabs {
  play(() => {
    (ann, _) = ann_with([(2, "Peace"), (2, "Elina")], [(3, :matching), (3, :matching)])
    expect asked_of(ann) == List.filled(2, Text("You need 1 more perfect stem of Elina."))
    ann.cut(1, "Elina")
    expect proposed(ann) == [(1, [3, 4, 5]), (2, [])]
    expect asked_of(ann) == ["You need 1 more perfect stem of Peace, or to rank this class higher."]
  })
}

test "a card that asks for a whole vase names no variety" with scenarios, test_tabs {
  play(() => {
    office = Office()
    ann = Grower("ann", office)
    ann.cut(3, "Peace")
    rank(ann, [office.publish(1, 2, :bud, :matching)])
    expect asked_of(ann) == ["You need 2 more buds of one variety."]
  })
}

test "a card says so when only a new variety would do" with scenarios, test_tabs {
  play(() => {
    (ann, _) = ann_with(
      [(1, "Alexander"), (5, "Peace"), (3, "Elina")],
      [(2, :matching), (2, :different), (3, :different), (4, :matching)],
    )

    expect asked_of(ann)
      == ["You need 2 more perfect stems of a new variety, or to rank this class higher."]
    ann.cut(2, "Gemini")
    expect proposed(ann).map(((_, stems)) => stems.size) == [2, 2, 3, 4]
  })
}

test "a card that asks for a whole vase doesn't ask for a new variety" with scenarios, test_tabs {
  play(() => {
    (ann, _) = ann_with([(3, "Peace")], [(3, :matching), (3, :matching)])
    expect asked_of(ann)
      == ["You need 3 more perfect stems of one variety, or to rank this class higher."]
  })
}

// ## On benches where some searches give up

test "on a crowded bench, a card's stems fill its class though she has confirmed no replan"
    with scenarios {
  set_time_limit(5m)
  play(() => {
    counts = [14, 19, 12, 18, 15, 13, 16, 15, 11, 17]
    classes = "4m 6d 7m 4m 11m 4m 8m 12m 9m 5m 11m 12m 4m 5m 9d 3d 7m 9m 12m 6m 8m"
    (ann, _) = ann_with(
      List.filled_by(counts.size, at => (counts[at], Variety("Rose {Char(u8('A' + at))}"))),
      classes_like(classes).map(class => (Int(class.stems), class.mix)),
    )

    cards = cards_for(ann)
    highest = cards.find_where(card => card.stems.is_empty()) else panic("one is short")
    asked = cards[highest].shortfall else panic("it's short")
    ann.cut(asked.missing, asked.variety else "Gemini")
    expect proposed(ann)[..highest + 1].all(((_, stems)) => not stems.is_empty())
  })
}

// Lists compare by their first difference, so the greater of two is the better in her order.
fn are_filled(grower: Grower) -> List<Bool> {
  cards_for(grower).map(card => not card.stems.is_empty())
}

test "adding stems never makes her plan worse, and the highest short card's stems fill its class"
    with scenarios {
  set_time_limit(10m)
  seed = each(0..20)
  play(() => {
    var rng = random.new(seed)
    (ann, _) = ann_with(
      List.filled_by(10, at => (10 + rng.below(10), Variety("Rose {at}"))),
      List.filled_by(25, _ => {
        (3 + rng.below(10), if rng.below(5) == 0 { Mix.different } else { :matching })
      }),
    )

    for round in 0..6 {
      if rng.below(6) == 0 { confirm_notice(ann) }
      cards = cards_for(ann)
      highest = cards.find_where(card => card.stems.is_empty()) else break
      asked = cards[highest].shortfall else panic("it's short")
      is_matching = cards[highest].class.details.requirement.mix is :matching

      // She lists them one by one, so the plan has every chance to change meanwhile.
      var before = are_filled(ann)
      for stem in 0..asked.missing {
        ann.cut(1, asked.variety else Variety("New {round}.{if is_matching { 0 } else { stem }}"))
        after = are_filled(ann)
        expect after >= before
        before = after
      }

      expect before[..highest + 1].all(is_filled => is_filled)
    }
  })
}
