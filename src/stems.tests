import random
import test_tabs { css }
import server/scenarios { kill, start, wait }
import ../share/requirement { Mix }
import ./main { play }
import ./helpers/ann { ann_with }
import ./helpers/grower { Grower, asked_of, enter_vase, morning_of, office_of, proposed, rank }
import ./helpers/office { Office }

test "a grower lists stems, and is told which numbers to tag them with" with scenarios, test_tabs {
  play(() => {
    ann = Grower("ann", Office())
    ann.cut(1, "Peace")
    tab = ann.open("/roses")
    tab.type("Variety", "Alec's Red")
    tab.type("How many", "3")
    tab.type("Stage", "bud")
    tab.click("Add stems")
    expect tab.is_visible("Added. Tag them 2 to 4.") and tab.value("Variety") == ""
    expect tab.texts(css(".variety h2")) == ["Alec's Red", "Peace"]
    expect tab.texts(css(".variety > .row > .muted")) == ["3 stems", "1 stem"]
    expect tab.texts(css(".stem .tag")) == ["2", "3", "4", "1"]
    expect tab.texts(css(".stages [aria-pressed=true]")) == ["Bud", "Bud", "Bud", "Perfect"]
    expect tab.texts(css(".qualities [aria-pressed=true]")) == ["Good", "Good", "Good", "Good"]
    expect tab.count(css(".stem .bloom.bud.red")) == 3
      and tab.count(css(".stem .perfect.pink")) == 1
  })
}

test "she regrades a stem, discards it, and brings it back" with scenarios, test_tabs {
  play(() => {
    ann = Grower("ann", Office())
    ann.cut(2, "Peace")
    tab = ann.open("/roses")
    tab.click("Grade stem 2 full bloom")
    expect ann.stems().map(stem => stem.stage) == [:perfect, :full]
    tab.click("Discard stem 1")
    expect tab.texts(css(".stem .tag")) == ["2"]
    tab.click("Undo")
    expect tab.texts(css(".stem .tag")) == ["1", "2"]
    tab.click("Discard stem 1")
    tab.click("Discarded (1)")
    tab.click("Bring back stem 1")
    expect tab.texts(css(".stem .tag")) == ["1", "2"]
  })
}

test "she gives a quality as she adds stems, and can change it" with scenarios, test_tabs {
  play(() => {
    ann = Grower("ann", Office())
    tab = ann.open("/roses")
    tab.type("Variety", "Peace")
    tab.type("How many", "2")
    tab.type("Quality", "outstanding")
    tab.click("Add stems")
    expect tab.value("Quality") == "good"
    ann.cut(1, "Peace")
    tab.click("Mark stem 2 Fair")
    expect tab.texts(css(".qualities [aria-pressed=true]")) == ["Outstanding", "Fair", "Good"]
    expect tab.texts(css(".stem .quality")) == ["Outstanding", "Fair"]
    kill()
    start([])
    expect ann.stems().map(stem => stem.quality) == [:outstanding, :fair, :good]
  })
}

test "Outstanding and Fair stems are marked in words wherever she sees them"
    with scenarios, test_tabs {
  play(() => {
    (ann, _) = ann_with([(3, "Peace"), (1, "Elina")], [(3, :matching)])
    ann.mark(1, :outstanding)
    ann.mark(4, :fair)
    tab = ann.open("")
    tab.click("Stem 3, Peace")
    tab.click("Mark stem 3 Fair")
    expect tab.texts(css(".vase .quality")) == ["Outstanding", "Fair"]
    expect tab.texts(css(".spare .quality")) == ["Fair"]

    tab.click("Choose stems for class 1")
    expect tab.texts(css("dialog .quality")) == ["Fair", "Outstanding", "Fair"]
    expect tab.is_checked("Use stem 1 (Outstanding)")
    tab.click("Cancel")

    tab.click("Stem 1, Peace (Outstanding)")
    expect tab.texts(css("dialog .quality")) == ["Outstanding"]
    tab.click("Discard")
    expect tab.has_text(css(".replanned"), "Peace #1 (Outstanding), Peace #2, and Peace #3 (Fair).")

    roses = ann.open("/roses")
    roses.click("Discarded (1)")
    expect roses.texts(css("details .quality")) == ["Outstanding"]
    roses.click("Bring back stem 1")
    tab.reload()
    tab.click("Enter class 1")
    expect tab.texts(css(".entered .quality")) == ["Outstanding", "Fair"]
  })
}

test "she can find out what a stage means with the keyboard alone" with scenarios, test_tabs {
  play(() => {
    ann = Grower("ann", Office())
    ann.cut(1, "Peace")
    tab = ann.open("/roses")
    tab.press_in("Grade stem 1 perfect", "tab")
    wait(1s)
    expect tab.is_focused("Grade stem 1 full bloom")
    expect tab.is_visible("Wide open, with fresh stamens")
  })
}

test "a variety is the same however it's typed, and a misspelled one can be merged"
    with scenarios, test_tabs {
  play(() => {
    ann = Grower("ann", Office())
    for typed in ["Just Joey", " JUST  joey\u{a0}", "Just Joy"] { ann.cut(1, typed) }
    expect ann.stems().map(stem => stem.variety) == ["Just Joey", "Just Joey", "Just Joy"]

    tab = ann.open("/roses")
    tab.click("Correct Just Joy")
    tab.type("Name", "just Joey")
    tab.click("Save variety")
    expect tab.texts(css(".variety h2")) == ["just Joey"] and tab.count(css(".stem")) == 3
  })
}

// Ann has entered a red Peace in class 1, which has closed. Class 2 has another, and a "Paece".
fn ann_with_a_misspelling(office: Office) -> (Grower, Text) {
  ids = [office.publish(1, 1, :perfect, :matching), office.publish(2, 2, :perfect, :different)]
  ann = Grower("ann", office)
  _ = ann.client.send(Server.stems.add(ann.show_id, "Peace", :red, :perfect, 2))
  _ = ann.client.send(Server.stems.add(ann.show_id, "Paece", :yellow, :perfect, 1))
  rank(ann, ids)
  expect proposed(ann) == [(1, [1]), (2, [2, 3])]
  enter_vase(ann, ids[0])
  office.set_status(ids[0], :closed)
  (ann, ids[0])
}

test "a misspelled variety takes the spelling and color of one that has an entered stem"
    with scenarios, test_tabs {
  play(() => {
    (ann, _) = ann_with_a_misspelling(Office())
    entered = morning_of(ann).entered
    tab = ann.open("/roses")
    tab.click("Correct Paece")
    tab.type("Name", "peace")
    tab.click("Save variety")
    expect tab.texts(css(".variety h2")) == ["Peace"] and tab.count(css("dialog")) == 0
    expect tab.count(css(".stem .bloom.red")) == 3
    expect morning_of(ann).entered == entered
    expect asked_of(ann) == ["You need 1 more variety at the perfect stage."]
  })
}

test "a refusal only speaks of withdrawing while she can" with scenarios {
  is_reopened = each(false, true)
  play(() => {
    office = Office()
    (ann, class_id) = ann_with_a_misspelling(office)
    if is_reopened { office.set_status(class_id, :open) }
    refusal = if is_reopened {
      "Stem 1 is entered in class 1. It can't be changed unless you withdraw that vase."
    } else {
      "Stem 1 is entered in class 1, which has closed. It can't be changed."
    }

    expect ann.rename(2, "Elina", :red) fails e and e.message == refusal
    expect ann.regrade(1, :blown) fails e and e.message == refusal
    expect ann.mark(1, :fair) fails e and e.message == refusal
    expect ann.discard(1) fails e and e.message == refusal
  })
}

test "a discarded stem is renamed along with its variety" with scenarios {
  play(() => {
    ann = Grower("ann", Office())
    for (variety, count) in [("Peace", 1), ("Paece", 2)] {
      _ = ann.client.send(Server.stems.add(ann.show_id, variety, :red, :perfect, count))
    }

    ann.discard(3)
    _ = ann.rename(2, "PEACE", :yellow)
    ann.client.send(Server.stems.set_discarded(ann.show_id, 3, false))
    expect ann.stems().size == 3
    expect ann.stems().all(stem => stem.variety == "PEACE" and stem.color is :yellow)
  })
}

test "of two entries that are in a rename's way, the closed class's is named" with scenarios {
  play(() => {
    (ann, ids) = ann_with([(3, "Peace")], [(1, :matching), (1, :matching)])
    for id in ids { enter_vase(ann, id) }
    office_of(ann).set_status(ids[1], :closed)
    expect ann.rename(3, "Elina", :pink) fails e
      and e.message == "Stem 2 is entered in class 2, which has closed. It can't be changed."
  })
}

const spellings: List<Variety> = ["Peace", "PEACE", "Paece", "Elina", "elina", "Gemini"]

fn is_of(stem: Stem, name: Str) -> Bool { stem.variety.equals_no_case_ascii(name) }

// Her stems once the variety `from`, which has none entered, has this name and color.
fn after_renaming(stems: [Stem], entered: [Stem], from: Str, to: VarietyDetails) -> List<Stem> {
  fixed = entered.first_where(stem => is_of(stem, to.name))
  (variety, color) = (fixed?.variety else to.name, fixed?.color else to.color)
  stems.map(stem => {
    if is_of(stem, from) or is_of(stem, to.name) { Stem { ..stem, variety, color } } else { stem }
  })
}

test "a variety is renamed just if none of its stems is entered, and no entered stem changes"
    with scenarios {
  set_time_limit(5m)
  seed = each(0..30)
  play(() => {
    var rng = random.new(seed)
    (ann, ids) = ann_with([], List.filled(3, (1, Mix.matching)))
    for _ in 0..7 { ann.cut(1, spellings[rng.below(spellings.size)]) }
    for id in ids[..rng.below(4)] {
      enter_vase(ann, id)
      if rng.below(2) == 0 { office_of(ann).set_status(id, :closed) }
    }

    entries = morning_of(ann).entered
    entered = entries.flat_map(vase => vase.stems)
    for _ in 0..8 {
      before = ann.stems()
      stem = before[rng.below(before.size)]
      (name, color) = (spellings[rng.below(spellings.size)], Color.all[rng.below(Color.all.size)])
      in_the_way = entries.filter(vase => vase.stems.any(it => is_of(it, stem.variety)))
      if in_the_way.is_empty() {
        saved = ann.rename(stem.number, name, color)
        after = ann.stems()
        expect after
          == after_renaming(before, entered, stem.variety, VarietyDetails { name, color })
        expect Stem { ..stem, variety: saved.name, color: saved.color } == after[stem.number - 1]
      } else {
        // Withdrawing one vase is no use if another, which she can't, has that variety too.
        can_withdraw = in_the_way.all(vase => vase.class.status is :open)
        expect ann.rename(stem.number, name, color) fails e
          and e.message.contains(if can_withdraw { "withdraw" } else { "which has closed" })
        expect ann.stems() == before
      }

      expect entered.all(it => ann.stems().has(it))
    }
  })
}

test "an apostrophe doesn't make a different variety" with scenarios {
  play(() => {
    ann = Grower("ann", Office())
    for typed in ["Alec's Red", "Alec’s Red", "alecs red", "‘Alec’s Red’"] { ann.cut(1, typed) }
    expect ann.stems().all(stem => stem.variety == "Alec's Red")
  })
}

test "nor does a no-break space, an accent key's apostrophe, or a mark that came with a paste"
    with scenarios {
  play(() => {
    ann = Grower("ann", Office())
    ann.cut(1, "Alec's Red")
    ann.cut(1, each("Alec's\u{a0}Red", "Alec´s Red", "Alec`s Red", "\u{200e}Alec's R\u{feff}ed"))
    expect ann.stems().map(stem => stem.variety) == ["Alec's Red", "Alec's Red"]
  })
}

test "a stem's number isn't reused, and means nothing to another grower or show" with scenarios {
  play(() => {
    office = Office()
    (ann, bo) = (Grower("ann", office), Grower("bo", office))
    ann.cut(2, "Peace")
    ann.discard(2)
    ann.cut(1, "Peace")
    expect ann.stems().map(stem => stem.number) == [1, 3]
    expect bo.stems().is_empty() and Grower { ..ann, show_id: Office().show_id }.stems().is_empty()
    expect bo.regrade(1, :blown) fails e and e.message == "You have no stem 1."
    expect ann.discard(each(0, -1, 4)) fails e and e.kind is :not_found
  })
}

test "a bench holds 500 stems, and no more" with scenarios {
  play(() => {
    ann = Grower("ann", Office())
    for _ in 0..10 { ann.cut(50, "Peace") }
    expect ann.cut(1, "Peace") fails e and e.message.contains("up to 500 stems")
  })
}

test "stems are added once whatever the network does, and outlast a restart"
    with scenarios, test_tabs {
  play(() => {
    ann = Grower("ann", Office())
    tab = ann.open("/roses")
    tab.type("Variety", "Peace")
    tab.set_network(each(:lost_request(1), :lost_reply(1), :repeat(5s)))
    tab.click("Add stems")
    wait(45s)
    kill()
    start([])
    expect ann.stems().size == 1
  })
}
