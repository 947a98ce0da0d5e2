import test_tabs { css }
import server/scenarios { becomes_true, kill, start }
import ./classes { ClassDetails }
import ./main { play }
import ./helpers/ann { ann_with, ann_with_two_vases }
import ./helpers/benches { matching }
import ./helpers/grower {
  Grower, caution, changes_for, confirm_notice, confirming, enter_vase, moves_for, notice_for,
  proposed, rank,
}
import ./helpers/office { Office }

test "she's told every stem to move, until she says that she has" with scenarios, test_tabs {
  play(() => {
    (ann, _, _) = ann_with_two_vases(Office())
    ann.cut(1, "Peace")
    tab = ann.open("/roses")
    expect tab.count(css("nav .badge")) == 0
    tab.click("Grade stem 1 full bloom")
    tab.click("Discard stem 4")
    expect tab.texts(css("nav .badge")) == ["2"]

    tab.click(css("nav a:first-child"))
    expect tab.texts(css(".replanned li")) == [
      "Class 2: take out Peace #1, and put in Peace #7.",
      "Class 1: this can't be filled now, so take out Peace #3, Elina #4, and Gemini #5.",
    ]
    tab.click("I've moved them")
    expect tab.count(css(".replanned")) == 0 and tab.count(css("nav .badge")) == 0

    // Stem 7 is in the vase now, so stem 1 doesn't get its place back.
    ann.regrade(1, :perfect)
    expect proposed(ann) == [(2, [2, 7]), (1, [])] and changes_for(ann).is_empty()
  })
}

test "a vase that a closing class made possible is followed too" with scenarios {
  play(() => {
    office = Office()
    (ann, pair, _) = ann_with_two_vases(office)
    ann.discard(3)
    confirm_notice(ann)
    office.set_status(pair, :closed)
    expect proposed(ann) == [(1, [1, 4, 5])] and moves_for(ann) == [(1, [], [1, 4, 5])]

    // She may not have filled it yet.
    ann.regrade(1, :blown)
    expect moves_for(ann) == [(1, [1], [2, 4, 5])]
  })
}

test "she's told when one closing class gives her a vase, and when the next one changes it"
    with scenarios, test_tabs {
  play(() => {
    office = Office()
    ids = [1, 2, 3].map(number => office.publish(number, 2, :perfect, :matching))
    ann = Grower("ann", office)
    for variety in ["Peace", "Elina"] { ann.cut(2, variety) }
    rank(ann, ids)
    office.set_status(ids[1], :closed)
    expect proposed(ann) == [(1, [1, 2]), (3, [3, 4])]

    office.set_status(ids[0], :closed)
    expect proposed(ann) == [(3, [1, 2])]
    expect ann.open("").texts(css(".replanned li")) == ["Class 3: put in Peace #1 and Peace #2."]
  })
}

test "she's told when a reopened class takes back its stems" with scenarios {
  play(() => {
    office = Office()
    (ann, pair, _) = ann_with_two_vases(office)
    bud = office.publish(3, 1, :bud, :matching)
    rank(ann, [bud])
    ann.discard(3)
    confirm_notice(ann)
    office.set_status(pair, :closed)
    enter_vase(ann, bud)
    office.set_status(pair, :open)
    expect moves_for(ann) == [(2, [], [1]), (1, [1, 4, 5], [])]
  })
}

test "a reopened class's vase has lost a stem that she entered without confirming the replan"
    with scenarios {
  play(() => {
    office = Office()
    (ann, pair, trio) = ann_with_two_vases(office)
    office.set_status(pair, :closed)
    ann.discard(3)
    expect moves_for(ann) == [(1, [3], [1])]
    enter_vase(ann, trio)
    ann.cut(1, "Peace")
    office.set_status(pair, :open)
    expect moves_for(ann) == [(2, [], [7])]
  })
}

test "she's told when the secretary changes what a class calls for" with scenarios, test_tabs {
  play(() => {
    office = Office()
    (ann, _, trio) = ann_with_two_vases(office)
    tab = ann.open("")
    office.resize(trio, 2)
    expect becomes_true(
      15s,
      () => tab.texts(css(".replanned li")) == ["Class 1: take out Gemini #5."],
    )
  })
}

test "she can't confirm a replan that she hasn't seen, and entering a vase settles it"
    with scenarios {
  play(() => {
    (ann, pair, _) = ann_with_two_vases(Office())
    ann.cut(2, "Peace")
    ann.discard(1)
    stale = confirming(ann)
    ann.discard(2)
    expect ann.client.send(stale) fails e and e.message.contains("another replan")
    enter_vase(ann, pair)
    expect changes_for(ann).is_empty()
  })
}

test "once she has entered a stem, she isn't told to take it out of a vase" with scenarios {
  play(() => {
    (ann, pair, _) = ann_with_two_vases(Office())
    ann.regrade(1, :blown)
    expect moves_for(ann) == [(2, [1], [3]), (1, [3, 4, 5], [])]
    enter_vase(ann, pair)
    expect moves_for(ann) == [(1, [4, 5], [])]
  })
}

// ## Replans that she hasn't confirmed

test "a second notice undoes the moves of the first, in case she made them"
    with scenarios, test_tabs {
  play(() => {
    (ann, _) = ann_with([(4, "Peace")], [(3, :matching), (1, :matching)])
    ann.regrade(1, :blown)
    expect moves_for(ann) == [(1, [1], [4]), (2, [4], [])]
    ann.cut(1, "Peace")
    expect proposed(ann) == [(1, [2, 3, 5]), (2, [4])]
    expect notice_for(ann) == [
      "Class 1: take out Peace #1 and Peace #4, and put in Peace #5.",
      "Class 2: put in Peace #4.",
      caution,
    ]
  })
}

test "a notice covers the replans since she last confirmed, even after a restart"
    with scenarios, test_tabs {
  confirms = each(false, true)
  play(() => {
    (ann, _) = ann_with([(5, "Peace")], [(3, :matching)])
    ann.regrade(1, :blown)
    expect notice_for(ann) == ["Class 1: take out Peace #1, and put in Peace #4."]
    if confirms { confirm_notice(ann) }
    ann.regrade(4, :blown)
    expected: List<Text> = if confirms {
      ["Class 1: take out Peace #4, and put in Peace #5."]
    } else {
      ["Class 1: take out Peace #1 and Peace #4, and put in Peace #5.", caution]
    }

    expect notice_for(ann) == expected
    kill()
    start([])
    expect notice_for(ann) == expected
  })
}

test "a vase that changed and changed back has a line, until she confirms or enters it"
    with scenarios, test_tabs {
  button = each("I've moved them", "Enter class 1")
  play(() => {
    (ann, _) = ann_with([(4, "Peace")], [(3, :matching)])
    ann.regrade(1, :blown)
    ann.regrade(1, :perfect)
    expect proposed(ann) == [(1, [1, 2, 3])]
    expect notice_for(ann) == ["Class 1: take out Peace #4, and put in Peace #1.", caution]
    tab = ann.open("")
    tab.click(button)
    expect tab.count(css(".replanned")) == 0 and changes_for(ann).is_empty()
  })
}

test "replans of two different vases add the sentence, until she enters one of them"
    with scenarios, test_tabs {
  play(() => {
    (ann, ids) = ann_with([(5, "Peace")], [(1, :matching), (1, :matching)])
    ann.regrade(1, :blown)
    ann.cut(1, "Peace")
    first = "Class 1: take out Peace #1, and put in Peace #3."
    expect notice_for(ann) == [first]
    ann.regrade(2, :blown)
    expect notice_for(ann) == [first, "Class 2: take out Peace #2, and put in Peace #4.", caution]
    enter_vase(ann, ids[1])
    expect notice_for(ann) == [first]
  })
}

test "a reopened class is told to take back a stem that she may have moved out of it"
    with scenarios {
  play(() => {
    office = Office()
    (ann, pair, _) = ann_with_two_vases(office)
    office.set_status(pair, :closed)
    ann.regrade(3, :full)
    expect moves_for(ann) == [(1, [3], [1])]
    ann.regrade(3, :perfect)
    office.set_status(pair, :open)
    expect moves_for(ann) == [(2, [], [1]), (1, [1], [3])]
  })
}

test "a bench that was saved with no histories has its notice from the vases on record" {
  var own = Bench { arranged: Map.of([0], _ => (Text("cup"), [1, 2].list())) }
  own.add_stems("Peace", :pink, :perfect, 3)
  details = ClassDetails { number: 1, title: "Cup", requirement: matching(2) }
  class = ShownClass { id: "cup", details, status: :open, revision: 0 }
  expect changes_in(own, [PlannedVase { class, stems: own.numbered([1, 2]) }], []).is_empty()
  expect changes_in(own, [PlannedVase { class, stems: own.numbered([2, 3]) }], [])
    == [Change { class, take_out: own.numbered([1]), put_in: own.numbered([3]), is_left: true }]
}
