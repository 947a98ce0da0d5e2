import test_tabs { css }
import server/scenarios { kill, start }
import ./choosing
import ./main { play }
import ./stems
import ./helpers/ann { ann_with_graded }
import ./helpers/grower { choices_of, confirm_notice, moves_for, proposed, remarks_on }

const costly = "A finer vase would cost you a lower class."

test "her best bloom goes to her first class, and a Fair one gives way to a spare"
    with scenarios, test_tabs {
  play(() => {
    (ann, _) = ann_with_graded("PPPP", [(1, :matching), (3, :matching)])
    expect proposed(ann) == [(1, [1]), (2, [2, 3, 4])]
    ann.mark(3, :outstanding)
    expect ann.open("").texts(css(".replanned li")) == [
      "Class 1: take out Peace #1, and put in Peace #3 (Outstanding).",
      "Class 2: take out Peace #3 (Outstanding), and put in Peace #1.",
    ]

    confirm_notice(ann)
    ann.cut(1, "Peace")
    expect moves_for(ann).is_empty()
    ann.mark(1, :fair)
    expect moves_for(ann) == [(2, [1], [5])]
  })
}

test "her choice stays whatever the qualities, until a higher class would go without"
    with scenarios, test_tabs {
  play(() => {
    (ann, _) = ann_with_graded("PP", [(1, :matching), (1, :matching)])
    ann.open("").click("Keep this vase for class 2")
    ann.mark(2, :outstanding)
    expect proposed(ann) == [(1, [1]), (2, [2])] and moves_for(ann).is_empty()
    expect remarks_on(ann, 1).is_empty()

    ann.discard(1)
    expect proposed(ann) == [(1, [2]), (2, [])]
    confirm_notice(ann)
    ann.client.send(Server.stems.set_discarded(ann.show_id, 1, false))
    expect proposed(ann) == [(1, [2]), (2, [1])] and choices_of(ann).is_empty()
  })
}

test "no number of Outstanding stems makes up for a Fair one" with scenarios {
  play(() => {
    (ann, _) = ann_with_graded("P+P+P-EEE", [(3, :matching)])
    expect proposed(ann) == [(1, [4, 5, 6])]
    ann.mark(3, :good)
    expect proposed(ann) == [(1, [1, 2, 3])]
  })
}

test "between equally fine vases, she gets the one that serves her lower classes" with scenarios {
  play(() => {
    (ann, _) = ann_with_graded("P+P+E+A+EE", [(2, :different), (2, :matching)])
    expect proposed(ann) == [(1, [3, 4]), (2, [1, 2])]
  })
}

test "a card says when a finer vase would cost her a lower class" with scenarios, test_tabs {
  play(() => {
    (ann, _) = ann_with_graded("P+PPE", [(1, :matching), (3, :matching)])
    expect proposed(ann) == [(1, [4]), (2, [1, 2, 3])]
    expect remarks_on(ann, 1) == [costly] and remarks_on(ann, 2).is_empty()
    ann.cut(1, "Peace")
    expect proposed(ann) == [(1, [1]), (2, [2, 3, 5])] and remarks_on(ann, 1).is_empty()
  })
}

test "she may choose a Fair stem, and it stays until she lets the app choose"
    with scenarios, test_tabs {
  play(() => {
    (ann, ids) = ann_with_graded("P+PP-", [(1, :matching), (1, :matching)])
    expect proposed(ann) == [(1, [1]), (2, [2])]
    ann.client.send(Server.choosing.set_stems(ids[0], [3]))
    expect remarks_on(ann, 1) == ["Your choice"] and moves_for(ann) == [(2, [2], [1])]

    confirm_notice(ann)
    ann.cut(1, "Peace", quality: :outstanding)
    expect moves_for(ann).is_empty()
    kill()
    start([])
    expect moves_for(ann).is_empty() and proposed(ann) == [(1, [3]), (2, [1])]

    ann.open("").click("Let the app choose for class 1")
    expect moves_for(ann) == [(1, [3], [4])]
  })
}
