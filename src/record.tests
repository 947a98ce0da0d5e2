import test_tabs
import server/scenarios
import ../share/requirement { Mix }
import ./choosing { keep_vase, let_app_choose }
import ./entries { enter_vase }
import ./fineness { ann_having }
import ./main { play }
import ./replanning { notice_for }
import ./vases { proposed }
import ./ranking

const two_singles: List<(Int, Mix)> = [(1, :matching), (1, :matching)]

test "entering a vase leaves another's card and line as they were" with scenarios, test_tabs {
  play(() => {
    (ann, ids) = ann_having("EPE+GG", two_singles)
    expect proposed(ann) == [(1, [3]), (2, [1])]
    ann.regrade(1, :blown)
    expect proposed(ann) == [(1, [3]), (2, [2])]
    enter_vase(ann, ids[0])
    expect proposed(ann) == [(2, [2])]
    expect notice_for(ann) == ["Class 2: take out Elina #1, and put in Peace #2."]
  })
}

test "keeping a vase leaves another's card as it was" with scenarios {
  play(() => {
    (ann, ids) = ann_having("PPPE+", two_singles)
    expect proposed(ann) == [(1, [4]), (2, [1])]
    ann.client.send(Server.ranking.move(ids[1], ids[0]))
    before = proposed(ann)
    expect before[0] == (2, [4])
    keep_vase(ann, ids[1])
    expect proposed(ann) == before
  })
}

test "letting the app choose takes a spare stem, and not another vase's that's just like it"
    with scenarios {
  play(() => {
    (ann, ids) = ann_having("EG", two_singles)
    keep_vase(ann, ids[0])
    ann.cut(2, "Peace", quality: :outstanding)
    expect proposed(ann) == [(1, [1]), (2, [3])]
    let_app_choose(ann, ids[0])
    expect proposed(ann) == [(1, [4]), (2, [3])]
  })
}

test "such a press doesn't confirm the rest, so undoing a regrade still puts its stem back"
    with scenarios {
  is_entering = each(false, true)
  play(() => {
    (ann, ids) = ann_having("PPP", two_singles)
    ann.regrade(2, :blown)
    if is_entering { enter_vase(ann, ids[0]) } else { keep_vase(ann, ids[0]) }
    expect proposed(ann).last() == (2, [3])
    ann.regrade(2, :perfect)
    expect proposed(ann).last() == (2, [2])
  })
}
