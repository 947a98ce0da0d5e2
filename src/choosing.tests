import test_tabs { css }
import server/scenarios
import ./classes { Office }
import ./entries { enter_vase }
import ./main { play }
import ./vases { ann_with_two_vases, proposed, tags_in }

test "a grower puts her finest pair in place of the proposed one, and a replan respects that"
    with scenarios, test_tabs {
  play(() => {
    (ann, _, _) = ann_with_two_vases(Office())
    ann.cut(3, "Pascali")
    tab = ann.open("")
    tab.click("Choose stems for class 2")
    expect tab.texts(css("dialog .tag")) == ["1", "2", "7", "8", "9"]
    for target in ["Use stem 1", "Use stem 9"] { tab.click(target) }
    expect tab.is_visible("They have to be of one variety.") and tab.is_disabled("Use these stems")
    tab.click("Use stem 2")
    expect tab.is_visible("Choose 2 stems. You've chosen 1.")
    tab.click("Use stem 8")
    tab.click("Use these stems")
    expect tags_in(tab, 2) == ["8", "9"] and tab.count(css(".replanned")) == 0

    ann.regrade(9, :full)
    expect proposed(ann) == [(2, [7, 8]), (1, [3, 4, 5])]
  })
}

test "her choice outlasts the class's being closed and reopened" with scenarios {
  play(() => {
    office = Office()
    (ann, pair, _) = ann_with_two_vases(office)
    ann.cut(2, "Pascali")
    ann.client.send(Server.choosing.set_stems(pair, [7, 8]))
    office.set_status(pair, :closed)
    ann.regrade(6, :full)
    office.set_status(pair, :open)
    expect proposed(ann) == [(2, [7, 8]), (1, [3, 4, 5])]
  })
}

test "she can't choose a stem that's in another vase, or a vase that breaks the class's rule"
    with scenarios {
  play(() => {
    (ann, pair, trio) = ann_with_two_vases(Office())
    ann.cut(1, "Pascali")
    expect ann.client.send(Server.choosing.set_stems(pair, [1, each(3, 99)])) fails e
      and e.message.contains("isn't spare")
    wrong: List<List<Int>> = [[], [1], [1, 1], [1, 6], [1, 7], [1, 2, 7]]
    for numbers in wrong {
      expect ann.client.send(Server.choosing.set_stems(pair, numbers)) fails e
        and e.message == "Class 2 calls for 2 stems · perfect · one variety."
    }

    enter_vase(ann, trio)
    expect ann.client.send(Server.choosing.set_stems(trio, [3, 4, 7])) fails e
      and e.message == "You have no vase waiting for class 1."
    expect proposed(ann) == [(2, [1, 2])]
  })
}
