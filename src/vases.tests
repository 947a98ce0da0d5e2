import test_tabs { BrowserTab, css }
import server/scenarios { becomes_true }
import ./classes { Office }
import ./main { play }
import ./ranking { rank }
import ./stems { Grower }

// Each proposed vase's class number, and its stems' numbers.
pub fn proposed(grower: Grower) -> List<(Int, List<Int>)> {
  morning = grower.client.send(Server.vases.morning(grower.show_id))
  morning.proposals.map(it => (Int(it.class.details.number), it.stems.map(stem => stem.number)))
}

pub fn tags_in(tab: BrowserTab, class_number: Int) -> List<Text> {
  tab.texts(css("[data-class='{class_number}'] .tag"))
}

// Ann has three Peace, an Elina, a Gemini and a Gemini bud. She'd most like to show a matching
// pair in class 2, and then three different roses in class 1.
pub fn ann_with_two_vases(office: Office) -> (Grower, Text, Text) {
  trio = office.publish(1, 3, :perfect, :different)
  pair = office.publish(2, 2, :perfect, :matching)
  ann = Grower("ann", office)
  ann.cut(3, "Peace")
  ann.cut(1, "Elina")
  ann.cut(1, "Gemini")
  ann.cut(1, "Gemini", :bud)
  rank(ann, [pair, trio])
  (ann, pair, trio)
}

test "the vases are shown in her order, with their stems and the spare ones"
    with scenarios, test_tabs {
  play(() => {
    tab = ann_with_two_vases(Office()).0.open("")
    expect tab.texts(css(".vase h3")) == ["2. Cup 2", "1. Cup 1"]
    expect tags_in(tab, 2) == ["1", "2"] and tags_in(tab, 1) == ["3", "4", "5"]
    expect tab.texts(css("[data-class='1'] .name")) == ["Peace", "Elina", "Gemini"]
    expect tab.count(css("[data-class='1'] .drawing .bloom.perfect")) == 3
    expect tab.texts(css(".spare .tag")) == ["6"]
    expect tab.texts(css(".stats dd")) == ["0", "2", "0", "1"]
  })
}

test "when a bloom opens too far, the lower class gives up a stem, and says so"
    with scenarios, test_tabs {
  play(() => {
    tab = ann_with_two_vases(Office()).0.open("")
    tab.click("Stem 2, Peace")
    tab.click("Grade stem 2 blown")
    expect tags_in(tab, 2) == ["1", "3"] and tags_in(tab, 1).is_empty()
    expect tab.texts(css(".shortfall"))
      == ["You need 1 more variety at the perfect stage, or to rank this class higher."]
    expect tab.texts(css(".stats dd")) == ["0", "1", "1", "4"]

    tab.click("Stem 6, Gemini")
    tab.click("Discard")
    expect tab.texts(css(".spare .tag")) == ["2", "4", "5"]
  })
}

test "a class that she hasn't the stems for says how many more would fill it"
    with scenarios, test_tabs {
  play(() => {
    office = Office()
    (ann, _, _) = ann_with_two_vases(office)
    rank(ann, [office.publish(3, 5, :perfect, :matching), office.publish(4, 2, :bud, :different)])
    rank(ann, [office.publish(5, 1, :full, :matching)])
    expect ann.open("").texts(css(".shortfall")) == [
      "You need 5 more perfect stems of one variety.",
      "You need 1 more variety in bud.",
      "You need 1 more full bloom.",
    ]
  })
}

test "a vase is drawn with its own blooms, or with an outline for each that it wants"
    with scenarios, test_tabs {
  play(() => {
    office = Office()
    (ann, _, _) = ann_with_two_vases(office)
    _ = ann.client.send(Server.stems.add(ann.show_id, "Pascali", :white, :bud, 1))
    rank(ann, [office.publish(3, 2, :bud, :different), office.publish(4, 24, :full, :matching)])
    tab = ann.open("")
    expect tab.count(css("[data-class='3'] .drawing .bloom")) == 2
    expect tab.count(css("[data-class='3'] .drawing .bud.{each("pink", "white")}")) == 1
    expect tab.count(css("[data-class='4'] .outline")) == 24
  })
}

test "when a class closes, its stems go to the next one" with scenarios, test_tabs {
  play(() => {
    office = Office()
    (ann, pair, _) = ann_with_two_vases(office)
    ann.discard(3)
    tab = ann.open("")
    expect tags_in(tab, 1).is_empty()
    office.set_status(pair, :closed)
    expect becomes_true(15s, () => tags_in(tab, 1) == ["1", "4", "5"])
    expect tab.texts(css(".missed strong")) == ["2. Cup 2"]
  })
}

test "a newcomer is told how to begin" with scenarios, test_tabs {
  play(() => {
    tab = Grower("ann", Office()).client.open_tab("/")
    tab.click("Spring Show")
    tab.click("List your roses")
    expect tab.address().ends_with("/roses")
  })
}

test "a regrade moves only the stem that it has to, and undoing it puts that back" with scenarios {
  play(() => {
    (ann, pair, _) = ann_with_two_vases(Office())
    ann.cut(1, "Peace")
    ann.regrade(1, :full)
    expect proposed(ann) == [(2, [2, 7]), (1, [3, 4, 5])]
    ann.regrade(1, :perfect)
    expect proposed(ann) == [(2, [1, 2]), (1, [3, 4, 5])]

    ann.client.send(Server.ranking.move(pair, none))
    expect proposed(ann) == [(1, [3, 4, 5]), (2, [1, 2])]
  })
}
