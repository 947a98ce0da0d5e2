import test_tabs { css }
import server/scenarios
import ./main { play }
import ./helpers/grower { Grower, rank }
import ./helpers/office { Office }

fn ranked_numbers(grower: Grower) -> List<Int> {
  grower.client.send(Server.ranking.mine(grower.show_id)).ranked.map(class => class.details.number)
}

fn three_classes(office: Office) -> List<Text> {
  [1, 2, 3].map(number => office.publish(number, 1, :perfect, :matching))
}

test "a grower picks classes, puts them in order and drops one" with scenarios, test_tabs {
  play(() => {
    office = Office()
    (_, _) = (three_classes(office), office.draft(4, 1, :bud, :matching))
    ann = Grower("ann", office)
    tab = ann.open("/classes")
    expect tab.texts(css(".others strong")) == ["1. Cup 1", "2. Cup 2", "3. Cup 3"]
    for number in [3, 1, 2] { tab.click("Rank class {number}") }
    expect tab.texts(css(".ranked strong")) == ["3. Cup 3", "1. Cup 1", "2. Cup 2"]
    expect tab.texts(css(".rank")) == ["1st", "2nd", "3rd"]

    tab.drag(css(".ranked strong", text: "2. Cup 2"), css(".ranked strong", text: "3. Cup 3"))
    expect ranked_numbers(ann) == [2, 3, 1]
    tab.click("Drop class 3")
    expect tab.texts(css(".ranked strong")) == ["2. Cup 2", "1. Cup 1"]
    expect tab.texts(css(".others strong")) == ["3. Cup 3"]
  })
}

test "a dragged class stays where it's dropped while the move is on its way"
    with scenarios, test_tabs {
  play(() => {
    office = Office()
    (ids, ann) = (three_classes(office), Grower("ann", office))
    rank(ann, ids)
    tab = ann.open("/classes")
    tab.set_network(:late_request(20s))
    tab.drag(css(".ranked strong", text: "1. Cup 1"), css(".ranked strong", text: "3. Cup 3"))
    expect tab.texts(css(".ranked strong")) == ["2. Cup 2", "3. Cup 3", "1. Cup 1"]
    expect ranked_numbers(ann) == [1, 2, 3]
    scenarios.wait(30s)
    expect ranked_numbers(ann) == [2, 3, 1]
  })
}

test "a class is ranked once, and a move from a stale screen is refused" with scenarios {
  play(() => {
    office = Office()
    (ids, ann) = (three_classes(office), Grower("ann", office))
    rank(ann, [ids[0], ids[1], ids[0]])
    expect ranked_numbers(ann) == [1, 2]
    ann.client.send(Server.ranking.move(ids[0], none))
    expect ranked_numbers(ann) == [2, 1]

    (moved, above) = each((0, 2), (2, 0), (0, 0))
    expect ann.client.send(Server.ranking.move(ids[moved], ids[above])) fails e
      and e.message.contains("changed elsewhere")
    expect ranked_numbers(ann) == [2, 1]
  })
}

test "a draft or a closed class can't be ranked, and a removed one drops out" with scenarios {
  play(() => {
    office = Office()
    (ids, ann) = (three_classes(office), Grower("ann", office))
    expect rank(ann, [office.draft(4, 1, :bud, :matching)]) fails e and e.kind is :not_found
    office.set_status(ids[2], :closed)
    expect rank(ann, [ids[2]]) fails e and e.message == "Class 3 has closed."

    rank(ann, ids[..2])
    office.remove(ids[0])
    expect ranked_numbers(ann) == [2]
  })
}

test "a ranking holds 100 classes, and a removed one makes room" with scenarios {
  set_time_limit(2m)
  play(() => {
    office = Office()
    ids = List.filled_by(101, i => office.publish(i + 1, 1, :bud, :matching))
    ann = Grower("ann", office)
    expect rank(ann, ids) fails e and e.message.contains("up to 100 classes")
    office.remove(ids[0])
    rank(ann, [ids[100]])
    expect ranked_numbers(ann).size == 100
  })
}
