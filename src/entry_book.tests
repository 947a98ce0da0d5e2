import calls { ExportCall, Seen }
import test_tabs { css, open_tab }
import server/scenarios { TestClient, becomes_true, wait }
import ./classes
import ./main { play }
import ./helpers/accounts { join_by_form, sign_in_by_form }
import ./helpers/ann { ann_with_two_vases }
import ./helpers/grower { Grower, enter_vase, entering, morning_of, rank, tags_in }
import ./helpers/office { Office }
import ./helpers/races { each_order, race }

test "the secretary sees entries by class as they come in, and closes one"
    with scenarios, test_tabs {
  play(() => {
    office = Office()
    (ann, pair, trio) = ann_with_two_vases(office)
    (_, _) = (office.publish(3, 1, :full, :matching), office.draft(4, 1, :bud, :matching))
    tab = office.secretary.open_tab("/shows/{office.show_id}/entries")
    expect tab.texts(css(".class-entries h2")) == ["1. Cup 1", "2. Cup 2", "3. Cup 3"]
    expect tab.texts(css(".stats dd")) == ["0", "0", "3 of 3"]

    bo = Grower("bo", office)
    bo.cut(2, "Pascali")
    rank(bo, [pair])
    enter_vase(bo, pair)
    wait(1m)
    for class_id in [copy pair, trio] { enter_vase(ann, class_id) }
    expect becomes_true(15s, () => tab.texts(css(".stats dd")) == ["3", "2", "3 of 3"])
    expect tab.texts(css("[data-class='2'] .grower")) == ["bo", "ann"]
    expect tab.texts(css("[data-class='2'] .exhibit")) == ["Pascali × 2", "Peace × 2"]
    expect tab.texts(css("[data-class='1'] .exhibit")) == ["Elina", "Gemini", "Peace"]
    expect tab.texts(css(".count")) == ["1 entry", "2 entries", "No entries"]

    tab.click("Close class 2")
    expect tab.texts(css(".stats dd")) == ["3", "2", "2 of 3"]
    expect office.class(pair).status is :closed
  })
}

test "README.md's morning goes as it says, from a new show to an entry in the book"
    with scenarios, test_tabs {
  play(() => {
    tab = open_tab("/")
    sign_in_by_form(tab, "admin", "a-password")
    tab.click("New show")
    tab.type("Title", "Summer Show")
    tab.type("Date", "2027-06-19")
    tab.click("Save show")
    for (title, stems, mix) in [("Trio", "3", "matching"), ("Pair", "2", "different")] {
      tab.click("Add a class")
      for (field, typed) in [("Title", title), ("Stems", stems), ("Varieties", mix)] {
        tab.type(field, typed)
      }

      tab.click("Save class")
    }

    tab.click("Publish 2 drafts")
    tab.click("Sign out")

    join_by_form(tab, "ann")
    tab.click("Summer Show")
    tab.click("Roses")
    for (variety, count) in [("Peace", "4"), ("Elina", "1"), ("Gemini", "1")] {
      tab.type("Variety", variety)
      tab.type("How many", count)
      tab.click("Add stems")
    }

    for target in ["Classes", "Rank class 1", "Rank class 2", "Vases"] { tab.click(target) }
    expect tags_in(tab, 1) == ["1", "2", "3"] and tags_in(tab, 2) == ["4", "5"]
    tab.click("Stem 2, Peace")
    tab.click("Grade stem 2 blown")
    expect tab.texts(css(".replanned li")) == [
      "Class 1: take out Peace #2, and put in Peace #4.",
      "Class 2: take out Peace #4, and put in Gemini #6.",
    ]

    for target in ["I've moved them", "Enter class 1", "Sign out"] { tab.click(target) }
    sign_in_by_form(tab, "admin", "a-password")
    tab.click("Summer Show")
    tab.click("Entries")
    expect tab.texts(css("[data-class='1'] .grower")) == ["ann"]
    expect tab.texts(css(".exhibit")) == ["Peace × 3"]
  })
}

test "an entry stays as it is for a finer stem, and the secretary isn't sent its quality"
    with scenarios, test_tabs {
  play(() => {
    office = Office()
    single = office.publish(1, 1, :perfect, :matching)
    (ann, bo) = (Grower("ann", office), Grower("bo", office))
    ann.cut(1, "Peace")
    bo.cut(1, "Peace", quality: :outstanding)
    for grower in [copy ann, bo] {
      rank(grower, [single])
      enter_vase(grower, single)
    }

    ann.cut(1, "Peace", quality: :outstanding)
    entered = morning_of(ann).entered
    expect entered.flat_map(vase => vase.stems.map(stem => stem.number)) == [1]
    expect ann.mark(1, :fair) fails e and e.message.starts_with("Stem 1 is entered in class 1.")

    tab = office.secretary.open_tab("/shows/{office.show_id}/entries")
    expect tab.texts(css(".exhibit")) == ["Peace", "Peace"]
    reply = office.secretary.post_call(Server.entry_book.by_class(office.show_id))
    expect reply.contains("Peace") and not reply.contains(each("quality", "outstanding", "good"))
  })
}

test "a grower can't open the entries or the schedule" with scenarios, test_tabs {
  play(() => {
    ann = Grower("ann", Office())
    expect ann.client.send(Server.entry_book.by_class(ann.show_id)) fails e and e.kind is :forbidden
    tab = ann.open(each("/entries", "/schedule"))
    expect tab.is_visible("Go to the shows")
      and tab.texts(css("nav a")) == ["Vases", "Roses", "Classes"]
  })
}

const names: List<Text> = ["ann", "bo", "cy"]

// Each grower's call to enter class 1, and then the secretary's to close it. None is sent yet.
fn growers_and_close(office: Office) -> List<(TestClient, ExportCall<()>)> {
  class_id = office.publish(1, 1, :perfect, :matching)
  var racers = names.map(name => {
    grower = Grower(name, office)
    grower.cut(1, "Peace")
    rank(grower, [class_id])
    (grower.client, entering(grower, class_id))
  })

  closing = Server.classes.set_status(Seen.of([office.class(class_id)].list()), :closed)
  racers.push((office.secretary, closing))
  racers
}

test "when growers race the secretary's Close, she sees just the entries that were accepted"
    with scenarios {
  set_time_limit(3m)
  order = each_order(4)
  play(() => {
    office = Office()
    racers = growers_and_close(office)
    simulate(only: [], () => {
      replies = race(order, i => racers[i].0.post_call(racers[i].1))
      book = office.secretary.send(Server.entry_book.by_class(office.show_id))
      expect book[0].class.status is :closed
      for i, name in names {
        is_entered = book[0].entries.any(entry => entry.grower == name)
        expect is_entered == (replies[i].status() == 200)
        expect is_entered or replies[i].contains("The secretary has closed class 1")
      }
    })
  })
}

// A simulation only samples the orders. Changes take effect one at a time, so this tries all 24.
test "in every order of three entries and a Close, just those before the Close are accepted"
    with scenarios {
  set_time_limit(3m)
  order = each_order(4)
  play(() => {
    office = Office()
    racers = growers_and_close(office)
    for at, racer in order {
      reply = racers[racer].0.post_call(racers[racer].1)
      is_late = order[..at].has(3)
      expect (reply.status() == 200) == (not is_late)
      expect reply.contains("The secretary has closed class 1") == is_late
      wait(1s)  // The book goes by the time of each entry.
    }

    book = office.secretary.send(Server.entry_book.by_class(office.show_id))
    in_time = order[..order.find(3) else panic("the Close is in every order")]
    expect book[0].entries.map(entry => entry.grower) == in_time.map(racer => names[racer])
  })
}
