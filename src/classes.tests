import calls { Edit, Seen }
import test_tabs { css }
import server/scenarios
import ./main { play }
import ./ranking
import ./helpers/accounts { invited, joined }
import ./helpers/ann { ann_with_two_vases }
import ./helpers/grower { enter_vase }
import ./helpers/office { Office }

test "a secretary drafts, corrects, publishes, closes and removes a class"
    with scenarios, test_tabs {
  play(() => {
    office = Office()
    tab = office.secretary.open_tab("/shows/{office.show_id}/schedule")
    tab.click("Add a class")
    expect tab.value("Number") == "1"
    tab.type("Title", "Challenge Cup")
    tab.type("Stems", "25")
    tab.click("Save class")
    expect tab.is_visible("Ask for 1 to 24 stems.")
    tab.type("Stems", "3")
    tab.click("Save class")
    expect tab.texts(css(".calls-for")) == ["3 stems · perfect · one variety"]

    tab.click("More for class 1")
    tab.click("Edit")
    tab.type("Stage", "bud")
    tab.type("Varieties", "different")
    tab.click("Save class")
    expect tab.texts(css(".calls-for")) == ["3 stems · bud · all different"]

    expect tab.texts(css("td .badge")) == ["Draft"]
    for (verb, status) in [("Publish", "Open"), ("Close", "Closed"), ("Reopen", "Open")] {
      tab.click("{verb} class 1")
      expect tab.texts(css("td .badge")) == [status]
    }

    tab.click("More for class 1")
    tab.click("Remove")
    tab.click("Remove class")
    expect tab.count(css(".calls-for")) == 0
  })
}

test "a secretary can start from the usual classes, but only once" with scenarios, test_tabs {
  play(() => {
    office = Office()
    tab = office.secretary.open_tab("/")
    tab.click("Spring Show")
    tab.click("Draft the usual classes")
    expect tab.is_visible("Publish 8 drafts") and tab.is_visible("2. Three of a Kind")
    expect office.secretary.send(Server.classes.add_usual(office.show_id)) fails e
      and e.message == "This show already has classes."
  })
}

test "publishing or closing them all changes only the classes that it names"
    with scenarios, test_tabs {
  play(() => {
    office = Office()
    _ = (office.draft(10, 1, :bud, :matching), office.draft(3, 1, :bud, :matching))
    _ = office.publish(2, 1, :bud, :matching)
    tab = office.secretary.open_tab("/shows/{office.show_id}/schedule")
    tab.click("Close all")
    tab.click("Close 1 class")
    expect tab.texts(css("td .badge")) == ["Closed", "Draft", "Draft"]
    tab.click("Publish 2 drafts")
    expect tab.texts(css("td .badge")) == ["Closed", "Open", "Open"]
  })
}

test "a grower sees no draft, and can't change a class" with scenarios {
  play(() => {
    (office, ann) = (Office(), joined("ann"))
    _ = office.draft(1, 1, :bud, :matching)
    class = office.class(office.publish(2, 1, :bud, :matching))
    expect ann.send(Server.ranking.mine(office.show_id)).others == [class]
    expect ann.send(Server.classes.list(office.show_id)) fails e and e.kind is :forbidden

    expect ann.send(Server.classes.add(office.show_id, class.details)) fails e
      and e.kind is :forbidden
    expect ann.send(Server.classes.remove(Seen.of(class))) fails e and e.kind is :forbidden
    closing = Server.classes.set_status(Seen.of([class].list()), :closed)
    expect ann.send(closing) fails e and e.kind is :forbidden
  })
}

test "two classes of one show can't share a number" with scenarios {
  play(() => {
    office = Office()
    (_, second) = (office.draft(1, 1, :bud, :matching), office.draft(2, 1, :bud, :matching))
    refusal = "This show already has a class 1."
    expect office.draft(1, 1, :bud, :matching) fails e and e.message == refusal
    details = office.class(second).details
    change = Edit.of(details, ClassDetails { ..details, number: 1 })
    expect office.secretary.send(Server.classes.update(second, change)) fails e
      and e.message == refusal
    _ = Office().draft(1, 1, :bud, :matching)
  })
}

test "a draft can't be closed, and a published class can't become a draft" with scenarios {
  play(() => {
    office = Office()
    id = office.draft(1, 1, :bud, :matching)
    expect office.set_status(id, :closed) fails e and e.message.contains("hasn't been published")
    office.set_status(id, :open)
    expect office.set_status(id, :draft) fails e and e.message.contains("a draft again")
  })
}

test "a closed class can't become a draft, and its entrant still sees her entry"
    with scenarios, test_tabs {
  has_entry = each(true, false)
  play(() => {
    office = Office()
    (ann, pair, _) = ann_with_two_vases(office)
    if has_entry { enter_vase(ann, pair) }
    office.set_status(pair, :closed)
    expect office.set_status(pair, :draft) fails e
      and e.message == "A published class can't become a draft again."
    expect office.class(pair).status is :closed
    expect ann.open("").texts(css(if has_entry { ".entered h3" } else { ".missed strong" }))
      == ["2. Cup 2"]
  })
}

test "one secretary's late Close doesn't undo another's Reopen" with scenarios {
  play(() => {
    (office, (sue, _)) = (Office(), invited("sue", :secretary))
    id = office.publish(1, 1, :bud, :matching)
    late_close = Server.classes.set_status(Seen.of([office.class(id)].list()), :closed)
    office.set_status(id, :closed)
    office.set_status(id, :open)
    expect sue.send(late_close) fails e and e.code == "changed_elsewhere"
    expect office.class(id).status is :open
  })
}
