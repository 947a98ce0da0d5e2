import calls { Edit }
import test_tabs { css }
import server/scenarios
import ./main { play }
import ./helpers/accounts { joined, signed_in }
import ./helpers/office { show_details }

test "a secretary adds a show and corrects it, and a grower can do neither"
    with scenarios, test_tabs {
  play(() => {
    (office, ann) = (signed_in("admin").open_tab("/"), joined("ann"))
    tab = ann.open_tab("/")
    expect tab.has_text(css(".empty"), "No show is coming up") and not tab.is_visible("New show")

    office.click("New show")
    office.type("Title", "Sumer Show")
    office.type("Date", "2027-06-19")
    office.click("Save show")
    expect office.address().ends_with("/schedule")
    office.visit("/")
    office.click("Edit Sumer Show")
    office.type("Title", "Summer Show")
    office.click("Save show")
    tab.reload()
    expect tab.texts(css(".show h3")) == ["Summer Show"]

    show = copy ann.send(Server.shows.list())[0]
    change = Edit.of(show.details, show_details("Mine"))
    expect ann.send(Server.shows.update(show.id, change)) fails e and e.kind is :forbidden
    expect ann.send(Server.shows.add(show.details)) fails e and e.kind is :forbidden
  })
}

test "shows are listed by date, and today's isn't yet an earlier one" with scenarios, test_tabs {
  play(() => {
    secretary = signed_in("admin")
    for (title, month, day) in [("June", 6, 19), ("Jan", 1, 9), ("Today", 3, 1), ("Feb", 2, 28)] {
      _ = secretary.send(Server.shows.add(show_details(title, month, day)))
    }

    tab = joined("ann").open_tab("/")
    expect tab.texts(css(".coming h3")) == ["Today", "June"]
    expect tab.texts(css(".earlier h3")) == ["Feb", "Jan"]
  })
}
