// What a secretary does in a scene.
import calls { Edit, Seen }
import time
import server/scenarios { TestClient }
import ../../share/requirement { Mix, Requirement }
import ../../share/stem { Stage }
import ../classes { ClassDetails, ShownClass, Status }
import ../shows { ShowDetails }
import ../state { Title }
import ./accounts { signed_in }

pub fn show_details(title: Title, month: Int = 3, day: Int = 1) -> ShowDetails {
  date = time.Date.of(2027, month, day) else panic("no such date")
  ShowDetails { title, date, venue: "Village hall" }
}

// Adds a show that's on the day when a scene starts, and returns its id.
pub fn add_show(secretary: TestClient) -> Text {
  secretary.send(Server.shows.add(show_details("Spring Show")))
}

// A show as its secretary sees it.
pub data Office { secretary: TestClient, show_id: Text }

pub fn Office.new() -> Office {
  secretary = signed_in("admin")
  Office { secretary: copy secretary, show_id: add_show(secretary) }
}

pub fn Office.draft(self, number: Int, stems: Int, stage: Stage, mix: Mix) -> Text {
  requirement = Requirement { stems, stage, mix }
  details = ClassDetails { number, title: "Cup {number}", requirement }
  @secretary.send(Server.classes.add(@show_id, details))
}

pub fn Office.publish(self, number: Int, stems: Int, stage: Stage, mix: Mix) -> Text {
  id = @draft(number, stems, stage, mix)
  @set_status(id, :open)
  id
}

pub fn Office.class(self, id: Str) -> ShownClass {
  listed = @secretary.send(Server.classes.list(@show_id))
  copy (listed.first_where(class => class.id == id) else panic("it isn't listed"))
}

pub fn Office.class_ids(self) -> List<Text> {
  @secretary.send(Server.classes.list(@show_id)).map(class => class.id)
}

pub fn Office.set_status(self, id: Str, status: Status) {
  @secretary.send(Server.classes.set_status(Seen.of([@class(id)].list()), status))
}

pub fn Office.close_and_reopen(self, id: Str) {
  @set_status(id, :closed)
  @set_status(id, :open)
}

// Has the class call for this many stems.
pub fn Office.resize(self, id: Str, stems: Int) {
  was = @class(id).details
  var resized = copy was
  resized.requirement.stems = stems
  _ = @secretary.send(Server.classes.update(id, Edit.of(was, resized)))
}

pub fn Office.remove(self, id: Str) { @secretary.send(Server.classes.remove(Seen.of(@class(id)))) }
