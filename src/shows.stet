// The society's shows. Each has its own classes, and a grower brings different stems to each.
import calls { Edit }
import time
import server/backend { Staff, Tx, User }
import ./access
import ./state { Show, State, Title, Venue }

pub data ShowDetails { title: Title, date: time.Date, venue: Venue }
pub data ListedShow { key id: Text, details: ShowDetails }

fn ShowDetails.new(show: Show) -> ShowDetails {
  ShowDetails { title: show.title, date: show.date, venue: show.venue }
}

fn ShowDetails.saved(self) -> Show { Show { title: @title, date: @date, venue: @venue } }

// Gives the earliest show first.
export query list(_: User, db: State) -> List<ListedShow> {
  shows = db.shows.all().map(row => ListedShow { id: row.key(), details: ShowDetails(row.value()) })
  shows.sorted_by(show => show.details.date)
}

export query one(_: User, db: State, show_id: Text) -> ShowDetails {
  ShowDetails(access.show(db, show_id))
}

// Returns the new show's id.
export mutation add(_: Staff, edit db: State, edit tx: Tx, details: ShowDetails) -> Text {
  id = tx.new_id()
  db.shows.insert(id, details.saved())
  id
}

export mutation update(
  _: Staff,
  edit db: State,
  show_id: Text,
  change: Edit<ShowDetails>,
) -> ShowDetails {
  details = change.over(ShowDetails(access.show(db, show_id)))
  db.shows.put(show_id, details.saved())
  details
}
