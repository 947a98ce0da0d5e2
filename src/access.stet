// Who may see and do what. Queries and mutations get their rows from these functions, and don't
// test the user themselves. An export that takes `Staff` is only for secretaries and admins.
import calls
import server/backend { Staff, User }
import server/private_rows { Private }
import ./bench { Bench }
import ./roles { Role }
import ./state { Class, Entry, Show, State }

pub fn is_secretary(user: User) -> Bool { user.role >= Role.secretary.rank() }

// Everyone who is signed in may see every show.
pub fn show(db: State, id: Str) -> Show {
  db.shows.get(id) else fail calls.not_found("There's no such show.")
}

// All of a show's classes, with their ids.
pub fn classes_to_manage(db: State, _: Staff, show_id: Str) -> List<(Text, Class)> {
  classes(db, show_id)
}

// Only secretaries see the drafts.
pub fn published_classes(db: State, show_id: Str) -> List<(Text, Class)> {
  classes(db, show_id).filter(((_, class)) => class.status is not :draft)
}

fn classes(db: State, show_id: Str) -> List<(Text, Class)> {
  _ = show(db, show_id)
  db.classes.all_with_key(it => it.show, show_id).to_list()
}

// To a grower, a draft is no different from a class that doesn't exist.
pub fn find_published_class(db: State, id: Str) -> Class? {
  class = try db.classes.get(id)
  if class.status is :draft { none } else { class }
}

pub fn published_class(db: State, id: Str) -> Class {
  find_published_class(db, id) else fail calls.not_found("That class isn't on the schedule.")
}

// Any secretary may change any class.
pub fn class_to_manage(db: State, _: Staff, id: Str) -> Class {
  db.classes.get(id) else fail calls.not_found("That class has been removed.")
}

// The user's own bench, which starts out empty. Nobody may see another's, whatever their role.
pub fn bench(db: State, user: User, show_id: Str) -> Bench {
  claim if succeeds { identical(result, db.saved_bench(show_id, user.id)) }

  _ = show(db, show_id)
  stored = db.benches.get((show_id, user.id)) else return Bench {}
  own(user, stored) else panic("a bench is saved under its owner's id")
}

pub fn put_bench(edit db: State, user: User, show_id: Str, take changed: Bench) {
  claim identical(db.saved_bench(show_id, user.id), changed)
  claim if (old db).keeps_entered_stems()
      and (old db).loses_no_entered_stem(changed, show_id, user.id) {
    db.keeps_entered_stems()
  }

  db.benches.put((show_id, user.id), Private(user.id, changed))
}

// The user's own entries in a show, each with its class's id.
pub fn own_entries(db: State, user: User, show_id: Str) -> List<(Text, Entry)> {
  claim every (class_id, entry) in result {
    db.entries.row((show_id, user.id, class_id)) is not none
      and entry.stems == db.saved_vase((show_id, user.id, class_id))
  }

  claim every class_id: Text {
    if db.entries.row((show_id, user.id, class_id)) is not none {
      any found in result { found.0 == class_id }
    }
  }

  claim every (class_id, entry) in result {
    identical(db.saved_entry((show_id, user.id, class_id)), some(entry))
  }

  claim every i in 1..result.size { result[i - 1].0 < result[i].0 }

  rows = db.entries.all().under((show_id, user.id)).to_list()
  prove every row in rows { row.0.0 == show_id and row.0.1 == user.id }
  prove every i in 1..rows.size { rows[i - 1].0 < rows[i].0 }
  rows.map(((key, stored)) => {
    (key.2, own(user, stored) else panic("an entry is saved under its owner's id"))
  })
}

// Everyone's entries in a class, each with its grower's id. Only a secretary has a Staff.
pub fn entries_in(db: State, _: Staff, class_id: Str) -> List<(Text, Entry)> {
  db.entries.all_with_key(it => it.class, class_id).values().map(stored => {
    entry = stored.read(private_rows.read_as(stored.owner)) else panic("an owner can read it")
    (stored.owner, entry)
  })
}

// Returns none if the row is someone else's.
pub fn own<T>(user: User, stored: Private<T>) -> read T? {
  from stored

  claim (result is not none) == (stored.owner == user.id)

  stored.read(private_rows.read_as(user.id))
}
