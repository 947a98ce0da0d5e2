// A show's classes, which a secretary drafts, publishes and closes.
import calls { Edit, Seen }
import server/backend { Staff, Tx }
import ../share/requirement { Requirement }
import ./access
import ./state { Class, ClassNumber, State, Title }
import ./usual_classes { usual_classes }

pub type Status = state.Status

pub data ClassDetails { number: ClassNumber, title: Title, requirement: Requirement }

// `revision` counts its changes of status, so that a late Close can't undo a newer Reopen.
pub data ShownClass { key id: Text, details: ClassDetails, status: Status, revision: Int }

fn ClassDetails.new(class: Class) -> ClassDetails {
  ClassDetails { number: class.number, title: class.title, requirement: class.requirement }
}

pub fn ShownClass.new(id: Str, class: Class) -> ShownClass {
  ShownClass { id, details: ClassDetails(class), status: class.status, revision: class.revision }
}

pub spec fn ShownClass.has_saved_requirement(self, db: State) -> Bool {
  db.classes.row(@id) is some(saved) and saved.requirement == @details.requirement
}

fn in_order(classes: [(Text, Class)]) -> List<ShownClass> {
  classes.map(((id, class)) => ShownClass(id, class)).sorted_by(class => class.details.number)
}

pub fn published(db: State, show_id: Str) -> List<ShownClass> {
  in_order(access.published_classes(db, show_id))
}

// The whole schedule, with its drafts.
export query list(staff: Staff, db: State, show_id: Text) -> List<ShownClass> {
  in_order(access.classes_to_manage(db, staff, show_id))
}

// Adds a draft, and returns its id.
export mutation add(
  _: Staff,
  edit db: State,
  edit tx: Tx,
  show_id: Text,
  details: ClassDetails,
) -> Text {
  _ = access.show(db, show_id)
  check_number_is_free(db, show_id, details.number)
  ClassDetails { number, title, requirement } = details
  id = tx.new_id()
  db.classes.insert(id, Class { show_id, number, title, requirement })
  id
}

// Starts an empty schedule off with drafts of the usual classes.
export mutation add_usual(staff: Staff, edit db: State, edit tx: Tx, show_id: Text) {
  if not access.classes_to_manage(db, staff, show_id).is_empty() {
    fail calls.invalid("This show already has classes.")
  }

  for at, usual in usual_classes {
    class = Class { show_id, number: at + 1, title: usual.title, requirement: usual.requirement }
    db.classes.insert(tx.new_id(), class)
  }
}

export mutation update(
  staff: Staff,
  edit db: State,
  class_id: Text,
  change: Edit<ClassDetails>,
) -> ClassDetails {
  saved = access.class_to_manage(db, staff, class_id)
  details = change.over(ClassDetails(saved))
  ClassDetails { number, title, requirement } = details
  if number != saved.number { check_number_is_free(db, saved.show_id, number) }
  if requirement != saved.requirement and db.has_entries(class_id) {
    fail calls.invalid("Class {saved.number} has entries, so what it calls for can't change.")
  }

  if requirement != saved.requirement { count_change(edit db, class_id, saved) }
  db.classes.put(class_id, Class { ..saved, number, title, requirement })
  details
}

// A secretary can't note a plan on a grower's bench, so the notice goes by this count. Nobody can
// have ranked a draft.
fn count_change(edit db: State, class_id: Str, saved: Class) {
  if saved.status is not :draft { db.class_changes.put(class_id, db.changes_to(class_id) + 1) }
}

fn check_number_is_free(db: State, show_id: Str, number: Int) {
  if db.classes.find(it => it.number, (Text(show_id), number)) is not none {
    fail calls.invalid("This show already has a class {number}.", field: "number")
  }
}

export mutation remove(staff: Staff, edit db: State, seen: Seen<ShownClass>) {
  id = seen.value.id
  saved = access.class_to_manage(db, staff, id)
  seen.check_unchanged(ShownClass(id, saved))
  if db.has_entries(id) {
    fail calls.invalid("Class {saved.number} has entries, so it can't be removed.")
  }

  count_change(edit db, id, saved)
  db.classes.remove(id)
}

// Publishes, closes or reopens the classes that the secretary was looking at: all or none of them.
export mutation set_status(
  staff: Staff,
  edit db: State,
  seen: Seen<List<ShownClass>>,
  status: Status,
) {
  ids = seen.value.map(class => class.id)
  seen.check_unchanged(ids.map(id => ShownClass(id, access.class_to_manage(db, staff, id))))
  for id in ids {
    saved = access.class_to_manage(db, staff, id)
    if status is :draft {
      fail calls.invalid("A published class can't become a draft again.")
    }

    if saved.status is :draft and status is :closed {
      fail calls.invalid("Class {saved.number} hasn't been published, so it can't be closed.")
    }

    if status != saved.status { count_change(edit db, id, saved) }
    db.classes.put(id, Class { ..saved, status, revision: saved.revision + 1 })
  }
}
