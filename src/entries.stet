// A grower enters a vase when it's ready, and can withdraw it until its class closes.
import calls { Seen }
import server/backend { Now, User }
import server/private_rows { Private }
import ./access
import ./plan { PlannedVase, Proposal }
import ./saving
import ./snapshot { Snapshot }
import ./state { Class, Entry, EntryKey, State }
import ./vases { EnteredVase }

// `seen` is only compared, so what's saved is the server's own proposal.
export mutation enter(user: User, edit db: State, now: Now, seen: Seen<Proposal>) {
  spec shown = seen.value

  // What's entered is the vase that she saw, in the class as she saw it, and nothing else.
  claim if succeeds {
    db.classes.row(shown.class.id) is some(saved)
      and saved.requirement == shown.class.details.requirement
      and db.saved_vase((saved.show_id, user.id, shown.class.id)) == shown.stems
      and db.entries.differs_only_at(old db.entries, (saved.show_id, user.id, shown.class.id))
  }

  class_id = seen.value.class.id
  class = access.published_class(db, class_id)
  check_is_open(class, "your vase wasn't entered")
  key = (class.show_id, user.id, class_id)
  if db.entries.has(key) {
    fail calls.invalid("You've already entered class {class.number}.")
  }

  before = Snapshot(db, user, class.show_id)
  vase = before.planned.first_where(it => it.class.id == class_id)
    else fail calls.invalid("Class {class.number} isn't in your ranking.")

  // A shortfall is only advice, so it isn't worked out again to be compared.
  current = Proposal { ..seen.value, class: vase.class, stems: vase.stems }
  seen.check_unchanged(current, "That vase has been replanned. Look it over, and enter it again.")
  if not class.requirement.is_met_by(vase.stems) {
    fail calls.invalid("You haven't the stems for class {class.number}.")
  }

  add_entry(edit db, key, Entry { stems: vase.stems, entered_at: now })
  saving.save_press(edit db, user, class.show_id, before, :enter(vase))
}

fn add_entry(edit db: State, key: EntryKey, entry: Entry) {
  proved require db.has_entered_none_of(entry.stems, key.0, key.1)
  claim identical(db.saved_vase(key), entry.stems)
  claim every other: EntryKey {
    other == key or identical(db.saved_vase(other), (old db).saved_vase(other))
  }

  claim if (old db).has_no_stem_in_two_entries() { db.has_no_stem_in_two_entries() }

  db.entries.insert(key, Private(key.1, entry))
}

export mutation withdraw(user: User, edit db: State, seen: Seen<EnteredVase>) {
  spec shown = seen.value

  // What's withdrawn is the vase that she saw, and nothing else.
  claim if succeeds {
    db.classes.row(shown.class.id) is some(saved)
      and (old db).saved_vase((saved.show_id, user.id, shown.class.id)) == shown.stems
      and db.entries.row((saved.show_id, user.id, shown.class.id)) is none
      and db.entries.differs_only_at(old db.entries, (saved.show_id, user.id, shown.class.id))
  }

  class_id = seen.value.class.id
  class = access.published_class(db, class_id)
  entered = vases.entered(db, user, class.show_id)
  current = entered.first_where(it => it.class.id == class_id)
    else fail calls.not_found("You have no entry in class {class.number}.")
  check_is_open(class, "your vase stays in it")
  seen.check_unchanged(current)
  before = Snapshot(db, user, class.show_id)
  db.entries.remove((class.show_id, user.id, class_id))
  withdrawn = PlannedVase { class: current.class, stems: current.stems }
  saving.save_press(edit db, user, class.show_id, before, :withdraw(withdrawn))
}

fn check_is_open(class: Class, outcome: Str) {
  if class.status is not :open {
    fail calls.invalid("The secretary has closed class {class.number}, so {outcome}.")
  }
}
