// Saves each change that a grower makes, along with what record.stet and doubts.stet note of it.
import server/backend { User }
import ./access
import ./bench { Bench }
import ./doubts
import ./record { Act, Outlook, differ_only_in_record }
import ./snapshot { Snapshot }
import ./state { State }
import ./vases { has_entry }

// Saves a change to her stems or ranking.
pub fn save_bench(
  edit db: State,
  user: User,
  show_id: Str,
  take changed: Bench,
  is_adding_stems: Bool = false,
) {
  claim identical(db, State { ..old db, benches: db.benches })
  claim if succeeds {
    db.benches.differs_only_at(old db.benches, (show_id, user.id))
  }

  claim if succeeds { db.benches.row((show_id, user.id))?.owner == user.id }
  claim if succeeds {
    differ_only_in_record(db.saved_bench(show_id, user.id), old changed)
  }

  claim if succeeds
      and (old db).keeps_entered_stems()
      and (old db).loses_no_entered_stem(old changed, show_id, user.id) {
    db.keeps_entered_stems()
  }

  act: Act = if is_adding_stems { :add_stems } else { :edit_bench }
  note(edit changed, db, user, show_id, Snapshot(db, user, show_id), act)
  access.put_bench(edit db, user, show_id, changed)
}

// Saves the press of a button on a vase or on the notice, once any entry has been added or removed.
pub fn save_press(edit db: State, user: User, show_id: Str, before: Snapshot, press: Act) {
  // A snapshot from after that would count the wrong classes' changes, and could lose a warning.
  proved require match press {
    :enter(vase) => not has_entry(before.entered, vase.class.id)
    :withdraw(vase) => has_entry(before.entered, vase.class.id)
    else => true
  }

  claim identical(db, State { ..old db, benches: db.benches })
  claim if succeeds {
    db.benches.differs_only_at(old db.benches, (show_id, user.id))
  }

  claim if succeeds { db.benches.row((show_id, user.id))?.owner == user.id }
  claim if succeeds and (old db).keeps_entered_stems() { db.keeps_entered_stems() }

  var own = access.bench(db, user, show_id)
  note(edit own, db, user, show_id, before, press)
  access.put_bench(edit db, user, show_id, own)
}

fn note(edit own: Bench, db: State, user: User, show_id: Str, before: Snapshot, act: Act) {
  claim differ_only_in_record(own, old own)

  done = vases.entered(db, user, show_id)
  outlook = Outlook {
    open: vases.still_open(db, own, done),
    closed: vases.missed(db, own, done),
    entered: vases.stems_in(done),
  }

  record.note(edit own, act, before.planned, outlook)
  doubts.note(edit own, act, before, db, done)
}
