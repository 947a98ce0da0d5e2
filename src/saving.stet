// Saves each change that a grower makes, along with what record.stet notes of it.
import server/backend { User }
import ./access
import ./bench { Bench }
import ./doubts { Doubts }
import ./plan { PlannedVase }
import ./record { Act, Outlook, differ_only_in_record }
import ./state { State }
import ./vases

// Saves a change to her stems or ranking.
pub fn save_bench(
  edit db: State,
  user: User,
  show_id: Str,
  take changed: Bench,
  is_adding_stems: Bool = false,
) {
  claim identical(db, State { ..old db, benches: db.benches })
  claim if succeeds {
    db.benches.differs_only_at(old db.benches, (show_id, user.id))
  }

  claim if succeeds { db.benches.row((show_id, user.id))?.owner == user.id }
  claim if succeeds {
    differ_only_in_record(db.saved_bench(show_id, user.id), old changed)
  }

  claim if succeeds
      and (old db).keeps_entered_stems()
      and (old db).loses_no_entered_stem(old changed, show_id, user.id) {
    db.keeps_entered_stems()
  }

  act: Act = if is_adding_stems { :add_stems } else { :edit_bench }
  before = vases.proposals(db, user, show_id, access.bench(db, user, show_id))
  note(edit changed, db, user, show_id, before, act, vases.doubts_now(db, user, show_id))
  access.put_bench(edit db, user, show_id, changed)
}

// Saves the press of a button on a vase or on the notice. Any entry has been added or removed
// already. `doubts` is what she still has to check, and has to be worked out before that.
pub fn save_press(
  edit db: State,
  user: User,
  show_id: Str,
  before: [PlannedVase],
  press: Act,
  doubts: Doubts,
) {
  claim identical(db, State { ..old db, benches: db.benches })
  claim if succeeds {
    db.benches.differs_only_at(old db.benches, (show_id, user.id))
  }

  claim if succeeds { db.benches.row((show_id, user.id))?.owner == user.id }
  claim if succeeds and (old db).keeps_entered_stems() { db.keeps_entered_stems() }

  var own = access.bench(db, user, show_id)
  note(edit own, db, user, show_id, before, press, doubts)
  access.put_bench(edit db, user, show_id, own)
}

fn note(
  edit own: Bench,
  db: State,
  user: User,
  show_id: Str,
  before: [PlannedVase],
  act: Act,
  doubts: Doubts,
) {
  claim differ_only_in_record(own, old own)

  done = vases.entered(db, user, show_id)
  outlook = Outlook {
    open: vases.still_open(db, own, done),
    closed: vases.missed(db, own, done),
    entered: vases.stems_in(done),
  }

  record.note(edit own, act, before, outlook)
  vases.note_doubts(edit own, db, done, doubts)
}
