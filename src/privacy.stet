// Proves that no query about a show tells a grower of anyone else's bench or entries. Each function
// runs a query on two stores that differ only in what's hidden, and compares the replies or the
// refusals. Nothing calls them. Add one for each new query that reads benches or entries.
import server/backend { Staff, User }
import ./access
import ./bench { Bench }
import ./classes
import ./entry_book
import ./ranking
import ./replanning
import ./shows
import ./snapshot { Snapshot }
import ./state { State }
import ./stems
import ./vases

// Any number of other people's benches and entries may be added, removed or changed. This doesn't
// use access.stet, or a mistake there would change the rule along with the code.
spec fn differ_only_in_others(one: State, other: State, grower_id: Text) -> Bool {
  identical(other, State { ..one, benches: other.benches, entries: other.entries })
    and (every show_id: Text {
      identical(one.benches.row((show_id, grower_id)), other.benches.row((show_id, grower_id)))
    })
    and every show_id: Text {
      every class_id: Text {
        identical(
          one.entries.row((show_id, grower_id, class_id)),
          other.entries.row((show_id, grower_id, class_id)),
        )
      }
    }
}

type Outcome<T, E> = replied(T) | refused(E)

fn outcome<T, E>(call: fn() -> T fails E) -> Outcome<T, E> {
  :replied(call() catch refusal { return :refused(refusal) })
}

// ## What a grower is sent

pub fn same_morning(one: State, other: State, user: User, show_id: Text) -> ProofOnly<Bool>
    fails nothing {
  proved require differ_only_in_others(one, other, user.id)
  claim result

  _ = same_own_entries(one, other, user, show_id)
  _ = same_entered_vases(one, other, user, show_id)

  // The proof is too long in one piece, so the parts that are handed the store come first.
  own = access.bench(one, user, show_id) catch _ { Bench {} }
  done = vases.entered(one, user, show_id) catch _ { [] }
  plans = (vases.planned_beside(one, own, done), vases.planned_beside(other, own, done))
  prove identical(plans.0, plans.1)
  missed = (vases.missed(one, own, done), vases.missed(other, own, done))
  prove identical(missed.0, missed.1)

  in_one = outcome(() => vases.morning(user, one, show_id))
  in_other = outcome(() => vases.morning(user, other, show_id))
  proof_only(identical(in_one, in_other))
}

pub fn same_stems(one: State, other: State, user: User, show_id: Text) -> ProofOnly<Bool>
    fails nothing {
  proved require differ_only_in_others(one, other, user.id)
  claim result

  _ = same_own_entries(one, other, user, show_id)
  in_one = outcome(() => stems.mine(user, one, show_id))
  in_other = outcome(() => stems.mine(user, other, show_id))
  proof_only(identical(in_one, in_other))
}

pub fn same_ranking(one: State, other: State, user: User, show_id: Text) -> ProofOnly<Bool>
    fails nothing {
  proved require differ_only_in_others(one, other, user.id)
  claim result

  _ = same_own_entries(one, other, user, show_id)
  in_one = outcome(() => ranking.mine(user, one, show_id))
  in_other = outcome(() => ranking.mine(user, other, show_id))
  proof_only(identical(in_one, in_other))
}

pub fn same_notice(one: State, other: State, user: User, show_id: Text) -> ProofOnly<Bool>
    fails nothing {
  proved require differ_only_in_others(one, other, user.id)
  claim result

  _ = same_own_entries(one, other, user, show_id)
  _ = same_entered_vases(one, other, user, show_id)
  snapshots =
    (outcome(() => Snapshot(one, user, show_id)), outcome(() => Snapshot(other, user, show_id)))
  prove identical(snapshots.0, snapshots.1)

  in_one = outcome(() => replanning.notice(user, one, show_id))
  in_other = outcome(() => replanning.notice(user, other, show_id))
  proof_only(identical(in_one, in_other))
}

pub fn same_shows(one: State, other: State, user: User, show_id: Text) -> ProofOnly<Bool>
    fails nothing {
  proved require differ_only_in_others(one, other, user.id)
  claim result

  in_one = (outcome(() => shows.list(user, one)), outcome(() => shows.one(user, one, show_id)))
  in_other =
    (outcome(() => shows.list(user, other)), outcome(() => shows.one(user, other, show_id)))
  proof_only(identical(in_one, in_other))
}

// ## What only a secretary is sent

// She sees entries, but no bench makes any difference to the entry book or the schedule.
pub fn same_office(one: State, other: State, staff: Staff, show_id: Text) -> ProofOnly<Bool>
    fails nothing {
  proved require identical(other, State { ..one, benches: other.benches })
  claim result

  books = (
    outcome(() => entry_book.by_class(staff, one, show_id)),
    outcome(() => entry_book.by_class(staff, other, show_id)),
  )
  schedules = (
    outcome(() => classes.list(staff, one, show_id)),
    outcome(() => classes.list(staff, other, show_id)),
  )
  proof_only(identical(books.0, books.1) and identical(schedules.0, schedules.1))
}

// ## Steps that the proofs above share

// A walk over her entries finds the same rows in the same order, whatever else is in the table.
fn same_own_entries(one: State, other: State, user: User, show_id: Text) -> ProofOnly<Bool>
    fails nothing {
  proved require differ_only_in_others(one, other, user.id)
  claim result

  in_one = access.own_entries(one, user, show_id)
  in_other = access.own_entries(other, user, show_id)
  prove every row in in_one { in_other.has(row) }
  prove every row in in_other { in_one.has(row) }
  proof same_members_sorted(in_one, in_other, (a, b) => a.0 < b.0)
  proof_only(identical(in_one, in_other))
}

fn same_entered_vases(one: State, other: State, user: User, show_id: Text) -> ProofOnly<Bool>
    fails nothing {
  proved require differ_only_in_others(one, other, user.id)
  claim result

  _ = same_own_entries(one, other, user, show_id)
  in_one = outcome(() => vases.entered(one, user, show_id))
  in_other = outcome(() => vases.entered(other, user, show_id))
  proof_only(identical(in_one, in_other))
}
