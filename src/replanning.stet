// Tells a grower which stems to move after a replan.
import calls { Seen }
import server/backend { User }
import ../share/stem { Stem }
import ./access
import ./bench { Bench }
import ./classes { ShownClass }
import ./plan { PlannedVase }
import ./state { State }
import ./vases { EnteredVase }

// How a vase differs from the one that she has arranged. If nothing `is_left`, it goes without.
pub data Change { class: ShownClass, take_out: List<Stem>, put_in: List<Stem>, is_left: Bool }

export query changes(user: User, db: State, show_id: Text) -> List<Change> {
  // She's never told to move a stem that she has entered.
  claim if succeeds {
    every change in result {
      db.has_entered_none_of(change.take_out, show_id, user.id)
        and db.has_entered_none_of(change.put_in, show_id, user.id)
    }
  }

  own = access.bench(db, user, show_id)
  changes_in(own, vases.proposals(db, user, show_id, own), vases.entered(db, user, show_id))
}

// She has moved the stems, so later replans start from here.
export mutation confirm(user: User, edit db: State, show_id: Text, seen: Seen<List<Change>>) {
  var own = access.bench(db, user, show_id)
  planned = vases.proposals(db, user, show_id, own)
  current = changes_in(own, planned, vases.entered(db, user, show_id))
  seen.check_unchanged(current, "There's been another replan. Look it over first.")
  for proposal in planned { own.arrange(proposal.class.id, proposal.stems) }
  vases.save_bench(edit db, user, show_id, own)
}

fn changes_in(own: Bench, planned: [PlannedVase], done: [EnteredVase]) -> List<Change> {
  // She's told to put in each proposed stem that isn't on record as being in its vase already.
  claim every vase in planned {
    every stem in vase.stems {
      own.arranged_for(vase.class.id).has(stem)
        or any change in result { change.class == vase.class and change.put_in.has(stem) }
    }
  }

  // She's told to take out each stem that's on record as being in a vase where it isn't proposed,
  // unless she has entered it.
  claim every vase in planned {
    every stem in own.arranged_for(vase.class.id) {
      vase.stems.has(stem)
        or is_entered(stem, done)
        or any change in result { change.class == vase.class and change.take_out.has(stem) }
    }
  }

  // Each move takes its vase closer to the proposed one.
  claim every change in result {
    any vase in planned {
      change.class == vase.class
        and (every stem in change.put_in { vase.stems.has(stem) })
        and every stem in change.take_out { not vase.stems.has(stem) }
    }
  }

  planned.filter_map(proposal => {
    arranged = own.arranged_for(proposal.class.id)
    change = Change {
      class: proposal.class,
      take_out: arranged.filter(
        stem => not proposal.stems.has(stem) and not is_entered(stem, done)
      ),
      put_in: proposal.stems.filter(stem => not arranged.has(stem)),
      is_left: not proposal.stems.is_empty(),
    }

    if change.take_out.is_empty() and change.put_in.is_empty() { none } else { some(change) }
  })
}

fn is_entered(stem: Stem, done: [EnteredVase]) -> Bool {
  done.any(vase => vase.stems.any(other => other.number == stem.number))
}
