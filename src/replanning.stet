// Tells a grower which stems to move after a replan.
import calls { Seen }
import server/backend { User }
import ../share/notice as shared
import ../share/stem { Stem }
import ./bench { Bench, are_apart, numbers_of }
import ./classes { ShownClass }
import ./plan { PlannedVase }
import ./saving
import ./snapshot { Snapshot }
import ./state { State }
import ./vases { EnteredVase }

pub type Notice = shared.Notice<ShownClass>
pub type Change = shared.Change<ShownClass>
pub type BriefNotice = shared.BriefNotice<ShownClass>

export query notice(user: User, db: State, show_id: Text) -> Notice {
  // She's never told to move a stem that she has entered.
  claim if succeeds {
    every change in result.changes {
      db.has_entered_none_of(change.take_out, show_id, user.id)
        and db.has_entered_none_of(change.put_in, show_id, user.id)
    }
  }

  notice_of(Snapshot(db, user, show_id))
}

// She has moved the stems, so later replans start from here.
export mutation confirm(user: User, edit db: State, show_id: Text, seen: Seen<BriefNotice>) {
  before = Snapshot(db, user, show_id)
  current = shared.in_brief(notice_of(before))
  seen.check_unchanged(current, "There's been another replan. Look it over first.")
  saving.save_press(edit db, user, show_id, before, :confirm)
}

fn notice_of(now: Snapshot) -> Notice {
  Notice {
    changes: changes_in(now.bench, now.planned, now.entered),
    check: now.doubts.check_for(now.planned),
  }
}

fn changes_in(own: Bench, planned: [PlannedVase], done: [EnteredVase]) -> List<Change> {
  // She's told to put in each proposed stem that was missing from any of its vase's forms.
  claim every vase in planned {
    every stem in vase.stems {
      own.history_of(vase.class.id).in_all.has(stem.number)
        or any change in result { change.class == vase.class and change.put_in.has(stem) }
    }
  }

  // She's told to take out each stem that was in any of a vase's forms and isn't proposed there,
  // unless she has entered it.
  claim every vase in planned {
    every stem in own.numbered(own.history_of(vase.class.id).in_any) {
      vase.stems.has(stem)
        or is_entered(stem, done)
        or any change in result { change.class == vase.class and change.take_out.has(stem) }
    }
  }

  // Each move takes its vase closer to the proposed one.
  claim every change in result {
    any vase in planned {
      change.class == vase.class
        and (every stem in change.put_in { vase.stems.has(stem) })
        and every stem in change.take_out { not vase.stems.has(stem) }
    }
  }

  claim every change in result {
    every vase in done { are_apart(change.take_out, vase.stems) }
  }

  replan = own.next_replan()
  lines = planned.filter_map(vase => {
    history = own.history_of(vase.class.id)
    change = Change {
      class: vase.class,
      take_out: own.numbered(history.in_any)
        .filter(stem => not vase.stems.has(stem) and not is_entered(stem, done)),
      put_in: vase.stems.filter(stem => not history.in_all.has(stem.number)),
      is_left: not vase.stems.is_empty(),
    }

    if change.take_out.is_empty() and change.put_in.is_empty() { return none }
    (change, history.followed_by(numbers_of(vase.stems), replan))
  })

  lines.map(((change, history)) => Change {
    ..change,
    may_be_begun: lines.any(((_, other)) => other.last_replan > history.first_replan),
  })
}

fn is_entered(stem: Stem, done: [EnteredVase]) -> Bool {
  done.any(vase => vase.stems.any(other => other.number == stem.number))
}
