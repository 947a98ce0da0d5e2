// A grower may make a vase her own choice, which replans then leave alone if they can.
import calls { Seen }
import server/backend { User }
import ./access
import ./plan { PlannedVase, Proposal }
import ./state { Class, State }
import ./vases

// She can choose any stems that are spare or in a proposed vase, and the rest is replanned.
export mutation set_stems(user: User, edit db: State, class_id: Text, numbers: List<Int>) {
  class = access.published_class(db, class_id)
  own = access.bench(db, user, class.show_id)
  planned = vases.proposals(db, user, class.show_id, own)
  proposal = vase_for(planned, class_id, class)

  offered = vases.spare(own, planned, vases.entered(db, user, class.show_id))
    + planned.flat_map(vase => vase.stems)
  chosen = numbers.sorted().map(number => {
    offered.first_where(stem => stem.number == number)
      else fail calls.invalid("Stem {number} isn't free. It may have been entered or discarded.")
  })

  if not class.requirement.is_met_by(chosen) {
    fail calls.invalid("Class {class.number} calls for {class.requirement.summary()}.")
  }

  in_place = PlannedVase { class: proposal.class, stems: chosen, is_her_choice: true }
  vases.save_arranged(edit db, user, class.show_id, planned, [in_place])

  // A higher class may need these stems. Failing undoes the save.
  replanned = vases.proposals(db, user, class.show_id, access.bench(db, user, class.show_id))
  if not replanned.any(it => it.class.id == class_id and it.stems == chosen) {
    fail calls.invalid("Those stems couldn't be fitted in with your other vases.")
  }
}

// Makes the vase that she saw her choice. She may not have made its moves yet, so any line that it
// has stays in the notice.
export mutation keep(user: User, edit db: State, seen: Seen<Proposal>) {
  mark(edit db, user, seen, is_her_choice: true)
}

export mutation leave_to_app(user: User, edit db: State, seen: Seen<Proposal>) {
  mark(edit db, user, seen, is_her_choice: false)
}

fn mark(edit db: State, user: User, seen: Seen<Proposal>, is_her_choice: Bool) {
  class = access.published_class(db, seen.value.class.id)
  planned = vases.proposals(db, user, class.show_id, access.bench(db, user, class.show_id))
  vase = vase_for(planned, seen.value.class.id, class)
  current = Proposal { ..seen.value, class: vase.class, stems: vase.stems }
  seen.check_unchanged(current, "That vase has been replanned. Look it over first.")
  if vase.stems.is_empty() {
    fail calls.invalid("You haven't the stems for class {class.number}.")
  }

  marked = planned.map(it => if it == vase { PlannedVase { ..it, is_her_choice } } else { it })
  vases.save_arranged(edit db, user, class.show_id, marked, in_place: [])
}

fn vase_for(planned: [PlannedVase], class_id: Str, class: Class) -> PlannedVase {
  planned.first_where(it => it.class.id == class_id)
    else fail calls.invalid("You have no vase waiting for class {class.number}.")
}
