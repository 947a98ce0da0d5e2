// The planner can't tell which bloom is the finest, so a grower may choose a vase's stems herself.
import calls
import server/backend { User }
import ./access
import ./plan { PlannedVase }
import ./state { State }
import ./vases

// She can choose among the vase's own stems and the spare ones. Later replans stay close to this.
export mutation set_stems(user: User, edit db: State, class_id: Text, numbers: List<Int>) {
  class = access.published_class(db, class_id)
  own = access.bench(db, user, class.show_id)
  planned = vases.proposals(db, user, class.show_id, own)
  proposal = planned.first_where(it => it.class.id == class_id)
    else fail calls.invalid("You have no vase waiting for class {class.number}.")

  offered = proposal.stems + vases.spare(own, planned, vases.entered(db, user, class.show_id))
  chosen = numbers.sorted().map(number => {
    offered.first_where(stem => stem.number == number)
      else fail calls.invalid("Stem {number} isn't spare.")
  })

  if not class.requirement.is_met_by(chosen) {
    fail calls.invalid("Class {class.number} calls for {class.requirement.summary()}.")
  }

  in_place = PlannedVase { class: proposal.class, stems: chosen }
  vases.save_arranged(edit db, user, class.show_id, planned, [in_place])

  // The lookahead's search is bounded, so on a huge bench it may not see that these fit.
  replanned = vases.proposals(db, user, class.show_id, access.bench(db, user, class.show_id))
  if not replanned.any(it => it.class.id == class_id and it.stems == chosen) {
    fail calls.invalid("Those stems couldn't be fitted in with your other vases.")
  }
}
