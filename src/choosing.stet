// A grower may make a vase her own choice, which replans then leave alone if they can.
import calls { Seen }
import server/backend { User }
import ../share/stem { Stem }
import ./access
import ./bench { Bench }
import ./plan { PlannedVase, Proposal }
import ./record { Act }
import ./saving
import ./snapshot { Snapshot }
import ./state { Class, State }
import ./vases

// She can choose any stems that are spare or in a proposed vase, and the rest is replanned.
export mutation set_stems(user: User, edit db: State, class_id: Text, numbers: List<Int>) {
  class = access.published_class(db, class_id)
  before = Snapshot(db, user, class.show_id)
  vase = vase_for(before.planned, class_id, class)

  entered = vases.stems_in(before.entered)
  offered = plan.free_stems(before.bench, entered)
  chosen = numbers.sorted().map(number => {
    offered.first_where(stem => stem.number == number)
      else fail calls.invalid("Stem {number} isn't free. It may have been entered or discarded.")
  })

  if not class.requirement.is_met_by(chosen) {
    fail calls.invalid("Class {class.number} calls for {class.requirement.summary()}.")
  }

  in_place = PlannedVase { class: vase.class, stems: chosen, is_her_choice: true }
  saving.save_press(edit db, user, class.show_id, before, :choose(in_place))

  // A higher class may need these stems. Failing undoes the save.
  saved = access.bench(db, user, class.show_id)
  replanned = vases.planned_for(db, user, class.show_id, saved)
  if not replanned.has(in_place) {
    fail calls.invalid(why_refused(saved, replanned, in_place, entered))
  }
}

// Plans the higher classes without the stems that she `wanted`, and names the first that suffers.
fn why_refused(own: Bench, planned: [PlannedVase], wanted: PlannedVase, entered: [Stem]) -> Text {
  rank = planned.find_where(it => it.class == wanted.class) else panic("it's still in her plan")
  higher = planned[..rank].map(vase => vase.class)
  for at, without in plan.vases_for(own, entered + wanted.stems, higher) {
    number = without.class.details.number
    if without.stems.is_empty() and not planned[at].stems.is_empty() {
      return "Class {number} would go without, and you've ranked it higher."
    }

    if planned[at].is_her_choice and not without.is_her_choice {
      return "That would undo your choice for class {number}, and you've ranked it higher."
    }
  }

  // The lookahead's search is bounded, so on a huge bench it may not see that these fit.
  "Those stems couldn't be fitted in with your other vases."
}

// Makes the vase that she saw her choice. She may not have made its moves yet, so any line that it
// has stays in the notice.
export mutation keep(user: User, edit db: State, seen: Seen<Proposal>) {
  mark(edit db, user, seen, is_her_choice: true)
}

export mutation leave_to_app(user: User, edit db: State, seen: Seen<Proposal>) {
  mark(edit db, user, seen, is_her_choice: false)
}

fn mark(edit db: State, user: User, seen: Seen<Proposal>, is_her_choice: Bool) {
  class = access.published_class(db, seen.value.class.id)
  before = Snapshot(db, user, class.show_id)
  vase = vase_for(before.planned, seen.value.class.id, class)
  current = Proposal { ..seen.value, class: vase.class, stems: vase.stems }
  seen.check_unchanged(current, "That vase has been replanned. Look it over first.")
  if vase.stems.is_empty() {
    fail calls.invalid("You haven't the stems for class {class.number}.")
  }

  press: Act = if is_her_choice { :keep(vase) } else { :leave_to_app(vase) }
  saving.save_press(edit db, user, class.show_id, before, press)
}

fn vase_for(planned: [PlannedVase], class_id: Str, class: Class) -> PlannedVase {
  planned.first_where(it => it.class.id == class_id)
    else fail calls.invalid("You have no vase waiting for class {class.number}.")
}
