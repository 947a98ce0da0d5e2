// The warning to check every vase. A plan is only noted when its grower changes or confirms
// something. So if her classes change twice meanwhile, she may have made moves that her record
// lacks. The store counts each class's changes, and her bench has their total as of her last act.
import ../share/notice { Check }
import ./bench { Bench }
import ./plan { PlannedVase }
import ./record { Act, differ_only_in_record }
import ./snapshot { Snapshot }
import ./state { State }
import ./vases { EnteredVase, has_entry }

// `class_ids` are the classes whose vases she hasn't checked since then.
pub data Doubts { must_check_all: Bool = false, class_ids: List<Text> = [] }

// The doubts on her record, or new ones if her classes have changed twice since it was saved. The
// count leaves out the classes that she has entered, so `done` has to be as it was then too.
pub fn so_far(db: State, own: Bench, done: [EnteredVase]) -> Doubts {
  class_ids = unentered(own, done)
  if changes_to_all(db, class_ids) - own.class_changes < 2 { return own.doubts }
  Doubts { must_check_all: true, class_ids }
}

pub fn Doubts.check_for(self, planned: [PlannedVase]) -> Check {
  if @must_check_all and not planned.is_empty() { return :every_vase }
  unchecked = planned.filter(vase => @class_ids.has(vase.class.id))
  if unchecked.is_empty() { return :nothing }
  :reopened(unchecked.map(vase => Int(vase.class.details.number)))
}

// Records the doubts that her act leaves, and starts the count afresh. `done` has her entries as
// they are after it.
pub fn note(edit own: Bench, act: Act, before: Snapshot, db: State, done: [EnteredVase]) {
  claim differ_only_in_record(own, old own)

  left = if act is :confirm { before.doubts.after_checking(before.planned) } else { before.doubts }
  class_ids = unentered(own, done)
  own.class_changes = changes_to_all(db, class_ids)
  own.doubts = Doubts { ..left, class_ids: left.class_ids.filter(id => class_ids.has(id)) }
}

// She has checked the vases on her cards. A closed class has no card, so its vase stays in doubt.
fn Doubts.after_checking(self, planned: [PlannedVase]) -> Doubts {
  checked = planned.map(vase => vase.class.id)
  Doubts { must_check_all: false, class_ids: @class_ids.filter(id => not checked.has(id)) }
}

fn unentered(own: Bench, done: [EnteredVase]) -> List<Text> {
  own.ranking.filter(id => not has_entry(done, id))
}

fn changes_to_all(db: State, class_ids: [Text]) -> Int { class_ids.sum(id => db.changes_to(id)) }
