// All that a grower has in front of her, read from the store at one moment.
import server/backend { User }
import ./access
import ./bench { Bench }
import ./doubts { Doubts }
import ./plan { PlannedVase }
import ./state { State }
import ./vases { EnteredVase }

// Only this module can make one, so its parts always belong together.
pub type Snapshot {
  pub readonly bench: Bench,
  pub readonly entered: List<EnteredVase>,
  pub readonly planned: List<PlannedVase>,
  pub readonly doubts: Doubts,
}

pub fn Snapshot.new(db: State, user: User, show_id: Str) -> Snapshot {
  (own, done) = (access.bench(db, user, show_id), vases.entered(db, user, show_id))
  Snapshot {
    planned: vases.planned_beside(db, own, done),
    doubts: doubts.so_far(db, own, done),
    bench: own,
    entered: done,
  }
}
