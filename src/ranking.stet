// A grower ranks the classes that she cares about.
import calls
import server/backend { User }
import ./access
import ./bench { Bench, max_ranked }
import ./classes { ShownClass }
import ./saving
import ./state { State }

// `others` are the rest of the published classes.
pub data Ranking { ranked: List<ShownClass>, others: List<ShownClass> }

export query mine(user: User, db: State, show_id: Text) -> Ranking {
  own = access.bench(db, user, show_id)
  Ranking {
    ranked: ranked_classes(db, own),
    others: classes.published(db, show_id).filter(class => not own.ranking.has(class.id)),
  }
}

// Leaves out any class that the secretary has removed.
pub fn ranked_classes(db: State, own: Bench) -> List<ShownClass> {
  own.ranking.filter_map(id => access.find_published_class(db, id).map(it => ShownClass(id, it)))
}

// Puts a class last in her ranking, unless it's there already.
export mutation add(user: User, edit db: State, class_id: Text) {
  class = access.published_class(db, class_id)
  if class.status is :closed { fail calls.invalid("Class {class.number} has closed.") }

  var own = access.bench(db, user, class.show_id)
  if own.ranking.has(class_id) { return }

  // A class that the secretary has removed mustn't count toward the limit.
  own.ranking.retain(id => db.classes.has(id))
  if own.ranking.size >= max_ranked {
    fail calls.invalid("You can rank up to {max_ranked} classes in one show.")
  }

  own.ranking.push(class_id)
  saving.save_bench(edit db, user, class.show_id, own)
}

export mutation remove(user: User, edit db: State, class_id: Text) {
  class = access.published_class(db, class_id)
  var own = access.bench(db, user, class.show_id)
  own.ranking.retain(id => id != class_id)
  saving.save_bench(edit db, user, class.show_id, own)
}

// Puts a class just above another, or last.
export mutation move(user: User, edit db: State, class_id: Text, above: Text?) {
  class = access.published_class(db, class_id)
  var own = access.bench(db, user, class.show_id)
  if not own.move_class(class_id, above) {
    fail calls.invalid("Your ranking has changed elsewhere. Look it over, and try again.")
  }

  saving.save_bench(edit db, user, class.show_id, own)
}
