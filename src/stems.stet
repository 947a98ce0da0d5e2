// A grower lists her stems, grades them and discards them.
import calls { Edit }
import server/backend { User }
import ../share/stem { Color, Stage, Stem, Variety }
import ./access
import ./bench { Bench, max_stems }
import ./state { State }

pub type Bunch = Int where 1 <= it <= 50, "Add 1 to 50 stems at a time."
pub data Stems { kept: List<Stem>, discarded: List<Stem> }
pub data VarietyDetails { name: Variety, color: Color }

export query mine(user: User, db: State, show_id: Text) -> Stems {
  own = access.bench(db, user, show_id)
  Stems {
    kept: own.kept_stems(),
    discarded: own.stems.filter(stem => own.discarded.has(stem.number)),
  }
}

// Returns the first new stem's number. The others follow it.
export mutation add(
  user: User,
  edit db: State,
  show_id: Text,
  variety: Variety,
  color: Color,
  stage: Stage,
  count: Bunch,
) -> Int {
  var own = access.bench(db, user, show_id)
  first_number = own.stems.size + 1
  if own.stems.size + count > max_stems {
    fail calls.invalid("You can list up to {max_stems} stems for one show.", field: "count")
  }

  own.add_stems(tidy_name(variety, field: "variety"), color, stage, count)
  access.put_bench(edit db, user, show_id, own)
  first_number
}

export mutation regrade(user: User, edit db: State, show_id: Text, number: Int, stage: Stage) {
  var own = access.bench(db, user, show_id)
  check_may_change(own, number)
  own.regrade(number, stage)
  access.put_bench(edit db, user, show_id, own)
}

export mutation set_discarded(
  user: User,
  edit db: State,
  show_id: Text,
  number: Int,
  is_discarded: Bool,
) {
  var own = access.bench(db, user, show_id)
  check_may_change(own, number)
  own.set_discarded(number, is_discarded)
  access.put_bench(edit db, user, show_id, own)
}

// Corrects the name or the color of every stem that's of the same variety as this one.
export mutation correct_variety(
  user: User,
  edit db: State,
  show_id: Text,
  number: Int,
  change: Edit<VarietyDetails>,
) -> VarietyDetails {
  var own = access.bench(db, user, show_id)
  check_may_change(own, number)
  stem = copy own.stems[number - 1]
  typed = change.over(VarietyDetails { name: stem.variety, color: stem.color })
  name = tidy_name(typed.name, field: "name")
  own.rename(stem.variety, name, typed.color)
  access.put_bench(edit db, user, show_id, own)
  VarietyDetails { name, color: typed.color }
}

fn tidy_name(typed: Str, field: Str) -> Variety {
  Variety.of(bench.tidy(typed)) else fail calls.invalid("Name the variety.", field: field)
}

fn check_may_change(own: Bench, number: Int) {
  if not own.has_stem(number) { fail calls.not_found("You have no stem {number}.") }
}
