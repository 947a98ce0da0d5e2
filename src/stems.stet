// A grower lists her stems, grades them and discards them.
import calls { Edit }
import server/backend { User }
import ../share/stem { Color, Quality, Stage, Stem, Variety }
import ./access
import ./bench { Bench, max_stems }
import ./plan { PlannedVase }
import ./saving
import ./state { State }
import ./vases { EnteredVase }

pub type Bunch = Int where 1 <= it <= 50, "Add 1 to 50 stems at a time."
pub data VarietyDetails { name: Variety, color: Color }

// A stem that's in a vase has the number of that vase's class.
pub type Place = spare | proposed(Int) | entered(Int)
pub data PlacedStem { stem: Stem, place: Place }
pub data Stems { kept: List<PlacedStem>, discarded: List<Stem> }

export query mine(user: User, db: State, show_id: Text) -> Stems {
  own = access.bench(db, user, show_id)
  with_places(own, vases.planned_for(db, user, show_id, own), vases.entered(db, user, show_id))
}

fn with_places(own: Bench, planned: [PlannedVase], done: [EnteredVase]) -> Stems {
  var places = Map<Int, Place>()
  for vase in planned {
    for stem in vase.stems { places[stem.number] = :proposed(vase.class.details.number) }
  }

  for vase in done {
    for stem in vase.stems { places[stem.number] = :entered(vase.class.details.number) }
  }

  Stems {
    kept: own.kept_stems()
      .map(stem => PlacedStem { stem, place: places.get(stem.number) else :spare }),
    discarded: own.stems.filter(stem => own.discarded.has(stem.number)),
  }
}

// Returns the first new stem's number. The others follow it.
export mutation add(
  user: User,
  edit db: State,
  show_id: Text,
  variety: Variety,
  color: Color,
  stage: Stage,
  count: Bunch,
  quality: Quality = :good,
) -> Int {
  var own = access.bench(db, user, show_id)
  first_number = own.stems.size + 1
  if own.stems.size + count > max_stems {
    fail calls.invalid("You can list up to {max_stems} stems for one show.", field: "count")
  }

  own.add_stems(tidy_name(variety, field: "variety"), color, stage, count, quality: quality)
  saving.save_bench(edit db, user, show_id, own, is_adding_stems: true)
  first_number
}

export mutation regrade(user: User, edit db: State, show_id: Text, number: Int, stage: Stage) {
  var own = access.bench(db, user, show_id)
  check_not_entered(db, user, show_id, [find_stem(own, number)])
  own.regrade(number, stage)
  saving.save_bench(edit db, user, show_id, own)
}

export mutation set_quality(
  user: User,
  edit db: State,
  show_id: Text,
  number: Int,
  quality: Quality,
) {
  var own = access.bench(db, user, show_id)
  check_not_entered(db, user, show_id, [find_stem(own, number)])
  own.set_quality(number, quality)
  saving.save_bench(edit db, user, show_id, own)
}

export mutation set_discarded(
  user: User,
  edit db: State,
  show_id: Text,
  number: Int,
  is_discarded: Bool,
) {
  var own = access.bench(db, user, show_id)
  check_not_entered(db, user, show_id, [find_stem(own, number)])
  own.set_discarded(number, is_discarded)
  saving.save_bench(edit db, user, show_id, own)
}

// Corrects the name or the color of every stem that's of the same variety as this one. Giving
// it another's name merges the two.
export mutation correct_variety(
  user: User,
  edit db: State,
  show_id: Text,
  number: Int,
  change: Edit<VarietyDetails>,
) -> VarietyDetails {
  var own = access.bench(db, user, show_id)
  stem = find_stem(own, number)
  typed = change.over(VarietyDetails { name: stem.variety, color: stem.color })
  name = tidy_name(typed.name, field: "name")
  (misnamed, namesakes) = (own.stems_of(stem.variety), own.stems_of(name))

  // An entered stem can't change, so if the other variety has one, its spelling and color stand.
  entered = vases.entered(db, user, show_id).flat_map(vase => vase.stems)
  (renamed, details) = match namesakes.first_where(it => entered.has(it)) {
    some(fixed) => (misnamed, VarietyDetails { name: fixed.variety, color: fixed.color })
    none => (misnamed + namesakes, VarietyDetails { name, color: typed.color })
  }

  check_not_entered(db, user, show_id, renamed)
  own.rename(renamed, details.name, details.color)
  saving.save_bench(edit db, user, show_id, own)
  details
}

fn tidy_name(typed: Str, field: Str) -> Variety {
  Variety.of(bench.tidy(typed)) else fail calls.invalid("Name the variety.", field: field)
}

fn find_stem(own: Bench, number: Int) -> Stem {
  if not own.has_stem(number) { fail calls.not_found("You have no stem {number}.") }
  own.stems[number - 1]
}

fn check_not_entered(db: State, user: User, show_id: Str, stems: [Stem]) {
  claim if succeeds { db.has_entered_none_of(stems, show_id, user.id) }

  // Closed classes come first, or she might withdraw a vase and still be refused.
  for vase in vases.entered(db, user, show_id).sorted_by(it => it.class.status is :open) {
    stem = vase.stems.first_where(it => stems.any(other => other.number == it.number)) else continue
    place = "Stem {stem.number} is entered in class {vase.class.details.number}"
    fail calls.invalid(
      if vase.class.status is :open {
        "{place}. It can't be changed unless you withdraw that vase."
      } else {
        "{place}, which has closed. It can't be changed."
      }
    )
  }
}
