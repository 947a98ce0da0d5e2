// Keeps a bench's record of the plans that its grower has been shown.
import ../share/stem { Stem }
import ./bench { Bench, numbers_of }
import ./classes { ShownClass }
import ./plan { PlannedVase }

// Whether two benches have the same stems and ranking, whatever their records say.
pub spec fn differ_only_in_record(one: Bench, other: Bench) -> Bool {
  identical(one, Bench {
    ..other,
    arranged: one.arranged,
    histories: one.histories,
    shown: one.shown,
    chosen: one.chosen,
    class_changes: one.class_changes,
    doubts: one.doubts,
  })
}

// Notes the plan that she had in front of her as she made a change. It isn't on record yet if the
// secretary brought it about.
pub fn note_plan_before(edit own: Bench, shown: [PlannedVase]) {
  claim differ_only_in_record(own, old own)

  extend_histories(edit own, shown)
  note_choices(edit own, shown)
  _ = note_new_vases(edit own, shown)
  own.add_shown(by_class(shown))
}

// Notes the plan that her change has led to, since the secretary may change it before she next
// does.
pub fn note_plan_after(
  edit own: Bench,
  planned: [PlannedVase],
  entered: [Stem],
  closed: [ShownClass],
) {
  claim differ_only_in_record(own, old own)

  extend_histories(edit own, planned)
  forget_dismantled(edit own, planned, entered, closed)
  note_choices(edit own, planned)

  // Entering or dropping a class ends her choice too.
  waiting = planned.map(vase => vase.class.id) + closed.map(class => class.id)
  own.chosen.retain(class_id => waiting.has(class_id))
}

// Once a replan has changed her choice, it's an ordinary vase.
fn note_choices(edit own: Bench, planned: [PlannedVase]) {
  claim differ_only_in_record(own, old own)

  for vase in planned {
    if vase.is_her_choice {
      own.choose(vase.class.id, vase.stems)
    } else {
      own.end_choice(vase.class.id)
    }
  }
}

// She has put these `vases` in place of those that were `shown` for their classes.
pub fn note_in_place(edit own: Bench, shown: [PlannedVase], vases: [PlannedVase]) {
  claim differ_only_in_record(own, old own)

  var plan = by_class(shown)
  for vase in vases {
    own.arrange(vase.class.id, vase.stems)
    plan[vase.class.id] = numbers_of(vase.stems)
  }

  note_choices(edit own, vases)
  own.add_shown(plan)
}

// If she has taken stems for these `vases` from others that were `shown`, no replan should try to
// put them back. Returns `shown` with the stems that she gave up in their places. That's only a
// suggestion, but a search that gives up could miss it, and a plain swap would cost her a class.
pub fn note_taken(
  edit own: Bench,
  shown: [PlannedVase],
  vases: [PlannedVase],
) -> List<PlannedVase> {
  claim differ_only_in_record(own, old own)

  (ids, placed) = (vases.map(vase => vase.class.id), vases.flat_map(vase => vase.stems))
  had = shown.filter(vase => ids.has(vase.class.id)).flat_map(vase => vase.stems)
  taken = shown.flat_map(vase => vase.stems).filter(stem => placed.has(stem) and not had.has(stem))
  var given_up = had.filter(stem => not placed.has(stem)), swapped = shown.list()
  for edit vase in swapped {
    own.take_from(vase.class.id, taken)
    for stem in vase.stems.filter(it => taken.has(it)) {
      vase.stems.retain(other => other != stem)
      if given_up.is_empty() { continue }
      like = given_up.find_where(other => other.variety == stem.variety) else 0
      vase.stems.push(given_up.remove(like))
      vase.stems.sort_by(other => other.number)
    }
  }

  swapped
}

// The vases that were `shown`, less her choices and any that she has replaced or taken a stem from.
pub fn bystanders(own: Bench, shown: [PlannedVase], in_place: [PlannedVase]) -> List<PlannedVase> {
  placed = in_place.flat_map(vase => vase.stems)
  others_than(in_place, shown).filter(vase => {
    not vase.stems.is_empty()
      and not vase.stems.any(stem => placed.has(stem))
      and not own.choices([vase.class.id]).has(0, vase.stems)
  })
}

// A plan starts from the vases on record, so the `planned` ones may undo moves that she hasn't
// confirmed. This puts what's left of the `shown` ones on record in their place. Their histories
// stay, and so do their lines in the notice. Returns whether the record changed.
pub fn note_unconfirmed(
  edit own: Bench,
  shown: [PlannedVase],
  in_place: [PlannedVase],
  planned: [PlannedVase],
) -> Bool {
  claim differ_only_in_record(own, old own)

  (before, placed) = (copy own.arranged, in_place.flat_map(vase => vase.stems))
  for vase in others_than(in_place, shown) {
    (id, requirement) = (vase.class.id, vase.class.details.requirement)
    if planned.any(it => it.class.id == id and it.stems.is_empty()) { continue }

    // Only a whole vase on record can push another aside. A part of one is still worth keeping to.
    left = vase.stems.filter(stem => not placed.has(stem))
    if requirement.is_met_by(left) or requirement.is_met_by(own.arranged_for(id)) {
      own.arranged[id] = numbers_of(left)
    }
  }

  own.arranged != before
}

fn others_than(in_place: [PlannedVase], shown: [PlannedVase]) -> List<PlannedVase> {
  shown.filter(vase => not in_place.any(other => other.class.id == vase.class.id))
}

// Does as `note_new_vases`, for vases that she's to hear of in the notice.
pub fn note_new_in_notice(edit own: Bench, planned: [PlannedVase]) -> Bool {
  claim differ_only_in_record(own, old own)

  histories = copy own.histories
  has_new = note_new_vases(edit own, planned)
  own.histories = histories
  has_new
}

// Later plans stay close to a class's first vase. Its history begins with that vase too, unless a
// notice has already had stems for it. Returns whether there were any such vases.
pub fn note_new_vases(edit own: Bench, planned: [PlannedVase]) -> Bool {
  claim differ_only_in_record(own, old own)

  new = planned.filter(it => not it.stems.is_empty() and own.arranged_for(it.class.id).is_empty())
  for vase in new {
    history = copy own.history_of(vase.class.id)
    own.arrange(vase.class.id, vase.stems)
    if not history.in_any.is_empty() { own.histories[vase.class.id] = history }
  }

  not new.is_empty()
}

// A vase that's out of the plan, as when its class has closed, may come back into it. Meanwhile it
// gives up any stem that's proposed for another.
fn extend_histories(edit own: Bench, planned: [PlannedVase]) {
  claim differ_only_in_record(own, old own)

  forms = by_class(planned)
  (proposed, replan) = (Set.of(forms.values().flatten()), own.next_replan())
  for class_id in Set.of(own.arranged.keys() + own.histories.keys() + forms.keys()) {
    history = own.history_of(class_id)
    form = forms.get(class_id) else history.latest.filter(number => not proposed.has(number))
    own.histories[class_id] = history.followed_by(form, replan)
  }
}

// A vase that's out of the plan stays on record, less the stems that she has moved to other vases,
// or kept for them. If it has lost any, it's no longer her choice.
fn forget_dismantled(
  edit own: Bench,
  planned: [PlannedVase],
  entered: [Stem],
  closed: [ShownClass],
) {
  claim differ_only_in_record(own, old own)

  // A vase can be on record without her having filled it, so this goes by the histories.
  placed = planned.flat_map(vase => own.history_of(vase.class.id).in_all) + numbers_of(entered)
  gone = own.numbered(placed) + planned.filter(it => it.is_her_choice).flat_map(it => it.stems)
  for class in closed { own.take_from(class.id, gone) }

  // A notice can only rely on the moves that she's sure to have made, and a kept vase's aren't.
  elsewhere = Set.of(placed)
  for class_id in own.histories.keys() {
    if planned.any(vase => vase.class.id == class_id) { continue }
    own.histories[class_id] = own.history_of(class_id).without(elsewhere)
  }
}

// Forgets the vases of the classes that she has entered or dropped.
pub fn keep_only(edit own: Bench, class_ids: [Text]) {
  claim differ_only_in_record(own, old own)

  own.arranged.retain((class_id, _) => class_ids.has(class_id))
  own.histories.retain((class_id, _) => class_ids.has(class_id))
}

fn by_class(planned: [PlannedVase]) -> Map<Text, List<Int>> {
  Map.of(planned, vase => (vase.class.id, numbers_of(vase.stems)))
}
