// Keeps a bench's record of the plans that its grower has been shown. A plan is never saved, so
// this is all that the next one, and the notice, have to go by. `note` does it for one act of hers.
import ../share/stem { Stem }
import ./bench { Bench, numbers_of }
import ./classes { ShownClass }
import ./plan { PlannedVase }

// What she has done. The first two change her stems or her ranking, and the rest are buttons.
pub type Act =
  | add_stems
  | edit_bench
  | confirm
  | enter(PlannedVase)
  | withdraw(PlannedVase)
  | choose(PlannedVase)
  | keep(PlannedVase)
  | leave_to_app(PlannedVase)

// What's left to plan once she has acted: the classes that she has ranked and not entered, in her
// order, and the stems that she has entered.
pub data Outlook { open: List<ShownClass>, closed: List<ShownClass>, entered: List<Stem> }

// Whether two benches have the same stems and ranking, whatever their records say.
pub spec fn differ_only_in_record(one: Bench, other: Bench) -> Bool {
  identical(one, Bench {
    ..other,
    arranged: one.arranged,
    histories: one.histories,
    shown: one.shown,
    chosen: one.chosen,
    class_changes: one.class_changes,
    doubts: one.doubts,
  })
}

// `before` is the plan that she had in front of her. Her stems and ranking have changed already.
pub fn note(edit own: Bench, act: Act, before: [PlannedVase], outlook: Outlook) {
  claim differ_only_in_record(own, old own)

  // 1. The old plan, which isn't on record yet if the secretary brought it about.
  note_plan_before(edit own, before)

  // 2. What she did to it.
  note_act(edit own, act, before, outlook)

  // 3. The new plan follows from that record. If a button on one vase has changed another, her
  // cards take the place of the vases on record, and it's planned again.
  var after = replan(edit own, act, before, outlook)
  if act.has_changed_a_bystander(before, after) and keep_to_cards(edit own, act, before, after) {
    after = replan(edit own, act, before, outlook)
  }

  // 4. The new plan, since the secretary may change it before she next acts.
  note_plan_after(edit own, after, outlook)
}

// ## 1. The old plan

fn note_plan_before(edit own: Bench, before: [PlannedVase]) {
  claim differ_only_in_record(own, old own)

  extend_histories(edit own, before)
  update_choices(edit own, before)
  for vase in first_vases(own, before) { own.put_on_record(vase.class.id, vase.stems) }
  own.add_shown(by_class(before))
}

// ## 2. What she did

fn note_act(edit own: Bench, act: Act, before: [PlannedVase], outlook: Outlook) {
  claim differ_only_in_record(own, old own)

  match act {
    :add_stems => forget_entered_and_dropped(edit own, outlook)
    :edit_bench => {
      forget_entered_and_dropped(edit own, outlook)

      // What an older plan's cards asked for only has to hold for as long as she's adding stems.
      own.shown.truncate(1)
    }
    :confirm | :enter(_) | :withdraw(_) => put_in_place(edit own, act.in_place(before), before)
    :choose(vase) => {
      taken = taken_for(vase, before)
      for other in before { own.take_from(other.class.id, taken) }
      put_in_place(edit own, [vase], swapped_for(vase, before))
    }
    :keep(vase) => own.choose(vase.class.id, vase.stems)
    :leave_to_app(vase) => own.end_choice(vase.class.id)
  }
}

fn Act.changes_bench(self) -> Bool { self is :add_stems | :edit_bench }

// The vases that she's now sure to have filled. To enter one she has made its moves, confirmed or
// not, and a withdrawn one still has its stems. Keeping a vase doesn't say that she has made them.
fn Act.in_place(self, before: [PlannedVase]) -> List<PlannedVase> {
  match self {
    :confirm => before.list()
    :enter(vase) | :withdraw(vase) | :choose(vase) => [vase]
    :add_stems | :edit_bench | :keep(_) | :leave_to_app(_) => []
  }
}

fn forget_entered_and_dropped(edit own: Bench, outlook: Outlook) {
  claim differ_only_in_record(own, old own)

  class_ids = outlook.class_ids()
  own.arranged.retain((class_id, _) => class_ids.has(class_id))
  own.histories.retain((class_id, _) => class_ids.has(class_id))
}

// These `vases` go on record with no moves left to make, and take their classes' places in `plan`.
pub fn put_in_place(edit own: Bench, vases: [PlannedVase], plan: [PlannedVase]) {
  claim differ_only_in_record(own, old own)

  var forms = by_class(plan)
  for vase in vases {
    own.arrange(vase.class.id, vase.stems)
    forms[vase.class.id] = numbers_of(vase.stems)
  }

  update_choices(edit own, vases)
  own.add_shown(forms)
}

// The stems that her `choice` takes from her other vases. No replan should try to put them back.
fn taken_for(choice: PlannedVase, before: [PlannedVase]) -> List<Stem> {
  others_than([choice], before).flat_map(vase => vase.stems).filter(stem => choice.stems.has(stem))
}

// The old plan, with the stems that her `choice` gave up in the places of those that it took. It's
// only a suggestion, but a search that gives up could miss it, and a plain swap would cost a class.
fn swapped_for(choice: PlannedVase, before: [PlannedVase]) -> List<PlannedVase> {
  had = before.filter(vase => vase.class.id == choice.class.id).flat_map(vase => vase.stems)
  taken = taken_for(choice, before)
  var given_up = had.filter(stem => not choice.stems.has(stem)), swapped = before.list()
  for edit vase in swapped {
    for stem in vase.stems.filter(it => taken.has(it)) {
      vase.stems.retain(other => other != stem)
      if given_up.is_empty() { continue }
      like = given_up.find_where(other => other.variety == stem.variety) else 0
      vase.stems.push(given_up.remove(like))
      vase.stems.sort_by(other => other.number)
    }
  }

  swapped
}

// ## 3. Planning again

// Changing her bench or taking stems can give a class its first vase. That goes on record now, or
// else her next act would put it there, and might move other stems for nothing. Having it on record
// can change the rest of the plan, and what's returned has to be what she'll be shown.
fn replan(edit own: Bench, act: Act, before: [PlannedVase], outlook: Outlook) -> List<PlannedVase> {
  claim differ_only_in_record(own, old own)

  planned = outlook.plan_for(own)
  new = first_vases(own, planned)
  takes_stems = act is :choose(choice) and not taken_for(choice, before).is_empty()
  if new.is_empty() or not (act.changes_bench() or takes_stems) { return planned }

  for vase in new {
    // One that just appears has no line in the notice, and she fills it from its card.
    just_appears = act.changes_bench() and own.history_of(vase.class.id).in_any.is_empty()
    if just_appears {
      own.arrange(vase.class.id, vase.stems)
    } else {
      own.put_on_record(vase.class.id, vase.stems)
    }
  }

  outlook.plan_for(own)
}

// A bystander is a vase that wasn't her choice, and that her press hasn't filled or taken from.
fn Act.has_changed_a_bystander(self, before: [PlannedVase], after: [PlannedVase]) -> Bool {
  if @changes_bench() { return false }

  in_place = @in_place(before)
  placed = in_place.flat_map(vase => vase.stems)
  bystanders = others_than(in_place, before).filter(vase => {
    not vase.stems.is_empty()
      and not vase.is_her_choice
      and not vase.stems.any(it => placed.has(it))
  })

  bystanders.any(
    vase => not after.any(it => it.class.id == vase.class.id and it.stems == vase.stems)
  )
}

// A plan starts from the vases on record, so it may undo moves that she hasn't confirmed. This puts
// what's left of her cards on record instead. Their histories stay, and so do their lines in the
// notice. Returns whether the record changed.
fn keep_to_cards(edit own: Bench, act: Act, before: [PlannedVase], after: [PlannedVase]) -> Bool {
  claim differ_only_in_record(own, old own)

  in_place = act.in_place(before)
  (was_on_record, placed) = (copy own.arranged, in_place.flat_map(vase => vase.stems))
  for vase in others_than(in_place, before) {
    (id, requirement) = (vase.class.id, vase.class.details.requirement)
    if after.any(it => it.class.id == id and it.stems.is_empty()) { continue }

    // Only a whole vase on record can push another aside. A part of one is still worth keeping to.
    left = vase.stems.filter(stem => not placed.has(stem))
    if requirement.is_met_by(left) or requirement.is_met_by(own.arranged_for(id)) {
      own.put_on_record(id, left)
    }
  }

  own.arranged != was_on_record
}

// ## 4. The new plan

fn note_plan_after(edit own: Bench, after: [PlannedVase], outlook: Outlook) {
  claim differ_only_in_record(own, old own)

  extend_histories(edit own, after)
  forget_dismantled(edit own, after, outlook)
  update_choices(edit own, after)

  // Entering or dropping a class ends her choice too.
  class_ids = outlook.class_ids()
  own.chosen.retain(class_id => class_ids.has(class_id))
}

// A vase that's out of the plan stays on record, less the stems that she has moved to other vases,
// or kept for them. If it has lost any, it's no longer her choice.
fn forget_dismantled(edit own: Bench, planned: [PlannedVase], outlook: Outlook) {
  claim differ_only_in_record(own, old own)

  // A vase can be on record without her having filled it, so this goes by the histories.
  placed =
    planned.flat_map(vase => own.history_of(vase.class.id).in_all) + numbers_of(outlook.entered)
  gone = own.numbered(placed) + planned.filter(it => it.is_her_choice).flat_map(it => it.stems)
  for class in outlook.closed { own.take_from(class.id, gone) }

  // A notice can only rely on the moves that she's sure to have made, and a kept vase's aren't.
  elsewhere = Set.of(placed)
  for class_id in own.histories.keys() {
    if planned.any(vase => vase.class.id == class_id) { continue }
    own.histories[class_id] = own.history_of(class_id).without(elsewhere)
  }
}

// ## What the steps share

// A vase that's out of the plan, as when its class has closed, may come back into it. Meanwhile it
// gives up any stem that's proposed for another.
fn extend_histories(edit own: Bench, planned: [PlannedVase]) {
  claim differ_only_in_record(own, old own)

  forms = by_class(planned)
  (proposed, replan_number) = (Set.of(forms.values().flatten()), own.next_replan())
  for class_id in Set.of(own.arranged.keys() + own.histories.keys() + forms.keys()) {
    history = own.history_of(class_id)
    form = forms.get(class_id) else history.latest.filter(number => not proposed.has(number))
    own.histories[class_id] = history.followed_by(form, replan_number)
  }
}

// Once a replan has changed her choice, it's an ordinary vase.
fn update_choices(edit own: Bench, planned: [PlannedVase]) {
  claim differ_only_in_record(own, old own)

  for vase in planned {
    if vase.is_her_choice {
      own.choose(vase.class.id, vase.stems)
    } else {
      own.end_choice(vase.class.id)
    }
  }
}

// The vases whose classes have no stems on record. Later plans are to stay close to these.
fn first_vases(own: Bench, planned: [PlannedVase]) -> List<PlannedVase> {
  planned.filter(vase => not vase.stems.is_empty() and own.arranged_for(vase.class.id).is_empty())
}

fn others_than(vases: [PlannedVase], planned: [PlannedVase]) -> List<PlannedVase> {
  planned.filter(vase => not vases.any(other => other.class.id == vase.class.id))
}

fn by_class(planned: [PlannedVase]) -> Map<Text, List<Int>> {
  Map.of(planned, vase => (vase.class.id, numbers_of(vase.stems)))
}

fn Outlook.plan_for(self, own: Bench) -> List<PlannedVase> { plan.vases_for(own, @entered, @open) }

fn Outlook.class_ids(self) -> List<Text> { (@open + @closed).map(class => class.id) }
