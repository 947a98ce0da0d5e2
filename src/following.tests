// Drawn mornings on which a grower moves real stems as the notices tell her to.
import random
import server/scenarios
import ./main { play }
import ./helpers/ann { ann_with_five_classes }
import ./helpers/grower { cards_for, changes_for, confirm_notice, notice_sent_to, office_of }
import ./helpers/steps { busy_actions, changeable_actions, choose_for, try_action, usual_actions }
import ./helpers/trestle { Trestle }

// ## A grower who does just as she's told

test "whoever changes the plan, a grower who follows the notices has the vases on her cards"
    with scenarios {
  set_time_limit(5m)
  seed = each(0..60)
  play(() => {
    var rng = random.new(seed), trestle = Trestle {}
    (ann, ids) = ann_with_five_classes()
    office = office_of(ann)
    trestle.follow(ann)

    for _ in 0..25 {
      (action, id) =
        (changeable_actions[rng.below(changeable_actions.size)], ids[rng.below(ids.size)])
      _ = try_action(action, id, rng.below(6), ann, office)
      trestle.follow(ann)
    }
  })
}

// ## A grower who makes some of the moves, and seldom confirms

test "whichever moves she has made, the latest notice leaves her with the vases on her cards"
    with scenarios {
  set_time_limit(5m)
  seed = each(0..60)
  play(() => {
    var rng = random.new(seed), trestle = Trestle {}, was_secretary = false
    (ann, ids) = ann_with_five_classes()
    office = office_of(ann)
    trestle.follow(ann)

    for _ in 0..35 {
      (action, id) = (usual_actions[rng.below(usual_actions.size)], ids[rng.below(ids.size)])
      is_secretary = action.kind is :class_change

      // The plan between two of the secretary's changes only counts if Ann makes one between them.
      // So she's never told to check a vase here, and the moves have to be enough.
      if is_secretary and was_secretary { ann.cut(1, "Pascali", :bud) }
      finished = trestle.go_through(action, id, rng.below(6), ann, office) else continue
      was_secretary = is_secretary
      told = notice_sent_to(ann)
      expect told.check is :nothing

      trestle.make_moves(told.changes, [0, 50, 100][rng.below(3)], rng.below(1000))
      match rng.below(8) {
        0 => {
          confirm_notice(ann)
          (trestle, was_secretary) = (finished, false)
        }
        1..=3 => if choose_for(ann, id, may_take: rng.below(3) > 0) is some(chosen) {
          trestle.fill(id, chosen)
          was_secretary = false
        }
        else => {}
      }
    }
  })
}

// ## A secretary who makes one change after another

test "whatever the secretary changes, the notice has every move or tells her to check"
    with scenarios {
  set_time_limit(5m)
  seed = each(0..60)
  play(() => {
    var rng = random.new(seed), trestle = Trestle {}
    (ann, _) = ann_with_five_classes()
    office = office_of(ann)
    trestle.follow(ann)

    for _ in 0..35 {
      ids = office.class_ids()
      (action, id) = (busy_actions[rng.below(busy_actions.size)], ids[rng.below(ids.size)])
      finished = trestle.go_through(action, id, rng.below(6), ann, office) else continue
      match rng.below(4) {
        0 => trestle.make_moves(changes_for(ann), 50, rng.below(1000))
        1 => trestle = finished
        2 if not cards_for(ann).is_empty() => {
          confirm_notice(ann)
          trestle = finished
        }
        else => {}
      }
    }
  })
}
