// What can happen on a show morning, for the tests that draw one at random.
import ../../share/stem { Quality, Stage, Stem, Variety }
import ../filling
import ../ranking
import ./grower {
  Grower, cards_for, choose, enter_vase, keep_vase, let_app_choose, morning_of, withdraw_vase,
}
import ./office { Office }

pub type Kind = bench_change | button | class_change

pub table Action | kind: Kind {
  cut            | :bench_change
  regrade        | :bench_change
  mark           | :bench_change
  discard        | :bench_change
  rank_last      | :bench_change
  keep           | :button
  let_go         | :button
  choose         | :button
  enter          | :button
  withdraw       | :button
  close          | :class_change
  reopen         | :class_change
  resize         | :class_change
  remove         | :class_change
}

// An action and what it's done to. Each only reads the fields that it needs.
pub data Step {
  action: Action,
  class_id: Text,
  stem: Int = 1,
  variety: Variety = "Peace",
  stage: Stage = :perfect,
  quality: Quality = :good,
  chosen: List<Int> = [],
  size: Int = 1,
}

// Returns false if there's no such vase to enter or withdraw, and fails if the step is refused.
pub fn Step.carry_out(self, ann: Grower, office: Office) -> Bool {
  match @action {
    :cut => ann.cut(1, @variety)
    :regrade => ann.regrade(@stem, @stage)
    :mark => ann.mark(@stem, @quality)
    :discard => ann.discard(@stem)
    :rank_last => ann.client.send(Server.ranking.move(@class_id, none))
    :keep => keep_vase(ann, @class_id)
    :let_go => let_app_choose(ann, @class_id)
    :choose => choose(ann, @class_id, @chosen)
    :enter => {
      if not cards_for(ann).any(card => card.class.id == @class_id) { return false }
      enter_vase(ann, @class_id)
    }
    :withdraw => {
      if not morning_of(ann).entered.any(vase => vase.class.id == @class_id) { return false }
      withdraw_vase(ann, @class_id)
    }
    :close => office.set_status(@class_id, :closed)
    :reopen => office.set_status(@class_id, :open)
    :resize => office.resize(@class_id, @size)
    :remove => office.remove(@class_id)
  }

  true
}

// ## Drawing steps, on a bench that starts with six stems

pub const usual_actions: List<Action> = [
  :cut, :regrade, :mark, :keep, :let_go, :rank_last, :enter, :withdraw, :close, :reopen, :resize,
]

// The secretary's changes come up more often, since it's a run of those that's hard to follow.
pub const changeable_actions: List<Action> = usual_actions + [:close, :close, :reopen, :resize]

pub const busy_actions: List<Action> =
  changeable_actions + [:close, :reopen, :reopen, :resize, :remove]

// Returns false if the action is refused, or doesn't apply. `pick` is from 0 to 5.
pub fn try_action(action: Action, class_id: Str, pick: Int, ann: Grower, office: Office) -> Bool {
  step = aimed(Step { action, class_id }, pick, ann, office) else return false
  step.carry_out(ann, office) catch e {
    expect e.kind is :invalid and (action is not :remove or e.message.contains("has entries"))
    false
  }
}

// Fills in a step so that it's likely to change something, even if that takes another class.
fn aimed(take step: Step, pick: Int, ann: Grower, office: Office) -> Step? {
  match step.action {
    :cut => step.variety = if pick < 3 { "Elina" } else { "Gemini" }
    :regrade | :mark | :discard => {
      stem = copy ann.stems()[pick]
      step.stem = stem.number
      step.stage = if stem.stage is :full { :perfect } else { :full }
      step.quality = Quality.all[(Int(stem.quality) + 1 + pick % 2) % 3]
    }
    :keep => step.class_id = (try cards_for(ann).get(pick % 3)).class.id
    :let_go => step.class_id = (try cards_for(ann).first_where(it => it.is_her_choice)).class.id
    :withdraw => step.class_id = (try morning_of(ann).entered.first()).class.id
    :reopen => step.class_id = (try morning_of(ann).missed.first()).id
    :resize => step.size = 1 + pick % 3
    :remove => if office.class_ids().size <= 3 { return none }
    :rank_last | :enter | :close => {}
    :choose => panic("use choose_for, which says what she chose")
  }

  step
}

// She picks her newest stems that would do, if there are any, and `may_take` them from her other
// vases. Returns the vase that she chose.
pub fn choose_for(ann: Grower, class_id: Str, may_take: Bool) -> List<Stem>? {
  morning = morning_of(ann)
  card = try morning.proposals.first_where(it => it.class.id == class_id)
  sources = morning.proposals.filter(it => may_take or it == card)
  offered = (sources.flat_map(it => it.stems) + morning.spare).sorted_by(stem => -stem.number)
  chosen = filling.fill(card.class.details.requirement, offered)
  choose(ann, class_id, chosen.map(stem => stem.number)) catch e {
    expect e.kind is :invalid
    return none
  }

  chosen
}
