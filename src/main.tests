import calls { Seen }
import server/scenarios
import ../share/requirement { Mix }
import ../share/stem { Stage, Stem }
import ./entries
import ./ranking
import ./vases { Morning }
import ./helpers/grower { Grower, morning_of, rank }
import ./helpers/office { Office }
import ./helpers/scenes { play }

// ## A whole morning, in any order

type Class = Int where 0 <= it <= 3
type Number = Int where 1 <= it <= 9

type Step =
  | cut(is_peace: Bool)
  | regrade(Number, Stage)
  | discard(Number)
  | rank_last(Class)
  | enter(Class)
  | withdraw(Class)
  | close(Class)
  | reopen(Class)

// Each class's number of stems and its mix. They all call for perfect blooms, so they all compete.
const schedule: List<(Int, Mix)> = [
  (2, :matching), (3, :different), (1, :matching), (2, :different),
]

test "whatever the grower and the secretary do, the brief's rules hold" (steps: [Step])
    with scenarios {
  set_time_limit(5m)
  play(() => {
    office = Office()
    ids = List.filled_by(4, i => office.publish(i + 1, schedule[i].0, :perfect, schedule[i].1))
    ann = Grower("ann", office)
    for (count, variety) in [(4, "Peace"), (2, "Elina"), (1, "Gemini")] { ann.cut(count, variety) }
    rank(ann, ids)

    for step in steps.first_items(12) {
      before = morning_of(ann)
      is_open = ids.map(id => office.class(id).status is :open)

      // A step may be refused, but only in words that say why.
      take_step(step, ann, office, ids, before) catch e { expect e.kind is :invalid | :not_found }
      after = morning_of(ann)
      check_vases(after, ann.stems())
      for class, id in ids {
        may_change = is_open[class] and (step == :enter(class) or step == :withdraw(class))
        expect may_change or entry_in(after, id) == entry_in(before, id)
      }
    }
  })
}

fn take_step(step: Step, ann: Grower, office: Office, ids: [Text], shown: Morning) {
  match step {
    :cut(is_peace) => ann.cut(1, if is_peace { "Peace" } else { "Gemini" })
    :regrade(number, stage) => ann.regrade(number, stage)
    :discard(number) => ann.discard(number)
    :rank_last(class) => ann.client.send(Server.ranking.move(ids[class], none))
    :enter(class) => {
      proposal = shown.proposals.first_where(it => it.class.id == ids[class]) else return
      ann.client.send(Server.entries.enter(Seen.of(proposal)))
    }
    :withdraw(class) => {
      vase = shown.entered.first_where(it => it.class.id == ids[class]) else return
      ann.client.send(Server.entries.withdraw(Seen.of(vase)))
    }
    :close(class) => office.set_status(ids[class], :closed)
    :reopen(class) => office.set_status(ids[class], :open)
  }
}

fn entry_in(morning: Morning, class_id: Str) -> List<Stem>? {
  morning.entered.first_where(vase => vase.class.id == class_id)?.stems
}

// Every stem that she has kept is in just one place, and every vase is what its class calls for.
fn check_vases(morning: Morning, kept: [Stem]) {
  vases = morning.proposals.map(it => (it.class.details.number, it.stems))
    + morning.entered.map(it => (it.class.details.number, it.stems))
  placed = vases.flat_map(((_, stems)) => stems) + morning.spare
  expect placed.sorted_by(stem => stem.number) == kept

  for (number, stems) in vases.filter(((_, stems)) => not stems.is_empty()) {
    (size, mix) = schedule[number - 1]
    expect stems.size == size and stems.all(stem => stem.stage is :perfect)
    expect Set.of(stems.map(stem => stem.variety)).size == if mix is :matching { 1 } else { size }
  }
}
