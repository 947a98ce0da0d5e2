// Scenes run the real main on a simulated network, disk and clock.
import calls { Seen }
import tasks
import server/scenarios
import ../share/requirement { Mix }
import ../share/stem { Stage, Stem }
import ./account { joined }  // so that stet eval has it
import ./classes { Office }
import ./entries
import ./ranking { rank }
import ./stems { Grower }
import ./vases { Morning }

// Starts the server and runs a scene. Put any settings that the server needs here, as in "LIMIT=5".
pub fn play(scene: fn()) {
  settings: [Str] = [
    "ADMIN_EMAIL=admin@example.com",
    "ADMIN_PASSWORD=a-password",
    "SMTP={scenarios.mail_relay_address("smtp")}",
    "MAIL_FROM=app@example.com",
    "SITE_URL=https://app.example",
  ]

  scenarios.run(main, settings: settings, scene)
}

// Has the test run once for each order of the numbers from 0 up to `count`.
pub fn each_order(count: Int) -> List<Int> {
  var left = List.filled_by(count, i => Int(i)), order = List<Int>()
  while not left.is_empty() { order.push(left.remove(each(0..left.size))) }
  order
}

// Starts the calls in this order, without waiting for any. Returns their replies by number.
pub fn race<T: Copy + Owned>(order: [Int], call: fn(Int) -> T) -> List<T> {
  replies = tasks.map_index(order.size, at => (order[at], call(order[at])))
  replies.sorted_by(((number, _)) => number).map(((_, reply)) => reply)
}

// ## A whole morning, in any order

type Class = Int where 0 <= it <= 3
type Number = Int where 1 <= it <= 9

type Step =
  | cut(is_peace: Bool)
  | regrade(Number, Stage)
  | discard(Number)
  | rank_last(Class)
  | enter(Class)
  | withdraw(Class)
  | close(Class)
  | reopen(Class)

// Each class's number of stems and its mix. They all call for perfect blooms, so they all compete.
const schedule: List<(Int, Mix)> = [
  (2, :matching), (3, :different), (1, :matching), (2, :different),
]

test "whatever the grower and the secretary do, the brief's rules hold" (steps: [Step])
    with scenarios {
  set_time_limit(5m)
  play(() => {
    office = Office()
    ids = List.filled_by(4, i => office.publish(i + 1, schedule[i].0, :perfect, schedule[i].1))
    ann = Grower("ann", office)
    for (count, variety) in [(4, "Peace"), (2, "Elina"), (1, "Gemini")] { ann.cut(count, variety) }
    rank(ann, ids)

    for step in steps.first_items(12) {
      before = ann.client.send(Server.vases.morning(ann.show_id))
      is_open = ids.map(id => office.class(id).status is :open)

      // A step may be refused, but only in words that say why.
      take_step(step, ann, office, ids, before) catch e { expect e.kind is :invalid | :not_found }
      after = ann.client.send(Server.vases.morning(ann.show_id))
      check_vases(after, ann.stems())
      for class, id in ids {
        may_change = is_open[class] and (step == :enter(class) or step == :withdraw(class))
        expect may_change or entry_in(after, id) == entry_in(before, id)
      }
    }
  })
}

fn take_step(step: Step, ann: Grower, office: Office, ids: [Text], shown: Morning) {
  match step {
    :cut(is_peace) => ann.cut(1, if is_peace { "Peace" } else { "Gemini" })
    :regrade(number, stage) => ann.regrade(number, stage)
    :discard(number) => ann.discard(number)
    :rank_last(class) => ann.client.send(Server.ranking.move(ids[class], none))
    :enter(class) => {
      proposal = shown.proposals.first_where(it => it.class.id == ids[class]) else return
      ann.client.send(Server.entries.enter(Seen.of(proposal)))
    }
    :withdraw(class) => {
      vase = shown.entered.first_where(it => it.class.id == ids[class]) else return
      ann.client.send(Server.entries.withdraw(Seen.of(vase)))
    }
    :close(class) => office.set_status(ids[class], :closed)
    :reopen(class) => office.set_status(ids[class], :open)
  }
}

fn entry_in(morning: Morning, class_id: Str) -> List<Stem>? {
  morning.entered.first_where(vase => vase.class.id == class_id)?.stems
}

// Every stem that she has kept is in just one place, and every vase is what its class calls for.
fn check_vases(morning: Morning, kept: [Stem]) {
  vases = morning.proposals.map(it => (it.class.details.number, it.stems))
    + morning.entered.map(it => (it.class.details.number, it.stems))
  placed = vases.flat_map(((_, stems)) => stems) + morning.spare
  expect placed.sorted_by(stem => stem.number) == kept

  for (number, stems) in vases.filter(((_, stems)) => not stems.is_empty()) {
    (size, mix) = schedule[number - 1]
    expect stems.size == size and stems.all(stem => stem.stage is :perfect)
    expect Set.of(stems.map(stem => stem.variety)).size == if mix is :matching { 1 } else { size }
  }
}
