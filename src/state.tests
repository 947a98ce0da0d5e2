// These tests break each rule in `State.rules` on purpose. The mutations never do, so nothing else
// would notice if a rule were weakened or removed.

fn summer_show() -> Show {
  Show { title: "Summer", date: time.Date { year: 2027, month: 6, day: 19 }, venue: "" }
}

fn pair_class(number: Int, status: Status) -> Class {
  requirement = Requirement { stems: 2, stage: :perfect, mix: :matching }
  Class { show_id: "summer", number, title: "A pair", requirement, status }
}

fn sample_state() -> State {
  var sample = State {}
  sample.shows.insert("summer", summer_show())
  sample.classes.insert("open", pair_class(1, :open))
  sample
}

// Returns the rule that stops this edit, if any. Sue is the secretary, and the rest are growers.
fn broken_rule(user_id: Str, make_edit: fn(edit State)) -> Text? {
  before = sample_state()
  role: Role = if user_id == "sue" { :secretary } else { :grower }
  var after = copy before, tx = saved_state.fake_tx(user_id, Moment.epoch(), role.rank())
  make_edit(edit after)
  saved_state.run_rules(before, after, edit tx)
  tx.broken_rule.map(rule => "{rule.text()}")
}

test "only a secretary can set someone else's name" {
  expect broken_rule(each("ann", "sue"), db => db.names.put("ann", "Ann")) is none
  expect broken_rule("bo", db => db.names.put("ann", "Ann"))
    == "only a secretary can set someone else's name"
}

test "only a secretary sets up shows and classes" {
  expect broken_rule("sue", db => db.shows.put("autumn", summer_show())) is none
  expect broken_rule("sue", db => db.classes.put("open", pair_class(1, :closed))) is none
  rule = "only a secretary sets up shows and classes"
  expect broken_rule("ann", db => db.classes.put("open", pair_class(1, :closed))) == rule
  expect broken_rule("ann", db => db.shows.put("autumn", summer_show())) == rule
  expect broken_rule("ann", db => db.shows.remove("summer")) == rule
}

test "only its grower can change a bench" {
  expect broken_rule("ann", db => db.benches.put(("summer", "ann"), Private("ann", Bench {})))
    is none
  (user_id, owner) = each(("bo", "ann"), ("bo", "bo"), ("sue", "ann"), ("ann", "bo"))
  expect broken_rule(user_id, db => db.benches.put(("summer", "ann"), Private(owner, Bench {})))
    == "only its grower can change a bench"
}
