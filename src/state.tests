// These tests break each rule in `State.rules` on purpose. The mutations never do, so nothing else
// would notice if a rule were weakened or removed.

fn summer_show() -> Show {
  Show { title: "Summer", date: time.Date { year: 2027, month: 6, day: 19 }, venue: "" }
}

fn pair_class(number: Int, status: Status) -> Class {
  requirement = Requirement { stems: 2, stage: :perfect, mix: :matching }
  Class { show_id: "summer", number, title: "A pair", requirement, status }
}

// Changes or removes a class, and counts that.
fn put_class(edit db: State, id: Str, changed: Class?) {
  db.class_changes.put(id, db.changes_to(id) + 1)
  if changed is some(class) { db.classes.put(id, class) } else { db.classes.remove(id) }
}

fn peace(number: Int) -> Stem {
  Stem { number, variety: "Peace", color: :yellow, stage: :perfect }
}

fn anns_bench() -> Bench { Bench { stems: List.filled_by(4, i => peace(i + 1)) } }

fn put_bench(edit db: State, bench: Bench) {
  db.benches.put(("summer", "ann"), Private("ann", bench))
}

fn put_entry(edit db: State, class_id: Str, numbers: [Int], owner: Str = "ann") {
  entry = Entry { stems: numbers.map(peace), entered_at: Moment.epoch() }
  db.entries.put(("summer", "ann", class_id), Private(owner, entry))
}

// Each class calls for a matching pair. Ann has four stems, and has entered the first two.
fn sample_state() -> State {
  var sample = State {}
  sample.shows.insert("summer", summer_show())
  sample.classes.insert("open", pair_class(1, :open))
  sample.classes.insert("entered", pair_class(2, :open))
  sample.classes.insert("closed", pair_class(3, :closed))
  sample.classes.insert("draft", pair_class(4, :draft))
  put_bench(edit sample, anns_bench())
  put_entry(edit sample, "entered", [1, 2])
  sample
}

// Returns the rule that stops this edit, if any. Sue is the secretary, and the rest are growers.
fn broken_rule(user_id: Str, before: State = sample_state(), make_edit: fn(edit State)) -> Text? {
  role: Role = if user_id == "sue" { :secretary } else { :grower }
  var after = copy before, tx = saved_state.fake_tx(user_id, Moment.epoch(), role.rank())
  make_edit(edit after)
  saved_state.run_rules(before, after, edit tx)
  tx.broken_rule.map(rule => "{rule.text()}")
}

test "only a secretary can set someone else's name" {
  expect broken_rule(each("ann", "sue"), db => db.names.put("ann", "Ann")) is none
  expect broken_rule("bo", db => db.names.put("ann", "Ann"))
    == "only a secretary can set someone else's name"
}

test "only a secretary sets up shows and classes" {
  expect broken_rule("sue", db => db.shows.put("autumn", summer_show())) is none
  expect broken_rule("sue", db => put_class(edit db, "open", pair_class(1, :closed))) is none
  rule = "only a secretary sets up shows and classes"
  expect broken_rule("ann", db => db.classes.put("open", pair_class(1, :closed))) == rule
  expect broken_rule("ann", db => db.shows.put("autumn", summer_show())) == rule
  expect broken_rule("ann", db => db.shows.remove("summer")) == rule
  expect broken_rule("ann", db => db.class_changes.put("open", 1)) == rule
}

test "a published class never becomes a draft" {
  (id, status) = (each("open", "entered", "closed", "draft"), each(Status.draft, :open, :closed))
  saved = sample_state().classes.get(id) else panic("it's in the sample")
  broken = broken_rule("sue", db => put_class(edit db, id, Class { ..saved, status }))
  if status is :draft and id != "draft" {
    expect broken == "a published class never becomes a draft"
  } else {
    expect broken is none
  }
}

test "a change that could replan a vase is counted for good" {
  (rule, open) = ("a change that could replan a vase is counted for good", pair_class(1, :open))
  trio = Class { ..open, requirement: Requirement { ..open.requirement, stems: 3 } }
  expect broken_rule("sue", db => db.classes.put("open", each(trio, pair_class(1, :closed))))
    == rule
  expect broken_rule("sue", db => db.classes.put("closed", pair_class(3, :open))) == rule
  expect broken_rule("sue", db => db.classes.remove("open")) == rule
  expect broken_rule("sue", db => db.classes.put("open", Class { ..open, title: "Two" })) is none

  var counted = sample_state()
  put_class(edit counted, "open", none)
  expect broken_rule("sue", counted, db => db.class_changes.remove("open")) == rule
}

test "only its grower can change a bench" {
  changed = Bench { ..anns_bench(), ranking: ["open"] }
  expect broken_rule("ann", db => put_bench(edit db, changed)) is none
  (user_id, owner) = each(("bo", "ann"), ("bo", "bo"), ("sue", "ann"), ("ann", "bo"))
  expect broken_rule(user_id, db => db.benches.put(("summer", "ann"), Private(owner, changed)))
    == "only its grower can change a bench"
}

test "only its grower can enter or withdraw a vase" {
  expect broken_rule("ann", db => put_entry(edit db, "open", [3, 4])) is none
  expect broken_rule("ann", db => db.entries.remove(("summer", "ann", "entered"))) is none
  (rule, other) = ("only its grower can enter or withdraw a vase", each("bo", "sue"))
  expect broken_rule(other, db => put_entry(edit db, "open", [3, 4])) == rule
  expect broken_rule("ann", db => put_entry(edit db, "open", [3, 4], owner: other)) == rule
  expect broken_rule(other, db => db.entries.remove(("summer", "ann", "entered"))) == rule
}

test "an entered vase is never changed" {
  expect broken_rule("ann", db => put_entry(edit db, "entered", [1, 3]))
    == "an entered vase is never changed"
}

test "entries only come and go while a class is open" {
  rule = "entries only come and go while a class is open"
  expect broken_rule("ann", db => put_entry(edit db, each("closed", "draft"), [3, 4])) == rule

  var closed = sample_state()
  closed.classes.put("entered", pair_class(2, :closed))
  expect broken_rule("ann", closed, db => db.entries.remove(("summer", "ann", "entered"))) == rule
}

test "an entry meets its class's requirement" {
  rule = "an entry meets its class's requirement"
  expect broken_rule("ann", db => put_entry(edit db, "open", [3])) == rule
}

test "a class with entries keeps its requirement" {
  rule = "a class with entries keeps its requirement"
  buds = Class {
    ..pair_class(2, :open),
    requirement: Requirement { stems: 2, stage: :bud, mix: :matching },
  }

  expect broken_rule("sue", db => put_class(edit db, "entered", buds)) == rule
  expect broken_rule("sue", db => put_class(edit db, "entered", none)) == rule
  expect broken_rule("sue", db => put_class(edit db, "open", none)) is none
}

test "an entered stem is on its grower's bench, as it was entered" {
  rule = "an entered stem is on its grower's bench, as it was entered"
  var regraded = anns_bench()
  regraded.regrade(2, :blown)
  expect broken_rule("ann", db => put_bench(edit db, regraded)) == rule
  var marked = anns_bench()
  marked.set_quality(2, :fair)
  expect broken_rule("ann", db => put_bench(edit db, marked)) == rule
  expect broken_rule("ann", db => put_bench(edit db, Bench { ..anns_bench(), discarded: [1] }))
    == rule
  expect broken_rule("ann", db => put_entry(edit db, "open", [4, 5])) == rule
  expect broken_rule("ann", db => put_bench(edit db, Bench { ..anns_bench(), discarded: [3] }))
    is none
}

test "no stem is in two entries" {
  expect broken_rule("ann", db => put_entry(edit db, "open", [2, 3])) == "no stem is in two entries"
}

// The two guards above always refuse such rows first, so this asks the start's own check.
test "the entries that the server starts with are sound" {
  var rows = sample_state()
  put_entry(edit rows, "open", [3, 4])
  expect rows.has_only_sound_entries()
  put_entry(edit rows, "open", each([2, 3], [4, 5], [3, 3]))
  expect not rows.has_only_sound_entries()
}

test "another grower's stem, or one at another show, may have an entered stem's number" {
  (show_id, grower_id) = each(("summer", "anna"), ("summer", "an"), ("autumn", "ann"))
  var before = sample_state()
  before.classes.put("open", Class { ..pair_class(1, :open), show_id })
  before.benches.put((show_id, grower_id), Private(grower_id, anns_bench()))
  entry = Private(grower_id, Entry { stems: [peace(1), peace(2)], entered_at: Moment.epoch() })
  expect broken_rule(grower_id, before, db => db.entries.put((show_id, grower_id, "open"), entry))
    is none
}
