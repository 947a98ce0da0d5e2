import random
import test_tabs
import server/scenarios
import ../share/requirement { Requirement }
import ../share/stem { Stage }
import ./main { play }
import ./helpers/ann { ann_with }
import ./helpers/benches { Situation, classes_like }
import ./helpers/grower { asked_of }
import ./helpers/models { fewest_possible }

const names: List<Text> = ["Alexander", "Elina", "Gemini", "Just Joey", "Pascali", "Peace"]

// Most stems and classes are perfect, so that they compete.
fn drawn(seed: u32, most_stems: Int, most_classes: Int) -> Situation {
  var rng = random.new(seed), own = Bench {}, entered = List<Stem>()
  varieties = 1 + rng.below(names.size)
  for number in 1..=rng.below(most_stems + 1) {
    stage: Stage = if rng.below(8) == 0 { :bud } else { :perfect }
    own.add_stems(names[rng.below(varieties)], :pink, stage, 1)
    match rng.below(16) {
      0 => own.set_discarded(number, true)
      1 => entered.push(own.stems[number - 1])
      else => {}
    }
  }

  ranked = List.filled_by(1 + rng.below(most_classes), _ => Requirement {
    stems: 1 + rng.below(6),
    stage: if rng.below(8) == 0 { :bud } else { :perfect },
    mix: if rng.below(2) == 0 { :matching } else { :different },
  })

  // On half of the benches she has arranged her vases, and a bloom has since opened too far.
  var situation = Situation { bench: own, entered, ranked }
  if rng.below(2) == 0 {
    for card in situation.cards() { situation.bench.arrange(card.class.id, card.stems) }
    usable = situation.usable_stems()
    if not usable.is_empty() {
      situation.bench.regrade(usable[rng.below(usable.size)].number, :blown)
    }
  }

  situation
}

// ## Against a slow, plain model

test "each card asks for the fewest stems that would fill its class and the higher vases" (
  seed: u32,
) {
  set_time_limit(3m)
  situation = drawn(seed, most_stems: 30, most_classes: 8)
  cards = situation.cards()
  for rank, card in cards {
    expect (card.shortfall is not none) == card.stems.is_empty()
    asked = card.shortfall else continue
    (missing, variety) = fewest_possible(situation, situation.ranked[rank], cards[..rank])
    expect asked.missing == missing and asked.variety == variety

    needs_none_alone = fewest_possible(situation, situation.ranked[rank], []).0 == 0
    expect asked.is_outranked == needs_none_alone
  }
}

// ## When she does as a card says

fn Situation.cut(edit self, asked: Shortfall, class: Requirement) {
  for i in 0..asked.missing {
    new_variety = if class.mix is :matching { "New" } else { "New {i}" }
    @bench.add_stems(asked.variety else new_variety, :pink, class.stage, 1)
  }
}

test "the stems that a card asks for fill its class, and every higher vase stays filled" (
  seed: u32,
) {
  set_time_limit(3m)
  situation = drawn(seed, most_stems: 60, most_classes: 20)
  cards = situation.cards()
  for rank, card in cards {
    asked = card.shortfall else continue

    // A higher class that goes without would have first call on the new stems, so she drops those.
    kept = cards[..rank].filter(it => not it.stems.is_empty()) + cards[rank..]
    var later = Situation { ..situation, ranked: kept.map(it => it.class.details.requirement) }
    later.cut(asked, situation.ranked[rank])
    higher = cards[..rank].count(it => not it.stems.is_empty())
    expect later.cards()[..higher + 1].all(it => not it.stems.is_empty())
  }
}

test "ranking a short class first fills it just when its card says that would help" (seed: u32) {
  set_time_limit(3m)
  situation = drawn(seed, most_stems: 30, most_classes: 8)
  for rank, card in situation.cards() {
    asked = card.shortfall else continue
    var later = copy situation
    later.ranked.insert(0, later.ranked.remove(rank))
    expect asked.is_outranked == (later.cards()[0].shortfall is none)
  }
}

test "a search that gives up may ask for too many stems, but they're always enough" (seed: u32) {
  set_time_limit(3m)
  situation = drawn(seed, most_stems: 24, most_classes: 7)
  cards = situation.cards()
  free = free_stems(situation.bench, situation.entered)
  vases = cards.map(card => card.stems)
  for max_steps in [0, 100, 1_000] {
    for rank, hurried in shortfalls(situation.ranked, free, vases, max_steps: max_steps) {
      asked = hurried else continue
      var later = copy situation
      later.cut(asked, situation.ranked[rank])
      expect fewest_possible(later, situation.ranked[rank], cards[..rank]).0 == 0
    }
  }
}

// ## When she goes by a card's words

// What the model says that a matching class lacks. Few benches lack a variety that isn't hers.
type Lack = whole_vase | her_variety | another_variety

// Draws benches until the last class, which is a matching one, has this lack and no other is short.
fn drawn_with(lack: Lack, seed: Int) -> Situation {
  var rng = random.new(seed)
  loop {
    var own = Bench {}
    for name in names[..3] { own.add_stems(name, :pink, :perfect, 1 + rng.below(6)) }
    ranked = List.filled_by(4, rank => Requirement {
      stems: 2 + rng.below(if rank == 3 { 4 } else { 2 }),
      stage: :perfect,
      mix: if rank == 3 or rng.below(3) == 0 { :matching } else { :different },
    })

    situation = Situation { bench: own, entered: [], ranked }
    cards = situation.cards()
    if cards.find_where(card => card.stems.is_empty()) != 3 { continue }
    found: Lack = match fewest_possible(situation, ranked[3], cards[..3]) {
      (_, some(_)) => :her_variety
      (missing, none) => if missing == ranked[3].stems { :whole_vase } else { :another_variety }
    }

    if found == lack { return situation }
  }
}

test "whichever stems she cuts that fit a card's words, they're enough" with scenarios, test_tabs {
  set_time_limit(3m)
  situation = drawn_with(each(Lack.all), each(0..5))
  play(() => {
    (ann, _) = ann_with(
      situation.bench.stems.map(stem => (1, stem.variety)),
      situation.ranked.map(class => (Int(class.stems), class.mix)),
    )

    [words] = asked_of(ann) else panic("one class is short")
    count = words.words().list()[2].to_int() else panic("it begins \"You need 2\"")
    fitting = (names[..3].list() + ["Pascali"]).filter(name => {
      words.contains("of {name}")
        or words.contains("of one variety")
        or (words.contains("of a new variety") and name == "Pascali")
    })

    expect not fitting.is_empty()
    for name in fitting {
      var later = copy situation
      later.bench.add_stems(name, :pink, :perfect, count)
      expect later.cards().all(card => not card.stems.is_empty())
    }
  })
}

// ## On benches where some searches give up

// `counts` has her perfect stems of each variety. She has arranged the vases that she was shown.
fn crowded(counts: [Int], classes: Str) -> Situation {
  var own = Bench {}
  for at, count in counts { own.add_stems("Rose {at}", :pink, :perfect, count) }
  var situation = Situation { bench: own, entered: [], ranked: classes_like(classes) }
  for card in situation.cards() { situation.bench.arrange(card.class.id, card.stems) }
  situation
}

test "on a crowded bench, the stems that a card asks for fill its class" {
  set_time_limit(3m)
  var situation = crowded(
    [15, 9, 12, 12, 12, 10, 13, 13, 22, 12, 10, 10],
    "4d 6d 9m 9m 5d 9d 8m 11d 9m 5d 7d 2d 12d 8m 8d 10m 9m 10m 7m 12m 9m 2m 10d 4m 3m 10m 10m 6m 11m 10m 11d 9m 8m 12m 7m",
  )

  situation.cut(situation.cards()[19].shortfall else panic("it's short"), situation.ranked[19])
  expect situation.cards()[..20].all(card => not card.stems.is_empty())
}

test "on a crowded bench, a bloom that opens in the lowest vase costs no higher class its own" {
  set_time_limit(3m)
  var situation = crowded(
    [5, 14, 20, 10, 13, 11, 12, 17, 9, 13, 16, 10],
    "9m 10m 7m 7d 9m 7d 8m 7m 7d 10d 12m 7d 8m 4m 6m 7m 7m 12m 11m 8m 5m 4d 10m 9d 10m 3m 2m",
  )

  before = situation.cards()
  situation.bench.regrade(before[26].stems[0].number, :blown)
  for rank, card in situation.cards()[..26] { expect card.stems.size >= before[rank].stems.size }
}

// With few steps, searches give up on a small bench just as they do on a crowded one.
const hurried_steps: List<Int> = [0, 20, 60, 200]

fn Situation.hurried_vases(self, max_steps: Int) -> List<List<Stem>> {
  free = free_stems(@bench, @entered)
  ids = List.filled_by(@ranked.size, rank => "{rank}")
  (earlier, shown) = (ids.map(id => @bench.arranged_for(id)), @bench.shown_plans(ids))
  suggested = lookahead.suggest(@ranked, free, earlier, shown: shown, max_steps: max_steps)
  planner.propose(@ranked, free, suggested)
}

fn Situation.arrange(edit self, vases: [List<Stem>]) {
  for rank, vase in vases { @bench.arrange("{rank}", vase) }
}

test "however soon the searches give up, a vase that's still good is only lost to a higher class" (
  seed: u32,
) {
  set_time_limit(3m)
  for max_steps in hurried_steps {
    var situation = drawn(seed, most_stems: 40, most_classes: 12), rng = random.new(seed)
    before = situation.cards().map(card => card.stems)
    situation.arrange(before)
    situation.bench.add_stems(names[rng.below(names.size)], :pink, :perfect, 1)
    placed = before.flatten()
    if placed.is_empty() { continue }
    opened = placed[rng.below(placed.size)]
    situation.bench.regrade(opened.number, :blown)

    // Lists compare by their first difference, which here is the highest class.
    are_good = before.map(vase => not vase.is_empty() and not vase.has(opened))
    expect situation.hurried_vases(max_steps).map(vase => not vase.is_empty()) >= are_good
  }
}

test "however soon the searches give up, the stems that the first card asks for fill its class" (
  seed: u32,
) {
  set_time_limit(3m)
  for max_steps in hurried_steps {
    var situation = drawn(seed, most_stems: 40, most_classes: 12)
    vases = situation.hurried_vases(max_steps)
    situation.arrange(vases)
    rank = vases.find_where(vase => vase.is_empty()) else continue
    free = free_stems(situation.bench, situation.entered)
    asked = shortfalls(situation.ranked, free, vases, max_steps: max_steps)[rank]
    situation.cut(asked else panic("it's short"), situation.ranked[rank])
    expect situation.hurried_vases(max_steps)[..rank + 1].all(vase => not vase.is_empty())
  }
}

fn Situation.note_shown(edit self, vases: [List<Stem>]) {
  ranks = List.filled_by(vases.size, rank => rank)
  @bench.add_shown(Map.of(ranks, rank => ("{rank}", vases[rank].map(stem => stem.number))))
}

test "however soon the searches give up, those stems fill it one by one, with no replan confirmed" (
  seed: u32,
) {
  set_time_limit(3m)
  for max_steps in hurried_steps {
    var situation = drawn(seed, most_stems: 40, most_classes: 12)
    var vases = situation.hurried_vases(max_steps)
    rank = vases.find_where(vase => vase.is_empty()) else continue
    (class, free) = (situation.ranked[rank], free_stems(situation.bench, situation.entered))
    asked =
      shortfalls(situation.ranked, free, vases, max_steps: max_steps)[rank] else panic("it's short")
    for i in 0..asked.missing {
      situation.note_shown(vases)
      new_variety = if class.mix is :matching { "New" } else { "New {i}" }
      situation.bench.add_stems(asked.variety else new_variety, :pink, class.stage, 1)
      replanned = situation.hurried_vases(max_steps)
      expect replanned.map(vase => not vase.is_empty()) >= vases.map(vase => not vase.is_empty())
      vases = replanned
    }

    expect vases[..rank + 1].all(vase => not vase.is_empty())

    // Having been shown a plan is no reason to move its stems.
    situation.note_shown(vases)
    again = situation.hurried_vases(max_steps)
    expect again == vases or again.map(it => not it.is_empty()) > vases.map(it => not it.is_empty())
  }
}
