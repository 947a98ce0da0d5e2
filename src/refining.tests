import random
import ../share/stem { Quality }
import ./bench { Bench, numbers_of }
import ./filling
import ./lookahead
import ./plan { Proposal }
import ./record
import ./trading
import ./helpers/benches { Situation }
import ./helpers/models { are_fillable, beats, fewest_possible, first_step, has_a_trade }

// Most classes are small, so that many of them get vases. Some vases are her choice, and those may
// overlap or have been spoiled, as they can after a change of the secretary's.
fn drawn_with_qualities(seed: u32, most_stems: Int, most_classes: Int) -> Situation {
  var rng = random.new(seed), own = Bench {}
  (varieties, odds) = (2 + rng.below(most_stems / 5), 3 + rng.below(4))
  for _ in 0..most_stems - rng.below(most_stems / 2) {
    stage: Stage = if rng.below(12) == 0 { :bud } else { :perfect }
    quality = Quality.all.get(rng.below(odds)) else :good
    own.add_stems(
      "Rose {Char(u8('A' + rng.below(varieties) % 26))}",
      :pink,
      stage,
      1,
      quality: quality,
    )
  }

  ranked = List.filled_by(most_classes - rng.below(most_classes / 2), _ => Requirement {
    stems: 1 + rng.below(5),
    stage: if rng.below(12) == 0 { :bud } else { :perfect },
    mix: if rng.below(2) == 0 { :matching } else { :different },
  })

  for rank, class in ranked {
    var shuffled = copy own.stems
    rng.shuffle(edit shuffled)
    if rng.below(6) == 0 {
      own.choose("{rank}", filling.fill(class, shuffled).sorted_by(stem => stem.number))
    }
  }

  if rng.below(2) == 0 { own.set_discarded(1 + rng.below(own.stems.size), true) }
  Situation { bench: own, entered: [], ranked }
}

// She puts the proposed vases in place, and they're noted as the server would note them.
fn confirm(edit situation: Situation) {
  planned = situation.cards().map(card => plan.PlannedVase {
    class: card.class,
    stems: card.stems,
    is_her_choice: card.is_her_choice,
  })

  record.put_in_place(edit situation.bench, planned, planned)
}

// Gives a stem another quality.
fn mark_one(edit situation: Situation, seed: u32) {
  var rng = random.new(seed)
  stem = copy situation.bench.stems[rng.below(situation.bench.stems.size)]
  situation.bench.set_quality(stem.number, Quality.all[(Int(stem.quality) + 1 + rng.below(2)) % 3])
}

// ## Against a slow, plain model

// Stems of one kind are as good as each other.
type Kind = (Text, Int, Int)

fn kind_of(stem: Stem) -> Kind { (stem.variety, Int(stem.stage), Int(stem.quality)) }

// Every way to finish a vase, from stems that are sorted by their kinds.
fn every_vase(class: Requirement, begun: [Stem], stems: [Stem]) -> List<List<Stem>> {
  if begun.size == class.stems { return [begun.list()] }
  var vases = List<List<Stem>>()
  for at, stem in stems {
    if at > 0 and kind_of(stems[at - 1]) == kind_of(stem) { continue }
    longer = begun.list() + [stem]
    if Requirement { ..class, stems: longer.size }.is_met_by(longer) {
      vases.append(every_vase(class, longer, stems[at + 1..]))
    }
  }

  vases
}

// How many stems are Fair, and how many aren't Outstanding. So the lesser is the finer.
fn faults_in(vase: [Stem]) -> (Int, Int) {
  (vase.count(it => it.quality == :fair), vase.count(it => it.quality != :outstanding))
}

// The second step. For each class in turn, it tries every vase with all that the best higher vases
// could have left.
fn fewest_faults(classes: [Requirement], stems: [Stem]) -> List<(Int, Int)> {
  var fewest = List<(Int, Int)>(), leavings: List<List<Stem>> = [stems.sorted_by(kind_of)]
  for at, class in classes {
    var least = (99, 99), next = Map<List<Kind>, List<Stem>>()
    for left in leavings {
      for vase in every_vase(class, [], left).sorted_by(vase => faults_in(vase)) {
        if faults_in(vase) > least { break }
        rest = left.filter(stem => not vase.has(stem))
        if not are_fillable(classes[at + 1..], rest) { continue }
        if faults_in(vase) < least { next.clear() }
        least = faults_in(vase)
        next[rest.map(kind_of)] = copy rest
      }
    }

    fewest.push(least)
    leavings = next.values()
  }

  fewest
}

test "on up to 30 stems and 8 classes, the plan is the best that there is" (seed: u32) {
  set_time_limit(5m)
  var situation = drawn_with_qualities(seed, most_stems: 30, most_classes: 8)
  if seed % 2 == 0 {
    confirm(edit situation)
    mark_one(edit situation, seed)
  }

  cards = situation.cards()
  (kept, filled, left) = first_step(situation)
  for rank, card in cards {
    expect card.is_her_choice == kept.has(rank)
    expect card.stems.is_empty() == (not kept.has(rank) and not filled.has(rank))
  }

  expect filled.map(rank => faults_in(cards[rank].stems))
    == fewest_faults(filled.map(rank => situation.ranked[rank]), left)
}

test "a card speaks of a finer vase just when her choices and higher vases leave one" (seed: u32) {
  set_time_limit(5m)
  var situation = drawn_with_qualities(seed, most_stems: 24, most_classes: 8)
  situation.entered = situation.bench.stems[..2].list()
  cards = situation.cards()
  for rank, card in cards {
    held = (cards[..rank].list() + cards.filter(it => it.is_her_choice)).flat_map(it => it.stems)
    left = situation.usable_stems().filter(stem => not held.has(stem)).sorted_by(kind_of)
    has_finer = every_vase(situation.ranked[rank], [], left).any(vase => beats(vase, card.stems))
    expect card.could_be_finer == (has_finer and not card.is_her_choice)
  }
}

// ## When a stem's quality changes

fn numbers_in(cards: [Proposal]) -> List<List<Int>> { cards.map(card => numbers_of(card.stems)) }

// The searches for the finest plan give up on the larger benches.
const sizes: List<(Int, Int)> = [(30, 8), (120, 30)]

test "a new quality costs no class and changes no choice, and leaves no trade to make" (seed: u32) {
  set_time_limit(5m)
  for (most_stems, most_classes) in sizes {
    var situation = drawn_with_qualities(seed, most_stems, most_classes)
    confirm(edit situation)
    before = situation.cards()
    mark_one(edit situation, seed)
    after = situation.cards()
    for rank, card in after {
      expect card.stems.size == before[rank].stems.size
      expect card.is_her_choice == before[rank].is_her_choice
      expect not card.is_her_choice or numbers_of(card.stems) == numbers_of(before[rank].stems)
    }

    (vases, is_hers) = (after.map(card => card.stems), after.map(card => card.is_her_choice))
    expect not has_a_trade(situation.ranked, situation.usable_stems(), vases, is_hers)

    // Confirming the notice doesn't bring on another.
    confirm(edit situation)
    expect numbers_in(situation.cards()) == numbers_in(after)
  }
}

fn check_moves_after_marking(seed: u32) {
  for (most_stems, most_classes) in sizes {
    var situation = drawn_with_qualities(seed, most_stems, most_classes)
    confirm(edit situation)
    numbers = numbers_in(situation.cards())
    mark_one(edit situation, seed)
    before = numbers.map(vase => situation.bench.numbered(vase))
    after = situation.cards().map(card => card.stems)
    expect after == before or after.map(it => faults_in(it)) < before.map(it => faults_in(it))
    for rank, vase in after {
      put_in = vase.filter(stem => not before[rank].has(stem)).map(kind_of)
      expect before[rank].all(stem => vase.has(stem) or not put_in.has(kind_of(stem)))
    }
  }
}

test "stems only move for a finer plan, and never just swap with their like" (seed: u32) {
  set_time_limit(5m)
  check_moves_after_marking(seed)
}

test "nor do they on three benches where they once did" {
  check_moves_after_marking(u32(each(20, 343, 458852)))
}

test "a short card's number allows for rearranging just the higher vases that aren't her choice" (
  seed: u32,
) {
  set_time_limit(5m)
  situation = drawn_with_qualities(seed, most_stems: 20, most_classes: 8)
  cards = situation.cards()
  for rank, card in cards {
    asked = card.shortfall else continue
    (class, higher) = (situation.ranked[rank], cards[..rank])
    held = higher.filter(it => it.is_her_choice).flat_map(it => it.stems)

    // As blown stems, those are no use to any class, but the card may still name their varieties.
    var without_held = copy situation
    for stem in held { without_held.bench.regrade(stem.number, :blown) }
    (missing, variety) =
      fewest_possible(without_held, class, higher.filter(it => not it.is_her_choice))
    expect asked.missing == missing and asked.variety == variety
  }
}

// ## Where searches give up

test "a search for a finer plan fills just the classes that the lookahead did" (seed: u32) {
  set_time_limit(5m)
  situation = drawn_with_qualities(seed, most_stems: 30, most_classes: 12)
  (ranked, free) = (situation.ranked, situation.usable_stems())
  nothing = List.filled(ranked.size, List<Stem>())
  hurried = lookahead.suggest(ranked, free, nothing, max_steps: 0)
  refined = refine(ranked, free, hurried, nothing, nothing, Choices {})
  sizes_before = hurried.map(vase => vase.size)
  expect planner.propose(ranked, free, refined).map(vase => vase.size) == sizes_before

  // A trade may still leave enough for a class that the lookahead gave up on (see NOTES.md).
  expect trading.propose(ranked, free, refined, Choices {}).map(vase => vase.size) >= sizes_before
}

test "a search that gives up leaves a plan as fine as the last that she was shown" (seed: u32) {
  set_time_limit(5m)
  situation = drawn_with_qualities(seed, most_stems: 80, most_classes: 12)
  (ranked, free) = (situation.ranked, situation.usable_stems())
  nothing = List.filled(ranked.size, List<Stem>())
  filled = lookahead.suggest(ranked, free, nothing)
  last_plan = refine(ranked, free, filled, nothing, nothing, Choices {})
  for max_steps in [0, 50_000] {
    hurried = refine(ranked, free, filled, nothing, last_plan, Choices {}, max_steps: max_steps)
    expect hurried.map(vase => vase.size) == last_plan.map(vase => vase.size)
    expect hurried.map(vase => faults_in(vase)) <= last_plan.map(vase => faults_in(vase))
  }
}
