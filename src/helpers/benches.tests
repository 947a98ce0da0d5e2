// Stems, classes and benches as plain values, for the tests that need no server.
import ../../share/requirement { Requirement }
import ../../share/stem { Stage, Stem }
import ../bench { Bench }
import ../classes { ClassDetails, ShownClass }
import ../lookahead
import ../plan { Proposal }
import ../planner

// Each letter is a stem of that variety, numbered from 1. A capital is perfect, and the rest are
// buds.
pub fn stems_like(letters: Str) -> List<Stem> {
  var stems = List<Stem>()
  for letter in letters.chars {
    stage: Stage = if letter is 'A'..='Z' { :perfect } else { :bud }
    variety = "{letter}".upper_ascii()
    stems.push(Stem { number: stems.size + 1, variety, color: :pink, stage })
  }

  stems
}

// As `stems_like`, where "+" after a letter makes that stem Outstanding, and "-" makes it Fair.
pub fn graded_like(marked: Str) -> List<Stem> {
  var stems = stems_like(marked.replace("+", "").replace("-", "")), at = -1
  for mark in marked.chars {
    match mark {
      '+' => stems[at].quality = :outstanding
      '-' => stems[at].quality = :fair
      else => at += 1
    }
  }

  stems
}

pub fn matching(stems: Int) -> Requirement {
  Requirement { stems, stage: :perfect, mix: :matching }
}

pub fn different(stems: Int) -> Requirement {
  Requirement { stems, stage: :perfect, mix: :different }
}

// "4d" is a class for four different roses, and "9m" is for nine matching ones.
pub fn classes_like(words: Str) -> List<Requirement> {
  words.words().list().map(word => Requirement {
    stems: word[..word.size - 1].to_int() else panic("it begins with a number"),
    stage: :perfect,
    mix: if word.ends_with("m") { :matching } else { :different },
  })
}

pub fn numbers(vases: [List<Stem>]) -> List<List<Int>> {
  vases.map(vase => vase.map(stem => stem.number))
}

// ## What the lookahead plans

pub fn fresh_plan(ranked: [Requirement], free: [Stem]) -> List<List<Int>> {
  replan(ranked, free, List.filled(ranked.size, List<Int>()))
}

// `earlier` has the numbers of the stems that were in each vase.
pub fn replan(ranked: [Requirement], free: [Stem], earlier: [List<Int>]) -> List<List<Int>> {
  vases = earlier.map(vase => free.filter(stem => vase.has(stem.number)))
  numbers(planner.propose(ranked, free, lookahead.suggest(ranked, free, vases)))
}

// ## Generated benches, small enough to try every plan on

pub type Few = Int where 0 <= it <= 3

pub data SmallClass { stems: Few, is_bud: Bool, is_matching: Bool }

pub data SmallStem { variety: Few, is_bud: Bool }

pub fn small_ranking(classes: [SmallClass]) -> List<Requirement> {
  classes.first_items(5).map(class => Requirement {
    stems: class.stems + 1,
    stage: if class.is_bud { :bud } else { :perfect },
    mix: if class.is_matching { :matching } else { :different },
  })
}

pub fn small_bench(stems: [SmallStem]) -> List<Stem> {
  letters = stems.first_items(9).map(stem => {
    Text(
      if stem.is_bud {
        ["a", "b", "c", "d"][stem.variety]
      } else {
        ["A", "B", "C", "D"][stem.variety]
      }
    )
  })

  stems_like(letters.join(""))
}

// ## A whole bench

// A grower's stems, those of them that she has entered, and what her open classes call for.
pub data Situation { bench: Bench, entered: List<Stem>, ranked: List<Requirement> }

pub fn Situation.usable_stems(self) -> List<Stem> {
  @bench.stems.filter(stem => not @bench.discarded.has(stem.number) and not @entered.has(stem))
}

pub fn Situation.cards(self) -> List<Proposal> {
  wanted = List.filled_by(@ranked.size, rank => ShownClass {
    id: "{rank}",
    details: ClassDetails { number: rank + 1, title: "Cup", requirement: @ranked[rank] },
    status: :open,
    revision: 0,
  })

  plan.explain(@bench, @entered, plan.vases_for(@bench, @entered, wanted))
}
