// A grower's plan for one show. It's worked out afresh whenever it's asked for, so it can't fall
// behind her stems, her ranking or the schedule.
import ../share/stem { Stem }
import ./bench { Bench }
import ./classes { ShownClass }
import ./fineness
import ./lookahead
import ./planner
import ./refining
import ./shortfall { Shortfall, shortfalls }
import ./trading

// `stems` is empty if the class has to go without.
pub data PlannedVase { class: ShownClass, stems: List<Stem>, is_her_choice: Bool = false }

// A planned vase as she's shown it. If it has no stems, `shortfall` says why.
pub data Proposal {
  class: ShownClass,
  stems: List<Stem>,
  shortfall: Shortfall?,
  is_her_choice: Bool = false,
  could_be_finer: Bool = false,  // at the cost of a lower class
}

// Returns a vase for each of these classes, which are in the order of her ranking.
pub fn vases_for(bench: Bench, entered: [Stem], wanted: [ShownClass]) -> List<PlannedVase> {
  claim result.size == wanted.size
  claim every rank, vase in result { vase.class == wanted[rank] }
  claim every rank, vase in result {
    planner.is_fair_share(
      vase.stems,
      vase.class.details.requirement,
      free_stems(bench, entered),
      higher: result[..rank].map(other => other.stems),
    )
  }

  spec hers = bench.choices(wanted.map(class => class.id))
  claim every rank, vase in result { vase.is_her_choice == hers.has(rank, vase.stems) }
  claim trading.leaves_no_trade(
    wanted.map(class => class.details.requirement),
    free_stems(bench, entered),
    result.map(vase => vase.stems),
    hers,
  )

  // Replanning never uses a stem that's entered or discarded.
  claim every vase in result {
    every stem in vase.stems {
      not bench.discarded.has(stem.number)
        and every other in entered { other.number != stem.number }
    }
  }

  free = free_stems(bench, entered)
  ranked = wanted.map(class => class.details.requirement)
  earlier = wanted.map(class => bench.arranged_for(class.id))
  ids = wanted.map(class => class.id)
  (shown, chosen) = (bench.shown_plans(ids), bench.choices(ids))
  filled = lookahead.suggest(ranked, free, earlier, shown: shown, chosen: chosen)
  refined = refining.refine(ranked, free, filled, earlier, shown.first() else earlier, chosen)
  suggested = refining.finish(ranked, free, refined, earlier, chosen)
  vases = trading.propose(ranked, free, suggested, chosen)
  List.filled_by(wanted.size, rank => PlannedVase {
    class: wanted[rank],
    stems: vases[rank],
    is_her_choice: chosen.has(rank, vases[rank]),
  })
}

// Adds what each short vase lacks. That takes more searches, so it's only done for her cards.
pub fn explain(bench: Bench, entered: [Stem], planned: [PlannedVase]) -> List<Proposal> {
  claim result.size == planned.size
  claim every rank, proposal in result {
    proposal.class == planned[rank].class and proposal.stems == planned[rank].stems
  }

  claim every proposal in result {
    (proposal.shortfall is not none) == proposal.stems.is_empty()
  }

  claim every proposal in result {
    if proposal.shortfall is some(card) {
      card.suits(proposal.class.details.requirement, free_stems(bench, entered))
    }
  }

  ranked = planned.map(vase => vase.class.details.requirement)
  (free, vases) = (free_stems(bench, entered), planned.map(vase => vase.stems))
  chosen = bench.choices(planned.map(vase => vase.class.id))
  lacking = shortfalls(ranked, free, vases, chosen: chosen)
  List.filled_by(planned.size, rank => Proposal {
    class: planned[rank].class,
    stems: planned[rank].stems,
    shortfall: lacking[rank],
    is_her_choice: planned[rank].is_her_choice,
    could_be_finer: could_be_finer(planned, rank, free),
  })
}

fn could_be_finer(planned: [PlannedVase], rank: Int, free: [Stem]) -> Bool {
  vase = planned[rank]
  if vase.is_her_choice or vase.stems.is_empty() { return false }

  var held = Set<Int>()
  for at, other in planned {
    if at >= rank and not other.is_her_choice { continue }
    for stem in other.stems { held.add(stem.number) }
  }

  left = free.filter(stem => not held.has(stem.number))
  fineness.could_be_finer(vase.stems, vase.class.details.requirement, left)
}

pub fn free_stems(bench: Bench, entered: [Stem]) -> List<Stem> {
  claim result.all_distinct(stem => stem.number)
  claim every stem: Stem {
    result.has(stem)
      == (bench.kept_stems().has(stem) and every other in entered { other.number != stem.number })
  }

  bench.kept_stems().filter(stem => not entered.any(other => other.number == stem.number))
}

// A card never has her reorder her classes for nothing, and never hides that it would help: it says
// "or to rank this class higher" just when any plan that has this class first would fill it.
pub proof fn ranking_first_does_as_the_card_says(
  bench: Bench,
  entered: [Stem],
  card: Shortfall,
  reranked: [ShownClass],
) {
  require reranked.size > 0
  require card.suits(reranked[0].details.requirement, free_stems(bench, entered))

  claim if vases_for(bench, entered, reranked) returns replanned {
    card.is_outranked == (replanned[0].stems.size > 0)
  }
}
