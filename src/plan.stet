// A grower's plan for one show. It's worked out afresh whenever it's asked for, so it can't fall
// behind her stems, her ranking or the schedule.
import ../share/requirement { Requirement }
import ../share/stem { Stem }
import ./bench { Bench }
import ./classes { ShownClass }
import ./filling
import ./lookahead
import ./planner

// `stems` is empty if the class has to go without, and `shortfall` then says why.
pub data Proposal { class: ShownClass, stems: List<Stem>, shortfall: Shortfall? }

// `missing` is how many more stems would fill it, beside those that higher classes leave. It
// `is_outranked` if ranking it first would do instead.
pub data Shortfall { missing: Int, is_outranked: Bool }

// Returns a proposal for each of these classes, which are in the order of her ranking.
pub fn proposals(bench: Bench, entered: [Stem], wanted: [ShownClass]) -> List<Proposal> {
  claim result.size == wanted.size
  claim every rank, proposal in result { proposal.class == wanted[rank] }
  claim every rank, proposal in result {
    planner.is_fair_share(
      proposal.stems,
      proposal.class.details.requirement,
      free_stems(bench, entered),
      higher: result[..rank].map(other => other.stems),
    )
  }

  // Replanning never uses a stem that's entered or discarded.
  claim every proposal in result {
    every stem in proposal.stems {
      not bench.discarded.has(stem.number)
        and every other in entered { other.number != stem.number }
    }
  }

  free = free_stems(bench, entered)
  ranked = wanted.map(class => class.details.requirement)
  earlier = wanted.map(class => bench.arranged_for(class.id))
  vases = planner.propose(ranked, free, lookahead.suggest(ranked, free, earlier))
  List.filled_by(wanted.size, rank => Proposal {
    class: wanted[rank],
    stems: vases[rank],
    shortfall: if vases[rank].is_empty() {
      shortfall(ranked[rank], free, vases[..rank])
    } else {
      none
    },
  })
}

pub fn free_stems(bench: Bench, entered: [Stem]) -> List<Stem> {
  claim result.all_distinct(stem => stem.number)
  claim every stem: Stem {
    result.has(stem)
      == (bench.kept_stems().has(stem) and every other in entered { other.number != stem.number })
  }

  bench.kept_stems().filter(stem => not entered.any(other => other.number == stem.number))
}

fn shortfall(requirement: Requirement, free: [Stem], higher: [List<Stem>]) -> Shortfall {
  proved require free.all_distinct(stem => stem.number)

  left = free.filter(stem => not higher.any(vase => vase.has(stem)))
  Shortfall {
    missing: requirement.stems - filling.most_that_suit(requirement, left).size,
    is_outranked: not filling.fill(requirement, free).is_empty(),
  }
}
