// A grower's plan for one show. It's worked out afresh whenever it's asked for, so it can't fall
// behind her stems, her ranking or the schedule.
import ../share/requirement { Requirement }
import ../share/stem { Stem }
import ./bench { Bench }
import ./classes { ShownClass }
import ./filling
import ./planner

// `stems` is empty if the class has to go without, and `shortfall` then says why.
pub data Proposal { class: ShownClass, stems: List<Stem>, shortfall: Shortfall? }

pub type Shortfall =
  | outranked   // She has the stems, but higher classes have some of them.
  | lacks(Int)  // She'd need this many more stems, even if no other class had any.

// Returns a proposal for each of these classes, which are in the order of her ranking.
pub fn proposals(bench: Bench, wanted: [ShownClass]) -> List<Proposal> {
  claim result.size == wanted.size
  claim every rank, proposal in result { proposal.class == wanted[rank] }
  claim every rank, proposal in result {
    planner.is_fair_share(
      proposal.stems,
      proposal.class.details.requirement,
      bench.kept_stems(),
      higher: result[..rank].map(other => other.stems),
    )
  }

  free = bench.kept_stems()
  ranked = wanted.map(class => class.details.requirement)
  vases = planner.propose(ranked, free, [])
  List.filled_by(wanted.size, rank => Proposal {
    class: wanted[rank],
    stems: vases[rank],
    shortfall: if vases[rank].is_empty() { shortfall(ranked[rank], free) } else { none },
  })
}

fn shortfall(requirement: Requirement, free: [Stem]) -> Shortfall {
  proved require free.all_distinct(stem => stem.number)

  missing = requirement.stems - filling.most_that_suit(requirement, free).size
  if missing > 0 { :lacks(missing) } else { :outranked }
}
