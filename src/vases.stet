// The vases that are proposed to a grower.
import server/backend { User }
import ../share/stem { Stem }
import ./access
import ./classes { ShownClass }
import ./plan
import ./ranking
import ./state { State }

pub type Proposal = plan.Proposal
pub type Shortfall = plan.Shortfall

pub data Morning {
  proposals: List<Proposal>,
  missed: List<ShownClass>,  // She ranked these, but they've closed.
  spare: List<Stem>,
}

export query morning(user: User, db: State, show_id: Text) -> Morning {
  own = access.bench(db, user, show_id)
  ranked = ranking.ranked_classes(db, own)
  proposals = plan.proposals(own, ranked.filter(class => class.status is :open))
  placed = Set.of(proposals.flat_map(proposal => proposal.stems.map(stem => stem.number)))
  Morning {
    proposals,
    missed: ranked.filter(class => class.status is :closed),
    spare: own.kept_stems().filter(stem => not placed.has(stem.number)),
  }
}
