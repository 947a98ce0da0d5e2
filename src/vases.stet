// The vases that a grower has entered, and those that are proposed to her.
import server/backend { User }
import ../share/stem { Stem }
import ./access
import ./bench { Bench, are_apart }
import ./classes { ShownClass }
import ./plan { PlannedVase }
import ./ranking
import ./shortfall
import ./state { State }

pub type Proposal = plan.Proposal
pub type Shortfall = shortfall.Shortfall

pub data EnteredVase { class: ShownClass, stems: List<Stem>, entered_at: Moment }

pub data Morning {
  proposals: List<Proposal>,
  entered: List<EnteredVase>,
  missed: List<ShownClass>,  // She ranked these, but they closed before she entered.
  spare: List<Stem>,
}

export query morning(user: User, db: State, show_id: Text) -> Morning {
  morning_for(db, user, show_id)
}

fn morning_for(db: State, user: User, show_id: Str) -> Morning {
  // What the page is sent meets each class's requirement, and proposes no stem that's entered.
  claim if succeeds {
    every proposal in result.proposals {
      (proposal.stems.is_empty() or proposal.class.details.requirement.is_met_by(proposal.stems))
        and every vase in result.entered { are_apart(proposal.stems, vase.stems) }
    }
  }

  claim if succeeds {
    every later, proposal in result.proposals {
      every earlier in 0..later { are_apart(proposal.stems, result.proposals[earlier].stems) }
    }
  }

  (own, done) = (access.bench(db, user, show_id), entered(db, user, show_id))
  planned = proposals_beside(db, own, done)
  Morning {
    proposals: plan.explain(own, done.flat_map(vase => vase.stems), planned),
    entered: done,
    missed: not_entered(db, own, done).filter(class => class.status is :closed),
    spare: spare(own, planned, done),
  }
}

pub fn spare(own: Bench, planned: [PlannedVase], done: [EnteredVase]) -> List<Stem> {
  plan.free_stems(own, planned.flat_map(vase => vase.stems) + done.flat_map(vase => vase.stems))
}

// Her entries, in the order of their classes' numbers.
pub fn entered(db: State, user: User, show_id: Str) -> List<EnteredVase> {
  claim if succeeds { are_her_entries(result, db, show_id, user.id) }

  vases = access.own_entries(db, user, show_id).map(((class_id, entry)) => EnteredVase {
    class: ShownClass(class_id, access.published_class(db, class_id)),
    stems: entry.stems,
    entered_at: entry.entered_at,
  })

  vases.sorted_by(vase => vase.class.details.number)
}

// Each of these is one of this grower's saved entries in this show, and none is left out.
pub spec fn are_her_entries(
  done: [EnteredVase],
  db: State,
  show_id: Text,
  grower_id: Text,
) -> Bool {
  (every vase in done {
    db.entries.row((show_id, grower_id, vase.class.id)) is not none
      and vase.stems == db.saved_vase((show_id, grower_id, vase.class.id))
  })
    and every class_id: Text {
      if db.entries.row((show_id, grower_id, class_id)) is not none {
        any vase in done { vase.class.id == class_id }
      }
    }
}

// A proposal for each class that she has ranked and can still enter.
pub fn proposals(db: State, user: User, show_id: Str, own: Bench) -> List<PlannedVase> {
  claim if succeeds {
    every proposal in result { proposal.class.has_saved_requirement(db) }
  }

  claim if succeeds {
    every proposal in result {
      (every stem in proposal.stems { own.keeps(stem) })
        and db.has_entered_none_of(proposal.stems, show_id, user.id)
    }
  }

  proposals_beside(db, own, entered(db, user, show_id))
}

fn proposals_beside(db: State, own: Bench, done: [EnteredVase]) -> List<PlannedVase> {
  claim every proposal in result {
    every vase in done { are_apart(proposal.stems, vase.stems) }
  }

  wanted = not_entered(db, own, done).filter(class => class.status is :open)
  entered_stems = done.flat_map(vase => vase.stems)
  prove every vase in done {
    every stem in vase.stems { entered_stems.has(stem) }
  }

  plan.proposals(own, entered_stems, wanted)
}

// Saves a change to her bench, and remembers each vase that she may have been shown, so that a
// later plan can stay close to it. The plan from before the change counts too, since a secretary's
// closing a class may have added to it.
pub fn save_bench(edit db: State, user: User, show_id: Str, take changed: Bench) {
  claim identical(db, State { ..old db, benches: db.benches })
  claim if succeeds {
    db.benches.differs_only_at(old db.benches, (show_id, user.id))
  }

  claim if succeeds { db.benches.row((show_id, user.id))?.owner == user.id }
  claim if succeeds {
    saved = db.saved_bench(show_id, user.id)
    identical(saved, Bench { ..old changed, arranged: saved.arranged })
  }

  remember_new(edit changed, proposals(db, user, show_id, access.bench(db, user, show_id)))
  planned = proposals(db, user, show_id, changed)
  remember_new(edit changed, planned)
  changed.arranged.retain((class_id, _) => planned.any(proposal => proposal.class.id == class_id))
  access.put_bench(edit db, user, show_id, changed)
}

fn remember_new(edit own: Bench, planned: [PlannedVase]) {
  claim identical(own, Bench { ..old own, arranged: own.arranged })

  for proposal in planned {
    if own.arranged_for(proposal.class.id).is_empty() {
      own.arrange(proposal.class.id, proposal.stems)
    }
  }
}

fn not_entered(db: State, own: Bench, done: [EnteredVase]) -> List<ShownClass> {
  ranking.ranked_classes(db, own).filter(class => not done.any(vase => vase.class.id == class.id))
}
