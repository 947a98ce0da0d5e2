// The vases that a grower has entered, and those that are proposed to her.
import server/backend { User }
import ../share/stem { Stem }
import ./access
import ./bench { Bench, are_apart }
import ./classes { ShownClass }
import ./plan { PlannedVase }
import ./planner
import ./ranking
import ./shortfall
import ./state { State }

pub type Proposal = plan.Proposal
pub type Shortfall = shortfall.Shortfall

pub data EnteredVase { class: ShownClass, stems: List<Stem>, entered_at: Moment }

pub data Morning {
  proposals: List<Proposal>,
  entered: List<EnteredVase>,
  missed: List<ShownClass>,  // She ranked these, but they closed before she entered.
  spare: List<Stem>,         // These are in no vase. The page lists the blown ones apart.
}

export query morning(user: User, db: State, show_id: Text) -> Morning {
  morning_for(db, user, show_id)
}

fn morning_for(db: State, user: User, show_id: Str) -> Morning {
  // What the page is sent meets each class's requirement, and proposes no stem that's entered.
  claim if succeeds {
    every proposal in result.proposals {
      (proposal.stems.is_empty() or proposal.class.details.requirement.is_met_by(proposal.stems))
        and every vase in result.entered { are_apart(proposal.stems, vase.stems) }
    }
  }

  claim if succeeds {
    every later, proposal in result.proposals {
      every earlier in 0..later { are_apart(proposal.stems, result.proposals[earlier].stems) }
    }
  }

  claim if succeeds { are_her_entries(result.entered, db, show_id, user.id) }

  // There's a card for each open class that she has ranked and not entered, in her order.
  claim if succeeds {
    result.proposals.map(proposal => proposal.class.id) == waiting_classes(db, show_id, user.id)
  }

  claim if succeeds {
    every proposal in result.proposals { proposal.class.has_saved_requirement(db) }
  }

  // A class goes without only if no vase for it could be made of what the higher ones leave.
  claim if succeeds {
    every rank, proposal in result.proposals {
      planner.is_fair_share(
        proposal.stems,
        proposal.class.details.requirement,
        free_in_store(db, show_id, user.id),
        higher: result.proposals[..rank].map(other => other.stems),
      )
    }
  }

  // Just the empty vases have a shortfall.
  claim if succeeds {
    every proposal in result.proposals {
      (proposal.shortfall is not none) == proposal.stems.is_empty()
    }
  }

  // "Or to rank this class higher" is said just when her free stems could fill that class alone.
  claim if succeeds {
    every proposal in result.proposals {
      if proposal.shortfall is some(card) {
        card.suits(proposal.class.details.requirement, free_in_store(db, show_id, user.id))
      }
    }
  }

  (own, done) = (access.bench(db, user, show_id), entered(db, user, show_id))
  planned = planned_beside(db, own, done)
  cards = plan.explain(own, stems_in(done), planned)
  proof her_entries_leave_the_free_stems(db, show_id, user.id, done, stems_in(done))
  prove every id: Text {
    has_entry(done, id) == (db.entries.row((show_id, user.id, id)) is not none)
  }

  prove own.ranking.filter(id => is_waiting(db, done, id)) == waiting_classes(db, show_id, user.id)
  prove cards.map(card => card.class.id) == planned.map(vase => vase.class.id)
  prove every rank in 0..cards.size {
    identical(cards[..rank].map(card => card.stems), planned[..rank].map(vase => vase.stems))
  }

  Morning {
    proposals: cards,
    entered: done,
    missed: missed(db, own, done),
    spare: spare(own, planned, done),
  }
}

// The ids in her saved ranking whose classes are open, and have no entry of hers.
spec fn waiting_classes(db: State, show_id: Text, grower_id: Text) -> [Text] {
  db.saved_bench(show_id, grower_id).ranking.filter(id => {
    db.classes.row(id)?.status == :open and db.entries.row((show_id, grower_id, id)) is none
  })
}

// Her saved stems that are neither discarded nor in any saved entry.
spec fn free_in_store(db: State, show_id: Text, grower_id: Text) -> [Stem] {
  kept = db.saved_bench(show_id, grower_id).kept_stems()
  kept.filter(stem => db.has_entered_none_of([stem], show_id, grower_id))
}

fn spare(own: Bench, planned: [PlannedVase], done: [EnteredVase]) -> List<Stem> {
  plan.free_stems(own, planned.flat_map(vase => vase.stems) + stems_in(done))
}

pub fn stems_in(done: [EnteredVase]) -> List<Stem> {
  claim every stem: Stem {
    result.has(stem) == any vase in done { vase.stems.has(stem) }
  }

  done.flat_map(vase => vase.stems)
}

// Her entries, in the order of their classes' numbers.
pub fn entered(db: State, user: User, show_id: Str) -> List<EnteredVase> {
  claim if succeeds { are_her_entries(result, db, show_id, user.id) }

  vases = access.own_entries(db, user, show_id).map(((class_id, entry)) => EnteredVase {
    class: ShownClass(class_id, access.published_class(db, class_id)),
    stems: entry.stems,
    entered_at: entry.entered_at,
  })

  vases.sorted_by(vase => vase.class.details.number)
}

// Each of these is one of this grower's saved entries in this show, and none is left out.
pub spec fn are_her_entries(
  done: [EnteredVase],
  db: State,
  show_id: Text,
  grower_id: Text,
) -> Bool {
  (every vase in done {
    db.entries.row((show_id, grower_id, vase.class.id)) is not none
      and vase.stems == db.saved_vase((show_id, grower_id, vase.class.id))
  })
    and every class_id: Text {
      if db.entries.row((show_id, grower_id, class_id)) is not none {
        any vase in done { vase.class.id == class_id }
      }
    }
}

// Has a vase for each class that she has ranked and can still enter.
pub fn planned_for(db: State, user: User, show_id: Str, own: Bench) -> List<PlannedVase> {
  claim if succeeds {
    every vase in result { vase.class.has_saved_requirement(db) }
  }

  claim if succeeds {
    every vase in result {
      (every stem in vase.stems { own.keeps(stem) })
        and db.has_entered_none_of(vase.stems, show_id, user.id)
    }
  }

  planned_beside(db, own, entered(db, user, show_id))
}

pub fn planned_beside(db: State, own: Bench, done: [EnteredVase]) -> List<PlannedVase> {
  claim result.map(vase => vase.class.id) == own.ranking.filter(id => is_waiting(db, done, id))
  claim every vase in result { vase.class.has_saved_requirement(db) }
  claim every rank, vase in result {
    planner.is_fair_share(
      vase.stems,
      vase.class.details.requirement,
      plan.free_stems(own, stems_in(done)),
      higher: result[..rank].map(other => other.stems),
    )
  }

  claim every vase in result {
    every entry in done { are_apart(vase.stems, entry.stems) }
  }

  taken = stems_in(done)
  prove every vase in done {
    every stem in vase.stems { taken.has(stem) }
  }

  plan.vases_for(own, taken, still_open(db, own, done))
}

pub fn missed(db: State, own: Bench, done: [EnteredVase]) -> List<ShownClass> {
  ranked = ranking.ranked_classes(db, own)
  ranked.filter(class => class.status is :closed and not has_entry(done, class.id))
}

pub fn has_entry(done: [EnteredVase], class_id: Str) -> Bool {
  done.any(vase => vase.class.id == class_id)
}

pub fn still_open(db: State, own: Bench, done: [EnteredVase]) -> List<ShownClass> {
  claim result.map(class => class.id) == own.ranking.filter(id => is_waiting(db, done, id))
  claim every class in result { class.has_saved_requirement(db) }

  own.ranking.filter_map(id => {
    class = try access.find_published_class(db, id)
    if class.status is not :open or has_entry(done, id) { return none }
    ShownClass(id, class)
  })
}

spec fn is_waiting(db: State, done: [EnteredVase], class_id: Text) -> Bool {
  db.classes.row(class_id)?.status == :open and not has_entry(done, class_id)
}

proof fn her_entries_leave_the_free_stems(
  db: State,
  show_id: Text,
  grower_id: Text,
  done: [EnteredVase],
  stems: List<Stem>,
) {
  require are_her_entries(done, db, show_id, grower_id)
  require every stem: Stem {
    stems.has(stem) == any vase in done { vase.stems.has(stem) }
  }

  claim identical(
    plan.free_stems(db.saved_bench(show_id, grower_id), stems),
    free_in_store(db, show_id, grower_id),
  )

  prove every stem: Stem {
    db.has_entered_none_of([stem], show_id, grower_id)
      == (not stems.any(other => other.number == stem.number))
  }

  filter_same(
    db.saved_bench(show_id, grower_id).kept_stems(),
    stem => db.has_entered_none_of([stem], show_id, grower_id),
    stem => not stems.any(other => other.number == stem.number),
  )
}
