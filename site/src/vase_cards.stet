// The card for each of a grower's vases.
import ../../share/requirement { Requirement }
import ../../share/stem { Stage, Stem }
import ../../src/classes { ShownClass }
import ../../src/vases { Proposal, Shortfall }
import ./bloom { BloomIcon }
import ./vase_drawing { VaseDrawing }

pub view ProposalCard(proposal: Proposal, on.choose: Int) {
  live class = proposal.class

  <VaseCard class={@class} stems={proposal.stems}>
    if proposal.shortfall is some(shortfall) {
      <p class="shortfall">{explain(shortfall, @class.details.requirement)}</p>
    } else {
      <StemButtons stems={proposal.stems} on.choose={on.choose(value)}/>
    }
  </VaseCard>
}

view VaseCard(class: ShownClass, stems: List<Stem>, children: view()) {
  live details = class.details

  <li class="card vase" class.short={stems.is_empty()} data-class={@details.number}>
    <hgroup>
      <h3>"{@details.number}. {@details.title}"</h3>
      <p>{@details.requirement.summary()}</p>
    </hgroup>
    <VaseDrawing stems={stems} wanted={@details.requirement.stems}/>
    children()
  </li>
}

pub view StemButtons(stems: List<Stem>, on.choose: Int) {
  <div class="stem-buttons">
    for stem in stems {
      <button aria-label="Stem {stem.number}, {stem.variety}" on.click={on.choose(stem.number)}>
        <span class="tag">"{stem.number}"</span>
        <span class="name">{stem.variety}</span>
        <BloomIcon stage={stem.stage} color={stem.color}/>
      </button>
    }
  </div>
}

fn explain(shortfall: Shortfall, requirement: Requirement) -> Text {
  :lacks(count) = shortfall
    else return "Your higher classes have the stems that this needs. Rank it above them to fill it."

  (one, several, state) = words_for(requirement.stage)
  stems = if count == 1 { one } else { several }
  if requirement.stems == 1 { return "You need 1 more {one}." }
  match requirement.mix {
    :matching => "You need {count} more {stems} of one variety."
    :different =>
      "You need {count} more {if count == 1 { "variety" } else { "varieties" }} {state}."
  }
}

table words_for(stage: Stage) -> (Str, Str, Str) {
  :bud     => ("bud", "buds", "in bud")
  :perfect => ("perfect stem", "perfect stems", "at the perfect stage")
  :full    => ("full bloom", "full blooms", "in full bloom")
  :blown   => ("blown stem", "blown stems", "blown")
}
