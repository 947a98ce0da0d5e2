// The card for each of a grower's vases.
import calls
import icons { Icon }
import locale
import widgets/dialog
import widgets/toasts
import ../../share/requirement { Requirement }
import ../../share/stem { Stage, Stem }
import ../../src/choosing
import ../../src/classes { ShownClass }
import ../../src/entries
import ../../src/vases { EnteredVase, Morning, Proposal, Shortfall }
import ./bloom { BloomIcon }
import ./choose_dialog { ChooseDialog, offers }
import ./quality_mark { QualityMark, in_words }
import ./vase_drawing { VaseDrawing }

pub view ProposalCard(proposal: Proposal, morning: Morning, on.tap: Int) {
  live class = proposal.class

  <VaseCard class={@class} stems={proposal.stems}>
    if proposal.shortfall is some(shortfall) {
      <p class="shortfall">{explain(shortfall, @class.details.requirement)}</p>
    } else {
      <StemButtons stems={proposal.stems} on.tap={on.tap(value)}/>
    }
    if proposal.could_be_finer {
      <p class="finer muted">"A finer vase would cost you a lower class."</p>
    }
    if not proposal.stems.is_empty() { <ProposalButtons proposal={proposal} morning={morning}/> }
  </VaseCard>
}

// This goes when its vase does, and so forgets that the chooser was open.
view ProposalButtons(proposal: Proposal, morning: Morning) {
  live number = proposal.class.details.number
  live decision = calls.deciding_on(proposal)
  var is_choosing = false

  <div class="row last">
    if proposal.is_her_choice {
      <span class="badge primary choice"><Icon name={icons.pin}/>"Your choice"</span>
      <button
        class="ghost small end"
        aria-label="Let the app choose for class {@number}"
        on.click={await Server.choosing.leave_to_app(@decision.seen)}
      >
        "Let the app choose"
      </button>
    } else {
      <button
        class="ghost small end"
        aria-label="Keep this vase for class {@number}"
        on.click={await Server.choosing.keep(@decision.seen)}
      >
        <Icon name={icons.pin}/>"Keep this vase"
      </button>
    }
  </div>
  <div class="row">
    <button
      class="primary enter"
      aria-label="Enter class {@number}"
      on.click={
        done = "You've entered class {@number}."
        await Server.entries.enter(@decision.seen)
        toasts.show(done, kind: :success)
      }
    >
      "Enter this vase"
    </button>
    if offers(proposal, morning).size > proposal.stems.size {
      <button
        class="ghost"
        aria-label="Choose stems for class {@number}"
        on.click={@is_choosing = true}
      >
        "Choose stems"
      </button>
    }
  </div>
  if @is_choosing {
    <ChooseDialog proposal={proposal} morning={morning} on.close={@is_choosing = false}/>
  }
}

pub view EnteredCard(vase: EnteredVase) {
  live number = vase.class.details.number
  live decision = calls.deciding_on(vase)

  action withdraw() {
    skip if running

    detail = "Its stems will be free again, and a higher class may take them."
    if await dialog.confirm("Withdraw from class {@number}?", detail, accept: "Withdraw vase") {
      await Server.entries.withdraw(@decision.seen)
    }
  }

  <VaseCard class={vase.class} stems={vase.stems}>
    <ul class="stem-names">
      for stem in vase.stems {
        <li>
          <span class="tag">"{stem.number}"</span>
          <span class="name">{stem.variety}</span>
          <QualityMark quality={stem.quality}/>
        </li>
      }
    </ul>
    <div class="row last">
      <span class="badge success">
        <Icon name={icons.check}/>"Entered {locale.date_time(vase.entered_at)}"
      </span>
      if vase.class.status is :open {
        <button
          class="ghost small end"
          aria-label="Withdraw from class {@number}"
          on.click={withdraw()}
        >
          "Withdraw"
        </button>
      } else {
        <span class="muted end">"Closed"</span>
      }
    </div>
  </VaseCard>
}

view VaseCard(class: ShownClass, stems: List<Stem>, children: view()) {
  live details = class.details

  <li class="card vase" class.short={stems.is_empty()} data-class={@details.number}>
    <hgroup>
      <h3>"{@details.number}. {@details.title}"</h3>
      <p>{@details.requirement.summary()}</p>
    </hgroup>
    <VaseDrawing stems={stems} wanted={@details.requirement.stems}/>
    children()
  </li>
}

pub view StemButtons(stems: List<Stem>, on.tap: Int) {
  <div class="stem-buttons">
    for stem in stems {
      <button
        aria-label="Stem {stem.number}, {stem.variety}{in_words(stem.quality)}"
        on.click={on.tap(stem.number)}
      >
        <span class="tag">"{stem.number}"</span>
        <span class="name">{stem.variety}</span>
        <BloomIcon stage={stem.stage} color={stem.color}/>
        <QualityMark quality={stem.quality}/>
      </button>
    }
  </div>
}

fn explain(shortfall: Shortfall, requirement: Requirement) -> Text {
  need = "You need {shortfall.missing} more {what_is_missing(shortfall, requirement)}"
  if shortfall.is_outranked { "{need}, or to rank this class higher." } else { "{need}." }
}

fn what_is_missing(shortfall: Shortfall, requirement: Requirement) -> Text {
  count = shortfall.missing

  // Any variety will do for a whole vase. For less, one of hers is named if any of them would do.
  unnamed = if count == requirement.stems { "one variety" } else { "a new variety" }
  variety = shortfall.variety else unnamed
  (one, several, state) = words_for(requirement.stage)
  if requirement.stems == 1 { return one }
  match requirement.mix {
    :matching => "{if count == 1 { one } else { several }} of {variety}"
    :different => "{if count == 1 { "variety" } else { "varieties" }} {state}"
  }
}

table words_for(stage: Stage) -> (Str, Str, Str) {
  :bud     => ("bud", "buds", "in bud")
  :perfect => ("perfect stem", "perfect stems", "at the perfect stage")
  :full    => ("full bloom", "full blooms", "in full bloom")
  :blown   => ("blown stem", "blown stems", "blown")
}
