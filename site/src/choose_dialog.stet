// A grower chooses a vase's stems herself, from its own and the spare ones.
import widgets/dialog
import ../../share/requirement { Requirement }
import ../../share/stem { Stem }
import ../../src/choosing
import ../../src/vases { Proposal }
import ./bloom { BloomIcon }
import ./quality_mark { QualityMark, in_words }

// The stems that could go in this vase without being taken from another.
pub fn candidates(proposal: Proposal, spare: [Stem]) -> List<Stem> {
  stage = proposal.class.details.requirement.stage
  (proposal.stems + spare.filter(stem => stem.stage == stage)).sorted_by(stem => stem.number)
}

pub view ChooseDialog(proposal: Proposal, spare: List<Stem>, on.close) {
  var numbers = proposal.stems.map(stem => stem.number)
  live details = proposal.class.details
  live offered = candidates(proposal, spare)
  live chosen = @offered.filter(stem => @numbers.has(stem.number))
  live problem = problem_with(@chosen, @details.requirement)

  fn set_chosen(number: Int, is_chosen: Bool) {
    @numbers.retain(other => other != number)
    if is_chosen { @numbers.push(number) }
  }

  <dialog.Dialog aria-label="Choose stems" on.close={on.close()}>
    <form
      on.submit={
        await Server.choosing.set_stems(proposal.class.id, @chosen.map(stem => stem.number))
        on.close()
      }
    >
      <hgroup>
        <h2>"{@details.number}. {@details.title}"</h2>
        <p>{@details.requirement.summary()}</p>
      </hgroup>
      <div class="choices">
        for stem in @offered {
          <label>
            <input
              type="checkbox"
              aria-label="Use stem {stem.number}{in_words(stem.quality)}"
              checked={@numbers.has(stem.number)}
              on.change={set_chosen(stem.number, checked)}
            />
            <span class="tag">"{stem.number}"</span>
            <BloomIcon stage={stem.stage} color={stem.color}/>
            <span class="described">
              <span>{stem.variety}</span>
              <QualityMark quality={stem.quality}/>
            </span>
          </label>
        }
      </div>
      <p role="status" class="muted">{@problem else "These make a vase."}</p>
      <footer>
        <button type="button" on.click={on.close()}>"Cancel"</button>
        <button class="primary" disabled={@problem is not none}>"Use these stems"</button>
      </footer>
    </form>
  </dialog.Dialog>
}

fn problem_with(chosen: [Stem], requirement: Requirement) -> Text? {
  if requirement.is_met_by(chosen) { return none }
  if chosen.size != requirement.stems {
    return "Choose {requirement.stems.with_noun("stem", "stems")}. You've chosen {chosen.size}."
  }

  match requirement.mix {
    :matching => "They have to be of one variety."
    :different => "Each has to be of a different variety."
  }
}
