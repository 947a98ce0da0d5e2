// A grower chooses a vase's stems herself, from its own, the spare ones and her other vases'.
import extra/text_order
import widgets/dialog
import ../../share/requirement { Requirement }
import ../../share/stem { Stem }
import ../../src/choosing
import ../../src/vases { Morning, Proposal }
import ./bloom { BloomIcon }
import ./quality_mark { QualityMark, in_words }

// If the stem is proposed for another class, `for_class` is that one's number.
pub data Offer { stem: Stem, for_class: Int? }

// The stems that could go in this vase.
pub fn offers(proposal: Proposal, morning: Morning) -> List<Offer> {
  spec stage = proposal.class.details.requirement.stage

  // A label names a class whose card has the stem, and only own and spare stems have none.
  claim every offer in result {
    match offer.for_class {
      some(number) => any card in morning.proposals {
        card.class.details.number == number
          and card.class.id != proposal.class.id
          and card.stems.has(offer.stem)
      }
      none => proposal.stems.has(offer.stem) or morning.spare.has(offer.stem)
    }
  }

  // Every stem at this stage in another of her proposed vases is offered.
  claim every card in morning.proposals {
    every stem in card.stems {
      if card.class.id != proposal.class.id and stem.stage == stage {
        result.has(Offer { stem, for_class: card.class.details.number })
      }
    }
  }

  others = morning.proposals.filter(card => card.class.id != proposal.class.id)
  all = (proposal.stems + morning.spare).map(stem => Offer { stem, for_class: none })
    + others.flat_map(card => {
      card.stems.map(stem => Offer { stem, for_class: card.class.details.number })
    })

  all.filter(offer => offer.stem.stage == proposal.class.details.requirement.stage)
}

fn by_variety(offered: [Offer]) -> List<Offer> {
  var sorted = offered.sorted_by(offer => offer.stem.number)
  text_order.sort_by(edit sorted, offer => offer.stem.variety)
  sorted
}

pub view ChooseDialog(proposal: Proposal, morning: Morning, on.close) {
  var numbers = proposal.stems.map(stem => stem.number)
  var refusal: Text? = none
  live details = proposal.class.details
  live offered = by_variety(offers(proposal, morning))
  live chosen = @offered.map(offer => offer.stem).filter(stem => @numbers.has(stem.number))
  live problem = problem_with(@chosen, @details.requirement)

  fn set_chosen(number: Int, is_chosen: Bool) {
    @numbers.retain(other => other != number)
    if is_chosen { @numbers.push(number) }
    @refusal = none
  }

  // A refusal goes in the status line, which would otherwise still say that these make a vase.
  fn use_chosen() {
    await Server.choosing.set_stems(proposal.class.id, @chosen.map(stem => stem.number)) catch e {
      if e.kind is not :invalid { fail e }
      @refusal = e.message
      return
    }

    await on.close()
  }

  <dialog.Dialog class="chooser" aria-label="Choose stems" on.close={on.close()}>
    <form on.submit={await use_chosen()}>
      <hgroup>
        <h2>"{@details.number}. {@details.title}"</h2>
        <p>{@details.requirement.summary()}</p>
      </hgroup>
      <div class="choices">
        for offer in @offered key offer.stem.number {
          stem = offer.stem
          <label>
            <input
              type="checkbox"
              aria-label="Use stem {stem.number}{in_words(stem.quality)}"
              aria-describedby="offer-{stem.number}"
              checked={@numbers.has(stem.number)}
              on.change={set_chosen(stem.number, checked)}
            />
            <span class="tag">"{stem.number}"</span>
            <BloomIcon stage={stem.stage} color={stem.color}/>
            <span class="described" id="offer-{stem.number}">
              <span>{stem.variety}</span>
              <QualityMark quality={stem.quality}/>
              if offer.for_class is some(number) {
                <span class="badge primary">"For class {number}"</span>
              }
            </span>
          </label>
        }
      </div>
      <p role="status" class={if @refusal is none { "muted" } else { "danger" }}>
        {@refusal else @problem else "These make a vase."}
      </p>
      <footer>
        <button type="button" on.click={on.close()}>"Cancel"</button>
        <button class="primary" disabled={@problem is not none}>"Use these stems"</button>
      </footer>
    </form>
  </dialog.Dialog>
}

fn problem_with(chosen: [Stem], requirement: Requirement) -> Text? {
  if requirement.is_met_by(chosen) { return none }
  if chosen.size != requirement.stems {
    return "Choose {requirement.stems.with_noun("stem", "stems")}. You've chosen {chosen.size}."
  }

  match requirement.mix {
    :matching => "They have to be of one variety."
    :different => "Each has to be of a different variety."
  }
}
