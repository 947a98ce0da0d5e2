// A grower's plan for the morning.
import ../../src/classes { ShownClass }
import ../../src/replanning
import ../../src/vases { Morning }
import ./replan_notice { ReplanNotice }
import ./show_layout { ShowLayout }
import ./stem_dialog { StemDialog }
import ./vase_cards { EnteredCard, ProposalCard, StemButtons }
import ./vase_drawing { VaseDrawing }

view VasesScreen(show_id: Text) at "/shows/{show_id}" in ShowLayout {
  live morning = await Server.vases.morning(show_id)
  live notice = await Server.replanning.notice(show_id)
  live free = @morning.proposals.flat_map(proposal => proposal.stems) + @morning.spare
  live spare = @morning.spare.filter(stem => stem.stage is not :blown)
  live blown = @morning.spare.filter(stem => stem.stage is :blown)
  var tapped_number: Int? = none
  live tapped = @free.first_where(stem => stem.number == @tapped_number)

  // A stem can be entered or discarded elsewhere, and its dialog stays shut if that's undone.
  task forget_stem {
    run while @tapped_number is not none and @tapped is none

    @tapped_number = none
  }

  <title>"Vases"</title>
  <header>
    <hgroup>
      <h1>"Vases"</h1>
      <p>"These are in the order of your ranking. Tap a stem if it has opened further."</p>
    </hgroup>
  </header>
  if @morning.proposals.is_empty() and @morning.entered.is_empty() and @morning.missed.is_empty() {
    <HowToBegin show_id={show_id} has_stems={not @free.is_empty()}/>
  } else {
    <Tally morning={@morning} spare_count={@spare.size}/>
  }
  if not replan_notice.is_empty(@notice) { <ReplanNotice show_id={show_id} notice={@notice}/> }
  <ul class="vases">
    for proposal in @morning.proposals key proposal.class.id {
      <ProposalCard proposal={proposal} morning={@morning} on.tap={@tapped_number = value}/>
    }
  </ul>
  if not @spare.is_empty() {
    <section class="spare">
      <h2>"Spare stems"</h2>
      <StemButtons stems={@spare} on.tap={@tapped_number = value}/>
    </section>
  }
  if not @blown.is_empty() {
    <section class="blown-stems">
      <h2>"Blown stems"</h2>
      <StemButtons stems={@blown} on.tap={@tapped_number = value}/>
    </section>
  }
  if not @morning.entered.is_empty() {
    <section class="entered">
      <h2>"Entered"</h2>
      <ul class="vases">
        for vase in @morning.entered key vase.class.id { <EnteredCard vase={vase}/> }
      </ul>
    </section>
  }
  if not @morning.missed.is_empty() { <Missed classes={@morning.missed}/> }
  if @tapped is some(stem) {
    <StemDialog show_id={show_id} stem={stem} on.close={@tapped_number = none}/>
  }
}

view Tally(morning: Morning, spare_count: Int) {
  live ready = morning.proposals.count(proposal => proposal.shortfall is none)

  <dl class="stats">
    <div><dt>"Entered"</dt><dd>"{morning.entered.size}"</dd></div>
    <div><dt>"Ready"</dt><dd>"{@ready}"</dd></div>
    <div><dt>"Short"</dt><dd>"{morning.proposals.size - @ready}"</dd></div>
    <div><dt>"Spare"</dt><dd>"{spare_count}"</dd></div>
  </dl>
}

view HowToBegin(show_id: Text, has_stems: Bool) {
  <div class="empty">
    <VaseDrawing stems={[]} wanted={3}/>
    <p>"List the stems that you've cut and rank some classes, and your vases will be here."</p>
    <div class="row">
      <a class="button" class.primary={not has_stems} href="/shows/{show_id}/roses">
        "List your roses"
      </a>
      <a class="button" class.primary={has_stems} href="/shows/{show_id}/classes">"Rank classes"</a>
    </div>
  </div>
}

view Missed(classes: List<ShownClass>) {
  <section class="missed">
    <h2>"Closed before you entered"</h2>
    <ul class="list">
      for class in classes {
        <li>
          <div>
            <strong>"{class.details.number}. {class.details.title}"</strong>
            <small>{class.details.requirement.summary()}</small>
          </div>
        </li>
      }
    </ul>
  </section>
}
