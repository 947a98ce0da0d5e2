// A grower's stems, by variety.
import icons { Icon }
import locale
import ../../share/stem { Stage, Stem }
import ../../src/stems { Place, PlacedStem }
import ./bloom { BloomIcon }
import ./show_layout { ShowLayout }
import ./quality_mark { QualityMark }
import ./stem_controls { QualityPicker, StagePicker }
import ./stem_forms { AddStemsForm, VarietyDialog }

view RosesScreen(show_id: Text) at "/shows/{show_id}/roses" in ShowLayout {
  live mine = await Server.stems.mine(show_id)
  live varieties = by_variety(@mine.kept)

  <title>"Roses"</title>
  <header>
    <hgroup>
      <h1>"Roses"</h1>
      <p>"List what you've cut, and regrade each bloom as it opens. Only you see this."</p>
    </hgroup>
  </header>
  <AddStemsForm show_id={show_id} stems={@mine.kept.map(it => it.stem)}/>
  if @varieties.is_empty() { <StageGuide/> }
  for stems in @varieties key stems[0].stem.variety {
    <VarietySection show_id={show_id} stems={stems}/>
  }
  if not @mine.discarded.is_empty() { <Discarded show_id={show_id} stems={@mine.discarded}/> }
}

fn by_variety(stems: [PlacedStem]) -> List<List<PlacedStem>> {
  var groups = stems.group_by(it => it.stem.variety).values()
  locale.sort_by(edit groups, group => group[0].stem.variety)
  groups
}

view StageGuide() {
  <section>
    <h2>"You haven't listed any stems yet. Here's how to grade them."</h2>
    <dl class="guide">
      for stage in Stage.all {
        <div>
          <dt><BloomIcon stage={stage} color={:pink}/>{stage.label}</dt>
          <dd class="muted">{stage.hint}</dd>
        </div>
      }
    </dl>
  </section>
}

view VarietySection(show_id: Text, stems: List<PlacedStem>) {
  var is_editing = false

  first = stems.first()?.stem else return

  <section class="variety">
    <div class="row">
      <h2>{first.variety}</h2>
      <span class="muted">{stems.size.with_noun("stem", "stems")}</span>
      <button
        class="ghost icon small"
        aria-label="Correct {first.variety}"
        on.click={@is_editing = true}
      >
        <Icon name={icons.pencil}/>
      </button>
    </div>
    <ul class="stems">
      for placed in stems key placed.stem.number {
        <StemCard show_id={show_id} stem={placed.stem} place={placed.place}/>
      }
    </ul>
    if @is_editing {
      <VarietyDialog
        show_id={show_id}
        stem={first}
        key={first.number}
        on.close={@is_editing = false}
      />
    }
  </section>
}

view StemCard(show_id: Text, stem: Stem, place: Place) {
  <li class="card stem">
    <div class="row">
      <BloomIcon stage={stem.stage} color={stem.color}/>
      <span class="tag">"{stem.number}"</span>
      <div class="row" style.--gap=".25rem">
        <QualityMark quality={stem.quality}/>
        match place {
          :spare if stem.stage is :blown => {}
          :spare => <span class="badge">"Spare"</span>
          :proposed(class) => <span class="badge primary">"For class {class}"</span>
          :entered(class) => <span class="badge success">"Entered in class {class}"</span>
        }
      </div>
      if place is not :entered(_) {
        <button
          class="ghost icon end"
          aria-label="Discard stem {stem.number}"
          on.click={stem_controls.discard(show_id, stem.number)}
        >
          <Icon name={icons.trash_2}/>
        </button>
      }
    </div>
    <StagePicker show_id={show_id} stem={stem} is_locked={place is :entered(_)}/>
    <QualityPicker show_id={show_id} stem={stem} is_locked={place is :entered(_)}/>
  </li>
}

view Discarded(show_id: Text, stems: List<Stem>) {
  <details>
    <summary>"Discarded ({stems.size})"</summary>
    <ul class="list">
      for stem in stems {
        <li>
          <span class="tag">"{stem.number}"</span>
          <div>{stem.variety}<small>{stem.stage.label}</small></div>
          <QualityMark quality={stem.quality}/>
          <button
            class="small"
            aria-label="Bring back stem {stem.number}"
            on.click={await Server.stems.set_discarded(show_id, stem.number, false)}
          >
            "Bring back"
          </button>
        </li>
      }
    </ul>
  </details>
}
