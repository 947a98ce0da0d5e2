// The forms in which a grower adds stems, and corrects a variety.
import editing { Draft }
import text_search
import widgets/combobox
import widgets/dialog
import widgets/toasts
import ../../share/stem { Color, Quality, Stage, Stem, Variety }
import ../../src/stems { Bunch, VarietyDetails }
import ./bloom { BloomIcon }
import ./layout { Field }

const well_known: List<VarietyDetails> = [
  VarietyDetails { name: "Alec's Red", color: :red },
  VarietyDetails { name: "Blue Moon", color: :mauve },
  VarietyDetails { name: "Elina", color: :yellow },
  VarietyDetails { name: "Fragrant Cloud", color: :red },
  VarietyDetails { name: "Gemini", color: :pink },
  VarietyDetails { name: "Just Joey", color: :apricot },
  VarietyDetails { name: "Mister Lincoln", color: :crimson },
  VarietyDetails { name: "Moonstone", color: :white },
  VarietyDetails { name: "Pascali", color: :white },
  VarietyDetails { name: "Peace", color: :yellow },
  VarietyDetails { name: "Savoy Hotel", color: :pink },
  VarietyDetails { name: "Veterans' Honor", color: :crimson },
]

// Her own varieties come first.
fn suggestions(stems: [Stem]) -> List<VarietyDetails> {
  var found = List<VarietyDetails>()
  for variety in stems.map(stem => VarietyDetails { name: stem.variety, color: stem.color })
      + well_known {
    if not found.any(other => other.name == variety.name) { found.push(variety) }
  }

  found
}

pub view AddStemsForm(show_id: Text, stems: List<Stem>) {
  var typed = ""
  var color = Color.pink
  var quality = Quality.good
  live known = suggestions(stems)
  live matches = @known.filter(variety => text_search.contains(variety.name, @typed))

  fn set_variety(name: Str) {
    @typed = name
    if @known.first_where(it => it.name.equals_no_case_ascii(name)) is some(it) {
      @color = it.color
    }
  }

  action add(variety: Variety, stage: Stage, count: Bunch) {
    skip if running

    first = await Server.stems.add(show_id, variety, @color, stage, count, quality: @quality)
    tags = if count == 1 { "it {first}" } else { "them {first} to {first + count - 1}" }
    toasts.show("Added. Tag {tags}.", kind: :success, duration: 10s)
    @typed = ""
    @quality = :good
  }

  <form class="card add-stems" aria-label="New stems" on.submit={add(form)}>
    <div class="name">
      <label>
        "Variety"
        <combobox.Combobox
          name="variety"
          text={@typed}
          options={@matches}
          required
          on.input={set_variety(value)}
          on.pick={set_variety(value.name)}
        >
          view row(variety) {
            <span class="row">
              <BloomIcon stage={:perfect} color={variety.color}/>{variety.name}
            </span>
          }
        </combobox.Combobox>
      </label>
    </div>
    <label>
      "Stage"
      <select name="stage" value="perfect">
        for stage in Stage.all if stage is not :blown {
          <option value={stage.name}>{stage.label}</option>
        }
      </select>
    </label>
    <label>
      "Quality"
      <select value={edit @quality}>
        for choice in Quality.all {
          <option value={choice.name}>{choice.label}</option>
        }
      </select>
    </label>
    <Field label="How many" name="count" inputmode="numeric" value="1" required/>
    <ColorPicker chosen={@color} on.choose={@color = value}/>
    <button class="primary">"Add stems"</button>
  </form>
}

pub view VarietyDialog(show_id: Text, stem: Stem, on.close) {
  var draft = Draft.of(VarietyDetails { name: stem.variety, color: stem.color })

  <dialog.Dialog aria-label="Correct a variety" on.close={on.close()}>
    <form
      edits={edit @draft}
      key={stem.number}
      on.submit={
        await Server.stems.correct_variety(show_id, stem.number, form)
        on.close()
      }
    >
      <h2>"Correct a variety"</h2>
      <p class="muted">"If you give it the name of another of yours, the two are merged."</p>
      <Field label="Name" value={edit @draft.name} required autofocus/>
      <ColorPicker
        chosen={@draft.color.value() else stem.color}
        on.choose={@draft.color.set(value)}
      />
      <footer>
        <button type="button" on.click={on.close()}>"Cancel"</button>
        <button class="primary">"Save variety"</button>
      </footer>
    </form>
  </dialog.Dialog>
}

view ColorPicker(chosen: Color, on.choose: Color) {
  <div class="colors" role="group" aria-label="Color">
    for color in Color.all {
      <button
        type="button"
        class="plain"
        data-tip={color.name}
        aria-label={color.name}
        aria-pressed={color == chosen}
        on.click={on.choose(color)}
      >
        <BloomIcon stage={:perfect} color={color}/>
      </button>
    }
  </div>
}
