// The dialogs in which a secretary adds a class, and corrects one.
import editing { Draft }
import widgets/dialog
import ../../share/requirement { Requirement }
import ../../share/stem { Stage }
import ../../src/classes { ClassDetails, ShownClass }
import ./layout { Field }

const usual_requirement = Requirement { stems: 3, stage: :perfect, mix: :matching }

pub view NewClassDialog(show_id: Text, next_number: Int, on.close) {
  var draft = Draft<ClassDetails>.blank().preset((edit new) => {
    if next_number <= 999 { new.number.set(next_number) }
    new.requirement.set(usual_requirement)
  })

  <dialog.Dialog aria-label="New class" on.close={on.close()}>
    <form
      edits={edit @draft}
      key={1}
      on.submit={
        _ = await Server.classes.add(show_id, form)
        await on.close()
      }
    >
      <h2>"New class"</h2>
      <ClassFields class={edit @draft} on.cancel={on.close()}/>
    </form>
  </dialog.Dialog>
}

pub view EditClassDialog(class: ShownClass, on.close) {
  var draft = Draft.of(class.details)

  <dialog.Dialog aria-label="Edit class" on.close={on.close()}>
    <form
      edits={edit @draft}
      key={class.id}
      on.submit={
        await Server.classes.update(class.id, form)
        await on.close()
      }
    >
      <h2>"Edit class"</h2>
      <ClassFields class={edit @draft} on.cancel={on.close()}/>
    </form>
  </dialog.Dialog>
}

view ClassFields(edit class: Draft<ClassDetails>, on.cancel) {
  <div class="number-and-rest">
    <Field label="Number" inputmode="numeric" value={edit @class.number} required/>
    <Field label="Title" value={edit @class.title} required autofocus/>
    <Field label="Stems" inputmode="numeric" value={edit @class.requirement.stems} required/>
    <label>
      "Stage"
      <select value={edit @class.requirement.stage}>
        for stage in Stage.all if stage is not :blown {
          <option value={stage.name}>{stage.label}</option>
        }
      </select>
    </label>
  </div>
  <label>
    "Varieties"
    <select value={edit @class.requirement.mix}>
      <option value="matching">"Matching: all of one variety"</option>
      <option value="different">"Different: no two of one variety"</option>
    </select>
  </label>
  <footer>
    <button type="button" on.click={on.cancel()}>"Cancel"</button>
    <button class="primary">"Save class"</button>
  </footer>
}
