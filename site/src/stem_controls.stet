// What a grower can do to one stem, wherever it's shown.
import widgets/toasts
import ../../share/stem { Quality, Stage, Stem }
import ../../src/stems

pub view StagePicker(show_id: Text, stem: Stem, is_locked: Bool = false, on.graded) {
  <div class="segmented stages" role="group" aria-label="Stage of stem {stem.number}">
    for stage in Stage.all {
      <button
        data-tip={stage.hint}
        aria-label="Grade stem {stem.number} {stage.label.lower_ascii()}"
        aria-pressed={stage == stem.stage}
        disabled={is_locked}
        on.click={
          await Server.stems.regrade(show_id, stem.number, stage)
          on.graded()
        }
      >
        {stage.label}
      </button>
    }
  </div>
}

pub view QualityPicker(show_id: Text, stem: Stem, is_locked: Bool = false, on.graded) {
  <div class="segmented qualities" role="group" aria-label="Quality of stem {stem.number}">
    for quality in Quality.all {
      <button
        aria-label="Mark stem {stem.number} {quality.label}"
        aria-pressed={quality == stem.quality}
        disabled={is_locked}
        on.click={
          await Server.stems.set_quality(show_id, stem.number, quality)
          on.graded()
        }
      >
        {quality.label}
      </button>
    }
  </div>
}

pub action discard(show_id: Text, number: Int) {
  skip if running for number

  await Server.stems.set_discarded(show_id, number, true)
  offer_undo(show_id, number)
}

action offer_undo(show_id: Text, number: Int) {
  overlap if running

  if await toasts.show_with_button("Stem {number} is discarded.", "Undo") {
    await Server.stems.set_discarded(show_id, number, false)
  }
}
