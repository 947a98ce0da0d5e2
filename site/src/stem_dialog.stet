// Opens when a grower taps a stem in her plan.
import icons { Icon }
import widgets/dialog
import ../../share/stem { Stem }
import ./bloom { BloomIcon }
import ./quality_mark { QualityMark }
import ./stem_controls { QualityPicker, StagePicker }

pub view StemDialog(show_id: Text, stem: Stem, on.close) {
  <dialog.Dialog aria-label="Stem {stem.number}" on.close={on.close()}>
    <div class="stack">
      <div class="row">
        <BloomIcon stage={stem.stage} color={stem.color}/>
        <span class="tag">"{stem.number}"</span>
        <h2>{stem.variety}</h2>
        <QualityMark quality={stem.quality}/>
      </div>
      <p class="muted">"Has it opened further? Regrade it, and your vases are replanned."</p>
      <StagePicker show_id={show_id} stem={stem} on.graded={on.close()}/>
      <p class="muted">"How fine is it? Your finest blooms go to your dearest classes."</p>
      <QualityPicker show_id={show_id} stem={stem} on.graded={on.close()}/>
      <div class="row">
        <button
          on.click={
            stem_controls.discard(show_id, stem.number)
            on.close()
          }
        >
          <Icon name={icons.trash_2}/>
          "Discard"
        </button>
        <button class="end" on.click={on.close()}>"Close"</button>
      </div>
    </div>
  </dialog.Dialog>
}
