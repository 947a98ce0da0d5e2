// Marks a stem that's Outstanding or Fair, by a word and a shape as well as a color.
import icons { Icon }
import ../../share/stem { Quality }

pub view QualityMark(quality: Quality) {
  match quality {
    :outstanding => <span class="quality outstanding">
      <Icon name={icons.star}/>{quality.label}
    </span>
    :good => {}
    :fair => <span class="quality fair"><Icon name={icons.arrow_down}/>{quality.label}</span>
  }
}

// The same mark, to follow a stem's name in a sentence or a label.
pub fn in_words(quality: Quality) -> Text {
  if quality is :good { "" } else { " ({quality.label})" }
}
