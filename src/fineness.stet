// Which of two vases the judges would prefer.
import ../share/stem { Stem }

// The greater is the finer.
pub type Fineness = (Int, Int)

// Judges fault the weakest bloom, so no number of Outstanding stems makes up for a Fair one.
pub fn fineness_of(vase: [Stem]) -> Fineness {
  (-vase.count(stem => stem.quality is :fair), vase.count(stem => stem.quality is :outstanding))
}

pub spec fn is_finer(one: [Stem], other: [Stem]) -> Bool {
  fair = (one.count(stem => stem.quality is :fair), other.count(stem => stem.quality is :fair))
  fair.0 < fair.1
    or (fair.0 == fair.1
      and one.count(stem => stem.quality is :outstanding)
        > other.count(stem => stem.quality is :outstanding))
}
