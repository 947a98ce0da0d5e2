// Which of two vases the judges would prefer.
import ../share/requirement { Requirement }
import ../share/stem { Stem }
import ./filling

// The greater is the finer.
pub type Fineness = (Int, Int)

// Judges fault the weakest bloom, so no number of Outstanding stems makes up for a Fair one.
pub fn fineness_of(vase: [Stem]) -> Fineness {
  (-vase.count(stem => stem.quality is :fair), vase.count(stem => stem.quality is :outstanding))
}

pub spec fn is_finer(one: [Stem], other: [Stem]) -> Bool {
  fair = (one.count(stem => stem.quality is :fair), other.count(stem => stem.quality is :fair))
  fair.0 < fair.1
    or (fair.0 == fair.1
      and one.count(stem => stem.quality is :outstanding)
        > other.count(stem => stem.quality is :outstanding))
}

// Whether these stems could make a finer vase for its class than this one.
pub fn could_be_finer(vase: [Stem], class: Requirement, stems: [Stem]) -> Bool {
  at_stage = stems.filter(stem => stem.stage == class.stage)
  match class.mix {
    :matching =>
      at_stage.group_by(stem => stem.variety).any((_, same) => has_finer(same, class, vase))
    :different => has_finer(filling.one_of_each_variety(finest_first(at_stage)), class, vase)
  }
}

// Any of the stems in `pool` could share a vase.
fn has_finer(pool: [Stem], class: Requirement, vase: [Stem]) -> Bool {
  pool.size >= class.stems and fineness_of(finest_first(pool)[..class.stems]) > fineness_of(vase)
}

pub fn finest_first(stems: [Stem]) -> List<Stem> { stems.sorted_by(stem => Int(stem.quality)) }
