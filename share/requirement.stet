// What a class calls for.
import ./stem { Stage, Stem }

pub type StemCount = Int where 1 <= it <= 24, "Ask for 1 to 24 stems."
pub type ShowStage = Stage where it != :blown, "A class can't call for blown roses."

// Whether a vase's stems are all of one variety, or each of a different one.
pub type Mix = matching | different

pub data Requirement { stems: StemCount, stage: ShowStage, mix: Mix }

pub fn Requirement.summary(self) -> Text {
  stage = @stage.label.lower_ascii()
  if @stems == 1 { return "1 stem · {stage}" }
  mix = match @mix {
    :matching => "one variety"
    :different => "all different"
  }

  "{@stems} stems · {stage} · {mix}"
}

pub fn Requirement.is_met_by(self, vase: [Stem]) -> Bool {
  // The planner and the store's rules both rely on this function, so it's spelled out again here.
  claim result
    == (vase.size == @stems
      and vase.all_distinct(stem => stem.number)
      and (every stem in vase { stem.stage == @stage })
      and match @mix {
        :matching => every stem in vase { stem.variety == vase[0].variety }
        :different => vase.all_distinct(stem => stem.variety)
      })

  if vase.size != @stems { return false }
  for at, stem in vase {
    if stem.stage != @stage or not vase[..at].all(earlier => @allows_pair(earlier, stem)) {
      return false
    }
  }

  true
}

fn Requirement.allows_pair(self, a: Stem, b: Stem) -> Bool {
  a.number != b.number and (a.variety == b.variety) == (@mix is :matching)
}
