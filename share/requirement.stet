// What a class calls for.
import ./stem { Stage }

pub type StemCount = Int where 1 <= it <= 24, "Ask for 1 to 24 stems."
pub type ShowStage = Stage where it != :blown, "A class can't call for blown roses."

// Whether a vase's stems are all of one variety, or each of a different one.
pub type Mix = matching | different

pub data Requirement { stems: StemCount, stage: ShowStage, mix: Mix }

pub fn Requirement.summary(self) -> Text {
  stage = @stage.label.lower_ascii()
  if @stems == 1 { return "1 stem · {stage}" }
  mix = match @mix {
    :matching => "one variety"
    :different => "all different"
  }

  "{@stems} stems · {stage} · {mix}"
}
