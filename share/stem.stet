// A cut rose, and the stages that it opens through.

pub table Stage | label: Str   | hint: Str {
  bud           | "Bud"        | "Showing its full color, with the first petals loosening"
  perfect       | "Perfect"    | "Half to three-quarters open, with a high center"
  full          | "Full bloom" | "Wide open, with fresh stamens"
  blown         | "Blown"      | "Past its best, so no class takes it"
}

// How a grower rates a bloom. These are in order, with the finest first.
pub table Quality | label: Str {
  outstanding     | "Outstanding"
  good            | "Good"
  fair            | "Fair"
}

// A color only helps a grower to spot a rose. No class asks for one.
pub type Color = red | crimson | pink | apricot | yellow | white | mauve

pub type Variety = Text
  where not it.is_blank() and it.char_count() <= 60, "Name the variety, in up to 60 characters."

// A grower writes `number` on the stem's tag. Her stems of one variety all spell it the same way.
pub data Stem {
  key number: Int,
  variety: Variety,
  color: Color,
  stage: Stage,
  quality: Quality = :good,
}
