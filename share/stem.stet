// A cut rose, and the stages that it opens through.

pub table Stage | label: Str   | hint: Str {
  bud           | "Bud"        | "Showing its full color, with the first petals loosening"
  perfect       | "Perfect"    | "Half to three-quarters open, with a high center"
  full          | "Full bloom" | "Wide open, with fresh stamens"
  blown         | "Blown"      | "Past its best, so no class takes it"
}
