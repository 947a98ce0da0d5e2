// The vases that a grower has chosen herself.
import ../share/stem { Stem }

// By rank. A class has no stems here if she has left it to the app.
pub data Choices { vases: List<List<Stem>> = [] }

pub fn Choices.at(self, rank: Int) -> List<Stem> { @vases.get(rank) else [] }

// A choice only counts for as long as the plan has just that vase.
pub fn Choices.has(self, rank: Int, vase: [Stem]) -> Bool {
  not vase.is_empty() and @vases.get(rank) is some(chosen) and chosen == vase
}

// The stems that aren't in any of these `vases` that's her choice.
pub fn Choices.leave(self, stems: [Stem], vases: [List<Stem>]) -> List<Stem> {
  ranks = List.filled_by(vases.size, i => i).filter(rank => @has(rank, vases[rank]))
  held = Set.of(ranks.flat_map(rank => vases[rank].map(stem => stem.number)))
  stems.filter(stem => not held.has(stem.number))
}

// The ranks of the vases that have stems, and that the app may rearrange.
pub fn Choices.movable(self, vases: [List<Stem>]) -> List<Int> {
  List
    .filled_by(vases.size, i => Int(i))
    .filter(rank => not vases[rank].is_empty() and not @has(rank, vases[rank]))
}
