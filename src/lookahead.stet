// Chooses stems for the higher classes that leave the lower ones fillable. These are only
// suggestions, and planner.stet checks each of them, so a slip here can't make a wrong vase.
import ../share/requirement { Requirement }
import ../share/stem { Stage, Stem }
import ./division
import ./settling

// Returns a vase for each requirement, which is empty if it would cost a higher class its own.
// `earlier` has what she was last told to put in each.
pub fn suggest(ranked: [Requirement], free: [Stem], earlier: [List<Stem>]) -> List<List<Stem>> {
  proved require free.all_distinct(stem => stem.number)
  require earlier.size == ranked.size

  var vases = List.filled(ranked.size, List<Stem>())

  // Classes only compete for stems if they call for the same stage.
  for stage in Stage.all {
    ranks = List.filled_by(ranked.size, i => i).filter(rank => ranked[rank].stage == stage)
    stems = free.filter(stem => stem.stage == stage)
    rivals = ranks.map(rank => ranked[rank])
    filled = fill_most(rivals, stems)
    for at, vase in settling.settle(rivals, stems, filled, ranks.map(rank => earlier[rank])) {
      vases[ranks[at]] = vase.sorted_by(stem => stem.number)
    }
  }

  vases
}

// Goes down the ranking, and takes each class that can be filled along with those already taken.
fn fill_most(ranked: [Requirement], stems: [Stem]) -> List<List<Stem>> {
  var taken = List<Int>(), vases = List.filled(ranked.size, List<Stem>())
  for rank in 0..ranked.size {
    trying = taken + [rank]
    found = division.divide(trying.map(it => ranked[it]), stems) else continue
    for at, vase in found { vases[trying[at]] = vase }
    taken = trying
  }

  vases
}
