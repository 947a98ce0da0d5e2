// Looks for a way to fill several vases at once, from stems that are all at one stage.
//
// Only the number of stems of each variety matters. Giving varieties to the matching vases is a
// kind of bin packing, so that's a search. The vases of different varieties then need none.
import ../share/requirement { Requirement }
import ../share/stem { Stem }

// Returns a vase for each requirement, or none if it finds no way to fill them all within about
// `max_steps`.
pub fn divide(requirements: [Requirement], stems: [Stem], max_steps: Int) -> List<List<Stem>>? {
  if requirements.sum(it => Int(it.stems)) > stems.size { return none }

  var varieties = stems.group_by(stem => stem.variety).values()
  var steps_left = max_steps
  chosen = try search(requirements, varieties.map(variety => Int(variety.size)), edit steps_left)
  (matching, different) = largest_first(requirements)

  var vases = List.filled(requirements.size, List<Stem>())
  for at, i in matching {
    for _ in 0..requirements[i].stems { vases[i].push(varieties[chosen[at]].remove(0)) }
  }

  // Taking from the most plentiful varieties never spoils a later vase (Ryser's theorem).
  for i in different {
    varieties.sort_by(variety => -variety.size)
    for at in 0..requirements[i].stems { vases[i].push(varieties[at].remove(0)) }
  }

  vases
}

// Whether `divide` would fill the vases, given this many stems of each variety.
pub fn can_divide(requirements: [Requirement], counts: [Int], max_steps: Int) -> Bool {
  var steps_left = max_steps
  can_divide_within(requirements, counts, edit steps_left)
}

pub fn can_divide_within(requirements: [Requirement], counts: [Int], edit steps_left: Int) -> Bool {
  requirements.sum(it => Int(it.stems)) <= counts.sum()
    and search(requirements, counts.filter(count => count > 0), edit steps_left) is not none
}

// Returns a variety for each matching vase, from the largest down.
fn search(requirements: [Requirement], take counts: List<Int>, edit steps_left: Int) -> List<Int>? {
  (matching, different) = largest_first(requirements)
  var state = Search {
    counts,
    different_sizes: different.map(i => Int(requirements[i].stems)),
    steps_left,
  }

  chosen = state.choose_varieties(matching.map(i => Int(requirements[i].stems)))
  steps_left = state.steps_left
  chosen
}

// Returns the positions of the vases that need one variety, and those of the rest.
fn largest_first(requirements: [Requirement]) -> (List<Int>, List<Int>) {
  order = List.filled_by(requirements.size, i => i).sorted_by(i => -requirements[i].stems)
  (
    order.filter(i => needs_one_variety(requirements[i])),
    order.filter(i => not needs_one_variety(requirements[i])),
  )
}

// Any variety will do for a single stem, so there's nothing to search for.
pub fn needs_one_variety(requirement: Requirement) -> Bool {
  requirement.mix is :matching and requirement.stems > 1
}

type Search {
  counts: List<Int>,           // how many stems are left of each variety
  different_sizes: List<Int>,  // largest first
  steps_left: Int,
}

// Returns a variety for each matching vase, such that the other vases can still be filled.
// allow(deep-input): it goes one call deeper for each class, and a ranking has at most 100.
fn Search.choose_varieties(edit self, sizes: [Int]) -> List<Int>? {
  claim terminates

  @steps_left -= @counts.size * (1 + @different_sizes.size)
  if @steps_left < 0 or not @has_enough_varieties() { return none }
  size = sizes.first() else return some([])

  // Two varieties with the same count are as good as each other, so only one is tried.
  for count in Set.of(@counts.filter(it => it >= size).sorted()) {
    variety = @counts.find(count) else panic("each try puts its stems back")
    @counts[variety] -= size
    rest = @choose_varieties(sizes[1..])
    @counts[variety] += size
    if rest is some(others) { return [variety] + others }
  }

  none
}

// A variety can give at most one stem to each vase of different varieties. They can all be filled
// exactly if that leaves enough for the largest, the largest two, and so on (Gale and Ryser).
fn Search.has_enough_varieties(self) -> Bool {
  var needed = 0
  for at, size in @different_sizes {
    needed += size
    if @counts.sum(count => min(count, at + 1)) < needed { return false }
  }

  true
}
