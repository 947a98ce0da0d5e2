// Looks for the finest way to fill several vases at once, from stems that are all at one stage.
//
// A vase may as well have the finest stems that are left of its varieties, since a lower vase that
// had them could swap. So only the varieties are searched for. The search goes down the ranking,
// and tries each of a class's equally fine vases, to see which serves the lower classes best.
import ../share/requirement { Requirement }
import ../share/stem { Stem }
import ./division
import ./fineness { Fineness, finest_first }
import ./step_limits

// Returns a vase for each requirement, with the first as fine as it can be, then the second, and so
// on. If the steps run out, it returns the best so far, which may be none.
pub fn divide(ranked: [Requirement], stems: [Stem], edit steps_left: Int) -> List<List<Stem>>? {
  search(ranked, stems, [], edit steps_left)
}

// Returns vases that are just as fine as `goal` says, if it finds any. The first of them prefers
// the stems that come first.
pub fn divide_as(
  goal: [Fineness],
  ranked: [Requirement],
  stems: [Stem],
  edit steps_left: Int,
) -> List<List<Stem>>? {
  require goal.size == ranked.size

  search(ranked, stems, goal, edit steps_left)
}

fn search(
  ranked: [Requirement],
  stems: [Stem],
  goal: [Fineness],
  edit steps_left: Int,
) -> List<List<Stem>>? {
  if steps_left <= stems.size * steps_per_stem { return none }
  groups = stems.group_by(stem => stem.variety).values()
  var varieties = groups.map(group => finest_first(group))
  var state = Search {
    ranked: ranked.list(),
    left: varieties.map(variety => Tally(variety)),
    goal: goal.list(),
    is_goal_fixed: not goal.is_empty(),
    explored: List.filled(ranked.size, Set<List<Tally>>()),
    steps_left: steps_left - stems.size * steps_per_stem,
  }

  state.fill_from(0)
  steps_left = state.steps_left
  if state.best.size < goal.size { return none }

  var vases = List<List<Stem>>()
  for vase in state.best {
    vases.push(vase.map(variety => varieties[variety].remove(0)))
  }

  vases + try division.divide(ranked[vases.size..], varieties.flatten(), step_limits.one_search)
}

// With these, a step here takes about as long as one of division.stet's.
const steps_per_stem = 300
const steps_per_variety = 30

// How many stems there are of each quality.
type Tally { outstanding: Int = 0, good: Int = 0, fair: Int = 0 }

Tally is Ordered

fn Tally.new(stems: [Stem]) -> Tally {
  Tally {
    outstanding: stems.count(stem => stem.quality is :outstanding),
    good: stems.count(stem => stem.quality is :good),
    fair: stems.count(stem => stem.quality is :fair),
  }
}

fn Tally.size(self) -> Int { @outstanding + @good + @fair }

fn Tally.fineness(self) -> Fineness { (-@fair, @outstanding) }

fn Tally.finest(self, count: Int) -> Tally {
  outstanding = min(count, @outstanding)
  good = min(count - outstanding, @good)
  Tally { outstanding, good, fair: min(count - outstanding - good, @fair) }
}

fn Tally.covers(self, other: Tally) -> Bool {
  @outstanding >= other.outstanding and @good >= other.good and @fair >= other.fair
}

fn Tally.minus(self, other: Tally) -> Tally {
  Tally {
    outstanding: @outstanding - other.outstanding,
    good: @good - other.good,
    fair: @fair - other.fair,
  }
}

// A vase here is a list with each stem's variety, as a position in `left`.
type Search {
  ranked: List<Requirement>,
  left: List<Tally>,  // by variety
  trying: List<List<Int>> = [],
  best: List<List<Int>> = [],  // the highest vases, which leave the rest fillable

  // No vase is tried that's less fine than this. Unless it's fixed, it rises to follow `best`.
  goal: List<Fineness>,
  is_goal_fixed: Bool,

  // By rank, what has been left for the lower classes by vases that are as fine as the goal.
  explored: List<Set<List<Tally>>>,

  // The stems that are left say how far the search has got, so they're all that a key needs.
  is_fillable: Map<List<Int>, Bool> = Map(),
  steps_left: Int,
}

fn Search.is_over(self) -> Bool {
  @steps_left <= 0 or (@is_goal_fixed and @best.size == @ranked.size)
}

// allow(may-not-terminate): it takes a stem for every few calls deeper, and a bench has at most 500.
fn Search.fill_from(edit self, rank: Int) {
  class = copy (@ranked.get(rank) else return)
  varieties = List.filled_by(@left.size, i => Int(i)).filter(variety => @left[variety].size() > 0)
  if division.needs_one_variety(class) {
    @try_matching(
      rank,
      class.stems,
      varieties.filter(variety => @left[variety].size() >= class.stems),
    )
    return
  }

  most = @one_of_each(varieties)
  for fair in 0..=min(class.stems, most.fair) {
    for outstanding in reverse 0..=min(class.stems - fair, most.outstanding) {
      tally = Tally { outstanding, good: class.stems - fair - outstanding, fair }
      if most.covers(tally) and @is_worth_trying(rank, tally.fineness()) {
        @try_different(rank, tally.fineness(), [], tally, varieties)
      }
    }
  }
}

fn Search.is_worth_trying(self, rank: Int, fineness: Fineness) -> Bool {
  if @is_over() { return false }
  goal = @goal.get(rank) else return true
  fineness == goal or (fineness > goal and not @is_goal_fixed)
}

fn Search.try_matching(edit self, rank: Int, size: Int, varieties: [Int]) {
  offers = varieties.map(variety => (variety, @left[variety].finest(size)))
  for (variety, tally) in offers.sorted_by(((_, it)) => (it.fair, -it.outstanding)) {
    if not @is_worth_trying(rank, tally.fineness()) { continue }
    before = copy @left[variety]
    @left[variety] = before.minus(tally)
    if @can_fill_the_rest(rank, 0) { @go_on(rank, tally.fineness(), List.filled(size, variety)) }
    @left[variety] = before
  }
}

// Completes a vase of different varieties with the `lacking` stems, in each way that it can.
fn Search.try_different(
  edit self,
  rank: Int,
  fineness: Fineness,
  vase: [Int],
  lacking: Tally,
  varieties: [Int],
) {
  if lacking.size() == 0 { return @go_on(rank, fineness, vase) }

  var offered = varieties.filter(variety => lacking.covers(@left[variety].finest(1)))
  while not @is_over() and @one_of_each(offered).covers(lacking) {
    variety = offered.remove(0)
    before = copy @left[variety]
    @left[variety] = before.minus(before.finest(1))
    if @can_fill_the_rest(rank, lacking.size() - 1) {
      @try_different(
        rank,
        fineness,
        vase.list() + [variety],
        lacking.minus(before.finest(1)),
        offered,
      )
    }

    // Two varieties with the same tally are as good as each other, so only one is tried.
    @left[variety] = before
    offered.retain(other => @left[other] != before)
  }
}

// Counts the finest stem that's left of each of these varieties.
fn Search.one_of_each(self, varieties: [Int]) -> Tally {
  outstanding = varieties.count(variety => @left[variety].outstanding > 0)
  fair = varieties.count(variety => @left[variety].finest(1).fair > 0)
  Tally { outstanding, good: varieties.size - outstanding - fair, fair }
}

// Whether the lower classes can all have vases, with this one still `lacking` some varieties.
fn Search.can_fill_the_rest(edit self, rank: Int, lacking: Int) -> Bool {
  @steps_left -= (@left.size + @ranked.size) * steps_per_variety
  counts = @left.map(tally => tally.size()).sorted()
  if @is_fillable.get(counts) is some(known) { return known }

  var classes = @ranked[rank + 1..].list()
  if lacking > 0 {
    classes.push(Requirement { ..@ranked[rank], stems: lacking })
  }

  var steps = step_limits.one_search
  is_fillable = division.can_divide_within(classes, counts, edit steps)
  @steps_left -= step_limits.one_search - steps
  @is_fillable[counts] = is_fillable
  is_fillable
}

// Gives a class this vase, and goes on to the next class.
fn Search.go_on(edit self, rank: Int, fineness: Fineness, vase: [Int]) {
  is_finer = @goal.get(rank) != fineness
  if is_finer {
    @goal.truncate(rank)
    @goal.push(fineness)
    for lower in rank..@ranked.size { @explored[lower].clear() }
  }

  if not @explored[rank].add(@left.sorted()) { return }
  @trying.push(vase.list())
  if is_finer or @trying.size > @best.size { @best = copy @trying }
  @fill_from(rank + 1)
  _ = @trying.pop()
}
