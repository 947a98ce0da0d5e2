// What one grower has brought to one show.
import unicode
import ../share/stem { Color, Quality, Stage, Stem, Variety }
import ./choices { Choices }
import ./doubts { Doubts }
import ./history { History }

// These bound the planner's work. Each is several times what the keenest exhibitor needs.
pub const max_stems = 500
pub const max_ranked = 100

// A card asks for at most 24 stems, and she may list them one at a time.
const max_shown = 24

pub data Bench {
  // A discarded stem stays here, so that it can be brought back, and its number isn't reused.
  stems: List<Stem> = [],
  discarded: List<Int> = [],
  ranking: List<Text> = [],  // class ids, with the dearest first

  // By class id, the numbers of the stems that she was first told to put in its vase, or has since
  // agreed to. Such a vase is "on record", and a plan stays as close to it as it can.
  arranged: Map<Text, List<Int>> = Map(),

  // By class id, what may really be in its vase. The replan notice starts from this.
  histories: Map<Text, History> = Map(),

  // The plans from before her last few changes, with the newest first, and their vases by class id.
  // Her cards have counted on these, and a search that gives up wouldn't find them again.
  shown: List<Map<Text, List<Int>>> = [],

  // The ids of the classes whose vases on record are her own choice.
  chosen: List<Text> = [],

  // How often in all the classes that she has ranked and not entered had changed, as of her last
  // change or confirmation.
  class_changes: Int = 0,

  // What she still had to check, as of then.
  doubts: Doubts = Doubts {},
} where every i, stem in stems { stem.number == i + 1 }

pub spec fn are_apart(one: [Stem], other: [Stem]) -> Bool {
  every a in one {
    every b in other { a.number != b.number }
  }
}

pub spec fn Bench.keeps(self, stem: Stem) -> Bool {
  @stems.has(stem) and not @discarded.has(stem.number)
}

pub fn Bench.kept_stems(self) -> List<Stem> {
  claim result.all_distinct(stem => stem.number)
  claim every stem: Stem { result.has(stem) == @keeps(stem) }

  @stems.filter(stem => not @discarded.has(stem.number))
}

pub fn numbers_of(stems: [Stem]) -> List<Int> { stems.map(stem => stem.number) }

// These stems are as they are now, so some may have been regraded or discarded.
pub fn Bench.numbered(self, numbers: [Int]) -> List<Stem> {
  numbers.map(number => @stems[number - 1])
}

pub fn Bench.arranged_for(self, class_id: Str) -> List<Stem> {
  @numbered(@arranged.get(class_id) else return [])
}

pub fn Bench.choices(self, class_ids: [Text]) -> Choices {
  Choices {
    vases: class_ids.map(id => if @chosen.has(id) { @arranged_for(id) } else { List<Stem>() }),
  }
}

pub fn Bench.choose(edit self, class_id: Str, vase: [Stem]) {
  @put_on_record(class_id, vase)
  if not @chosen.has(class_id) { @chosen.push(class_id) }
}

pub fn Bench.end_choice(edit self, class_id: Str) { @chosen.retain(id => id != class_id) }

// A vase that loses a stem is no longer her choice.
pub fn Bench.take_from(edit self, class_id: Str, stems: [Stem]) {
  left = @arranged_for(class_id).filter(stem => not stems.has(stem))
  if left != @arranged_for(class_id) { @end_choice(class_id) }
  @put_on_record(class_id, left)
}

// Plans stay close to this vase from now on. She may still have its moves to make.
pub fn Bench.put_on_record(edit self, class_id: Str, vase: [Stem]) {
  @arranged[class_id] = numbers_of(vase)
}

// She has this vase in place, whatever forms it had before.
pub fn Bench.arrange(edit self, class_id: Str, vase: [Stem]) {
  @put_on_record(class_id, vase)
  @histories[class_id] = History(numbers_of(vase))
}

// With no history, as on a bench from an earlier release, there's only the vase on record to go by.
pub fn Bench.history_of(self, class_id: Str) -> History {
  @histories.get(class_id) else History(@arranged.get(class_id) else [])
}

pub fn Bench.next_replan(self) -> Int {
  1 + (@histories.map((_, history) => history.last_replan).max() else 0)
}

// Each plan has a vase for each of these classes.
pub fn Bench.shown_plans(self, class_ids: [Text]) -> List<List<List<Stem>>> {
  @shown.map(plan => class_ids.map(id => @numbered(plan.get(id) else [])))
}

// An older plan isn't needed if this one has all of its vases.
pub fn Bench.add_shown(edit self, plan: Map<Text, List<Int>>) {
  @shown.retain(older => older.any((id, vase) => not vase.is_empty() and plan.get(id) != vase))
  @shown.insert(0, plan)
  @shown.truncate(max_shown)
}

pub fn Bench.has_stem(self, number: Int) -> Bool { 1 <= number <= @stems.size }

// "peace" and "Peace " are one variety, and a class of different ones mustn't get both.
pub fn Bench.stems_of(self, variety: Str) -> List<Stem> {
  wanted = variety_key(variety)
  @stems.filter(stem => variety_key(stem.variety) == wanted)
}

// A phone types a curly apostrophe where a laptop types a straight one, and many people type none.
const apostrophe_marks = "'’‘‛ʼʻ′`´＇"

// A name that's pasted can bring invisible characters with it.
fn variety_key(name: Str) -> Text {
  var plain = ""
  for c in name.chars {
    if not apostrophe_marks.chars.has(c) and not unicode.is_default_ignorable(c) {
      plain.push_char(c)
    }
  }

  unicode.name_key(tidy(plain))
}

// Leaves one ordinary space between words, and none around them.
pub fn tidy(name: Str) -> Text {
  // `unicode.words` would also split a word at a byte order mark, which can't be seen.
  words = unicode.split_where(unicode.trim(name), c => c.is_space())
  words.filter(word => not word.is_empty()).join(" ")
}

// A variety that she already has keeps its spelling and its color.
pub fn Bench.add_stems(
  edit self,
  variety: Variety,
  color: Color,
  stage: Stage,
  count: Int,
  quality: Quality = :good,
) {
  claim every stem in old @stems { @stems.has(stem) }
  claim identical(self, Bench { ..old self, stems: @stems })

  like = @stems_of(variety).first() else Stem { number: 0, variety, color, stage }
  for _ in 0..count {
    @stems.push(Stem { ..like, number: @stems.size + 1, stage, quality })
  }
}

pub fn Bench.regrade(edit self, number: Int, stage: Stage) {
  require @has_stem(number)

  @stems[number - 1].stage = stage
}

pub fn Bench.set_quality(edit self, number: Int, quality: Quality) {
  require @has_stem(number)

  @stems[number - 1].quality = quality
}

pub fn Bench.set_discarded(edit self, number: Int, is_discarded: Bool) {
  @discarded.retain(other => other != number)
  if is_discarded { @discarded.push(number) }
}

pub fn Bench.rename(edit self, renamed: [Stem], variety: Variety, color: Color) {
  require every stem in renamed { @stems.has(stem) }
  claim every stem in old @stems { renamed.has(stem) or @stems.has(stem) }
  claim identical(self, Bench { ..old self, stems: @stems })

  for stem in renamed { @stems[stem.number - 1] = Stem { ..stem, variety, color } }
}

// Puts a class just above another, or last. Returns false if either isn't ranked.
pub fn Bench.move_class(edit self, class_id: Str, above: Text?) -> Bool {
  if not @ranking.has(class_id) { return false }
  var others = @ranking.filter(id => id != class_id)
  at = if above is some(id) { others.find(id) else return false } else { others.size }
  others.insert(at, class_id)
  @ranking = others
  true
}
