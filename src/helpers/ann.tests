// The benches that scenes start from. Each belongs to Ann, at a new show.
import ../../share/requirement { Mix }
import ../../share/stem { Quality, Variety }
import ./benches { graded_like }
import ./grower { Grower, confirm_notice, rank }
import ./office { Office }

// She has this many Good stems of each variety, and hasn't confirmed any notice.
pub fn ann_with(stems: [(Int, Variety)], classes: [(Int, Mix)]) -> (Grower, List<Text>) {
  set_up(stems.map(((count, variety)) => (count, variety, Quality.good)), classes, confirms: false)
}

// "P+PE-" is an Outstanding Peace, a Good one and a Fair Elina. She confirms each notice.
pub fn ann_with_graded(marked: Str, classes: [(Int, Mix)]) -> (Grower, List<Text>) {
  set_up(graded_like(marked).map(it => (1, named(it.variety), it.quality)), classes, confirms: true)
}

fn named(initial: Str) -> Variety {
  names: List<Variety> = ["Alexander", "Elina", "Gemini", "Peace"]
  names.first_where(it => it.starts_with(initial)) else panic("it's an initial")
}

// Ann cuts these stems, and ranks a class for each of `classes`, in order. All of them are at the
// perfect stage. Returns the classes' ids too.
fn set_up(
  bunches: [(Int, Variety, Quality)],
  classes: [(Int, Mix)],
  confirms: Bool,
) -> (Grower, List<Text>) {
  office = Office()
  ann = Grower("ann", office)
  for (count, variety, quality) in bunches { ann.cut(count, variety, quality: quality) }
  ids = List.filled_by(classes.size, i => {
    office.publish(i + 1, classes[i].0, :perfect, classes[i].1)
  })

  for id in ids {
    rank(ann, [id])
    if confirms { confirm_notice(ann) }
  }

  (ann, ids)
}

// Ann has six stems for five classes, each of which calls for a matching pair.
pub fn ann_with_five_classes() -> (Grower, List<Text>) {
  ann_with([(3, "Peace"), (3, "Elina")], List.filled(5, (2, Mix.matching)))
}

// Ann has three Peace, an Elina, a Gemini and a Gemini bud. She'd most like to show a matching
// pair in class 2, and then three different roses in class 1.
pub fn ann_with_two_vases(office: Office) -> (Grower, Text, Text) {
  trio = office.publish(1, 3, :perfect, :different)
  pair = office.publish(2, 2, :perfect, :matching)
  ann = Grower("ann", office)
  ann.cut(3, "Peace")
  ann.cut(1, "Elina")
  ann.cut(1, "Gemini")
  ann.cut(1, "Gemini", :bud)
  rank(ann, [pair, trio])
  (ann, pair, trio)
}
