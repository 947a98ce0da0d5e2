// The replan notice, as the server sends it and as the page sends it back to be confirmed. `Class`
// is always the server's ShownClass, which a file in this folder can't import.
import ./stem { Stem }

pub data Notice<Class> { changes: List<Change<Class>>, check: Check }

// Which vases she has to check against their cards, since the notice's moves may not be all that
// those need. A `reopened` class was closed when she checked them all, and is given by its number.
pub type Check = nothing | every_vase | reopened(List<Int>)

// The moves that make a vase the proposed one, from any form that it may be in. If nothing
// `is_left`, it goes without. It `may_be_begun` if it dates from before the notice's last replan.
pub data Change<Class> {
  class: Class,
  take_out: List<Stem>,
  put_in: List<Stem>,
  is_left: Bool,
  may_be_begun: Bool = false,
}

// After many replans each line can name every stem, and with only their numbers that comes to under
// 300 KB.
pub data BriefNotice<Class> { changes: List<BriefChange<Class>>, check: Check }

pub data BriefChange<Class> {
  class: Class,
  take_out: List<Int>,
  put_in: List<Int>,
  is_left: Bool,
  may_be_begun: Bool,
}

pub fn in_brief<Class: Copy>(full: Notice<Class>) -> BriefNotice<Class> {
  changes = full.changes.map(change => {
    Change { class, take_out, put_in, is_left, may_be_begun } = change
    BriefChange {
      class,
      take_out: take_out.map(stem => stem.number),
      put_in: put_in.map(stem => stem.number),
      is_left,
      may_be_begun,
    }
  })

  BriefNotice { changes, check: full.check }
}
