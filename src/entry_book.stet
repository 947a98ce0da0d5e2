// What the secretary sees: a show's entries, by class.
import server/backend { Staff }
import ../share/stem { Color, Stem }
import ./access
import ./account
import ./classes { ShownClass }
import ./state { State }

// Stems' numbers are left out, since they'd hint at how many more a grower has brought.
pub data Exhibit { variety: Text, color: Color, count: Int }

pub data BookEntry {
  key grower_id: Text,
  grower: Text,
  exhibits: List<Exhibit>,
  entered_at: Moment,
}

pub data BookPage { class: ShownClass, entries: List<BookEntry> }

// Has a page for each published class, with the earliest entry first.
export query by_class(staff: Staff, db: State, show_id: Text) -> List<BookPage> {
  classes.published(db, show_id).map(class => {
    entries = access.entries_in(db, staff, class.id).map(((grower_id, entry)) => BookEntry {
      grower_id,
      grower: account.name_of(db, grower_id),
      exhibits: exhibits(entry.stems),
      entered_at: entry.entered_at,
    })

    BookPage { class, entries: entries.sorted_by(entry => entry.entered_at) }
  })
}

fn exhibits(stems: [Stem]) -> List<Exhibit> {
  singles = stems.map(stem => Exhibit { variety: stem.variety, color: stem.color, count: 1 })
  groups = singles.group_by(single => single.variety)
  groups
    .map((variety, same) => Exhibit { variety, color: same[0].color, count: same.size })
    .sorted_by(exhibit => exhibit.variety[..])
}

// An entry keeps its stems' qualities for its grower to see. They make no difference here.
pub proof fn exhibits_hide_qualities(one: [Stem], other: [Stem]) {
  require one.size == other.size
  require every i, stem in one {
    identical(other[i], Stem { ..stem, quality: other[i].quality })
  }

  claim exhibits(one) == exhibits(other)
}
