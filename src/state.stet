// What the server saves, and the rules that it follows. Rows are held in memory, and each change is
// synced to a log on disk before the reply is sent.
part entered_stems

import time
import server/members
import server/private_rows { Private }
import server/saved_state
import server/store
import ../share/requirement { Requirement }
import ../share/stem { Stem }
import ./bench { Bench, are_apart }
import ./roles { Role }

// A form shows the message that follows each `where`.
pub type UserName = Text
  where not it.is_blank() and it.char_count() <= 100, "Enter a name of up to 100 characters."

pub type Title = Text
  where not it.is_blank() and it.char_count() <= 80, "Enter a title of up to 80 characters."

pub type Venue = Text where it.char_count() <= 120, "Keep the venue to 120 characters."

pub data Show { title: Title, date: time.Date, venue: Venue }

pub type ClassNumber = Int where 1 <= it <= 999, "Choose a number from 1 to 999."

// Growers don't see a draft, and can only enter a class that's open.
pub type Status = draft | open | closed

pub data Class {
  show_id: Text,
  number: ClassNumber,
  title: Title,
  requirement: Requirement,
  status: Status = :draft,
  revision: Int = 0,
}

pub data ClassIndexes { show: store.Index<Text>, number: store.Index<(Text, Int)> }

pub ClassIndexes is store.Indexes<Text, Class> {
  fn add_keys(edit self, _id: Text, class: Class) {
    @show.add(class.show_id)
    @number.add_unique((class.show_id, class.number))
  }
}

// The stems are copies, so that a secretary can see an entry without opening its grower's bench.
pub data Entry { stems: List<Stem>, entered_at: Moment }

// The ids of the show, the grower and the class. So a grower has at most one entry in a class.
pub type EntryKey = (Text, Text, Text)

pub data EntryIndexes { class: store.Index<Text> }

pub EntryIndexes is store.Indexes<EntryKey, Private<Entry>> {
  fn add_keys(edit self, key: EntryKey, _entry: Private<Entry>) { @class.add(key.2) }
}

pub type State {
  // By user id. Show these to others, and not email addresses.
  pub names: store.Table<Text, UserName> = store.Table(),
  pub shows: store.Table<Text, Show> = store.Table(),                                   // by id
  pub classes: store.Table<Text, Class, store.InMemory, ClassIndexes> = store.Table(),  // by id

  // By class id, how often it has been closed, reopened, removed or given a new requirement. The
  // row outlasts its class, since a grower's notice may still depend on it.
  pub class_changes: store.Table<Text, Int> = store.Table(),

  // By show id and grower id.
  pub benches: store.Table<(Text, Text), Private<Bench>> = store.Table(),
  pub entries: store.Table<EntryKey, Private<Entry>, store.InMemory, EntryIndexes> = store.Table(),
}

pub State is store.Tables

pub const database = saved_state.Database<State>.new()

// Users sign in with an email address that they've shown is theirs. Their session is in a cookie.
pub const store_options: saved_state.Options = saved_state.Options {
  members: members.Options {
    token_transport: :cookie,
    names: :confirmed_emails,
    // So that an admin who leaves can be removed by another. Any admin can then demote or disable
    // the rest.
    top_role: Role.admin.rank(),
  },
}

pub State is saved_state.Stored {
  keeps_members = true
  keeps_jobs = true
  staff_role = Role.secretary.rank()  // The lowest rank for an export that takes `Staff`.

  // This runs after every change, whichever mutation, job or sign-up made it. If a rule is broken,
  // nothing is saved. state.tests breaks each one on purpose.
  fn rules(before: State, after: State, edit tx: saved_state.Tx) {
    State { names, shows, classes, class_changes, benches, entries } = after
    is_secretary = tx.role >= Role.secretary.rank()

    only_own_name = names.all_changes(before.names, (member_id, _, _) => member_id == tx.user_id)
    tx.guard_rule("only a secretary can set someone else's name", only_own_name or is_secretary)

    is_same_schedule = shows.all_changes(before.shows, (_, _, _) => false)
      and classes.all_changes(before.classes, (_, _, _) => false)
      and class_changes.all_changes(before.class_changes, (_, _, _) => false)
    kept_schedule =
      tx.keeps_rule("only a secretary sets up shows and classes", is_secretary or is_same_schedule)
    proved require kept_schedule

    stay_published = classes.all_changes(before.classes, (_, was, now) => {
      was is none or was?.status == :draft or now?.status != :draft
    })

    kept_published = tx.keeps_rule("a published class never becomes a draft", stay_published)
    proved require kept_published

    are_counted = classes.all_changes(before.classes, (id, was, now) => {
      was is none
        or was?.status == :draft
        or (now?.status == was?.status and now?.requirement == was?.requirement)
        or after.changes_to(id) > before.changes_to(id)
    })
      and class_changes.all_changes(before.class_changes, (id, _, _) => {
        after.changes_to(id) >= before.changes_to(id)
      })

    kept_count = tx.keeps_rule("a change that could replan a vase is counted for good", are_counted)
    proved require kept_count

    only_own_bench = benches.all_changes(before.benches, ((_, grower_id), _, bench) => {
      grower_id == tx.user_id and (bench is none or bench?.owner == tx.user_id)
    })

    kept_benches = tx.keeps_rule("only its grower can change a bench", only_own_bench)
    proved require kept_benches

    only_own_entries = entries.all_changes(before.entries, ((_, grower_id, _), _, entry) => {
      grower_id == tx.user_id and (entry is none or entry?.owner == tx.user_id)
    })

    kept_owners = tx.keeps_rule("only its grower can enter or withdraw a vase", only_own_entries)
    proved require kept_owners

    never_edited = entries.all_changes(before.entries, (_, was, now) => was is none or now is none)
    kept_entries = tx.keeps_rule("an entered vase is never changed", never_edited)
    proved require kept_entries

    only_while_open = entries.all_changes(before.entries, ((_, _, class_id), _, _) => {
      before.classes.get(class_id)?.status == :open
    })

    kept_closing = tx.keeps_rule("entries only come and go while a class is open", only_while_open)
    proved require kept_closing

    // `invariants` guards these two. This proves that no change even tries to break them.
    if not tx.skips_proof {
      proved require if before.keeps_entered_stems() { after.keeps_entered_stems() }
      proved require if before.has_no_stem_in_two_entries() { after.has_no_stem_in_two_entries() }
    }
  }

  // These say how the rows agree with one another. A release also tests them on the rows that it
  // starts with.
  fn invariants(before: State, after: State, edit checks: saved_state.Checks) {
    State { classes, benches, entries, .. } = after

    entries_fit = entries.all_changes(before.entries, ((show_id, _, class_id), _, entry) => {
      stored = entry else return true
      class = classes.get(class_id) else return false
      class.show_id == show_id and class.requirement.is_met_by(inside(stored).stems)
    })

    kept_fit = checks.keeps_rule("an entry meets its class's requirement", entries_fit)
    proved require kept_fit

    classes_hold = classes.all_changes(before.classes, (id, was, now) => {
      was is none or not after.has_entries(id) or now?.requirement == was?.requirement
    })

    kept_classes = checks.keeps_rule("a class with entries keeps its requirement", classes_hold)
    proved require kept_classes

    stems_hold = benches.all_changes(before.benches, ((show_id, grower_id), _, _) => {
      after.has_entered_stems(show_id, grower_id)
    })
      and entries.all_changes(before.entries, ((show_id, grower_id, _), _, _) => {
        after.has_entered_stems(show_id, grower_id)
      })

    checks.guard_rule("an entered stem is on its grower's bench, as it was entered", stems_hold)

    none_shared = entries.all_changes(before.entries, ((show_id, grower_id, _), _, _) => {
      after.has_separate_entries(show_id, grower_id)
    })

    checks.guard_rule("no stem is in two entries", none_shared)

    // The proofs in `rules` need those two to hold when the server starts. The guards above see to
    // that, but a proof can only follow a plain loop over the rows.
    starts_well = before.entries.size() > 0 or after.has_only_sound_entries()
    checks.guard_rule("the entries that the server starts with are sound", starts_well)
    proved require if before.entries.size() == 0 and checks.have_passed() {
      after.keeps_entered_stems() and after.has_no_stem_in_two_entries()
    }
  }
}

pub fn State.has_entries(self, class_id: Str) -> Bool {
  @entries.count_by(it => it.class, class_id) > 0
}

pub fn State.changes_to(self, class_id: Str) -> Int { @class_changes.get(class_id) else 0 }

// Only this module's rules and specs can call this, and all that a rule gives out is a yes or a no.
fn inside<T>(stored: Private<T>) -> read T {
  from stored

  stored.read(private_rows.read_as(stored.owner)) else panic("an owner can read their own row")
}

// ## What the claims say of the rows

pub spec fn State.saved_bench(self, show_id: Text, grower_id: Text) -> Bench {
  if @benches.row((show_id, grower_id)) is some(stored) { inside(stored) } else { Bench {} }
}

pub spec fn State.saved_entry(self, key: EntryKey) -> Entry? {
  if @entries.row(key) is some(stored) { inside(stored) } else { none }
}

// The stems that are entered under this key, if any are.
pub spec fn State.saved_vase(self, key: EntryKey) -> [Stem] {
  if @entries.row(key) is some(stored) { inside(stored).stems } else { [] }
}
