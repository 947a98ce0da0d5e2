// What the server saves, and the rules that it follows. Rows are held in memory, and each change is
// synced to a log on disk before the reply is sent.
import time
import server/members
import server/private_rows { Private }
import server/saved_state
import server/store
import ../share/requirement { Requirement }
import ./bench { Bench }
import ./roles { Role }

// A form shows the message that follows each `where`.
pub type UserName = Text
  where not it.is_blank() and it.char_count() <= 100, "Enter a name of up to 100 characters."

pub type Title = Text
  where not it.is_blank() and it.char_count() <= 80, "Enter a title of up to 80 characters."

pub type Venue = Text where it.char_count() <= 120, "Keep the venue to 120 characters."

pub data Show { title: Title, date: time.Date, venue: Venue }

pub type ClassNumber = Int where 1 <= it <= 999, "Choose a number from 1 to 999."

// Growers don't see a draft, and can only enter a class that's open.
pub type Status = draft | open | closed

pub data Class {
  show_id: Text,
  number: ClassNumber,
  title: Title,
  requirement: Requirement,
  status: Status = :draft,
  revision: Int = 0,
}

pub data ClassIndexes { show: store.Index<Text>, number: store.Index<(Text, Int)> }

pub ClassIndexes is store.Indexes<Text, Class> {
  fn add_keys(edit self, _id: Text, class: Class) {
    @show.add(class.show_id)
    @number.add_unique((class.show_id, class.number))
  }
}

pub type State {
  // By user id. Show these to others, and not email addresses.
  pub names: store.Table<Text, UserName> = store.Table(),
  pub shows: store.Table<Text, Show> = store.Table(),                                   // by id
  pub classes: store.Table<Text, Class, store.InMemory, ClassIndexes> = store.Table(),  // by id

  // By show id and grower id.
  pub benches: store.Table<(Text, Text), Private<Bench>> = store.Table(),
}

pub State is store.Tables

pub const database = saved_state.Database<State>.new()

// Users sign in with an email address that they've shown is theirs. Their session is in a cookie.
pub const store_options: saved_state.Options = saved_state.Options {
  members: members.Options {
    token_transport: :cookie,
    names: :confirmed_emails,
    // So that an admin who leaves can be removed by another. Any admin can then demote or disable
    // the rest, so say that in your README.
    top_role: Role.admin.rank(),
  },
}

pub State is saved_state.Stored {
  keeps_members = true
  keeps_jobs = true
  staff_role = Role.secretary.rank()  // The lowest rank for an export that takes `Staff`.

  // This runs after every change, whichever mutation, job or sign-up made it. If a rule is broken,
  // nothing is saved. state.tests breaks each one on purpose.
  fn rules(before: State, after: State, edit tx: saved_state.Tx) {
    State { names, shows, classes, benches } = after
    is_secretary = tx.role >= Role.secretary.rank()

    only_own_name = names.all_changes(before.names, (member_id, _, _) => member_id == tx.user_id)
    tx.guard_rule("only a secretary can set someone else's name", only_own_name or is_secretary)

    is_same_schedule = shows.all_changes(before.shows, (_, _, _) => false)
      and classes.all_changes(before.classes, (_, _, _) => false)
    kept_schedule =
      tx.keeps_rule("only a secretary sets up shows and classes", is_secretary or is_same_schedule)
    proved require kept_schedule

    only_own_bench = benches.all_changes(before.benches, ((_, grower_id), _, bench) => {
      grower_id == tx.user_id and (bench is none or bench?.owner == tx.user_id)
    })

    kept_benches = tx.keeps_rule("only its grower can change a bench", only_own_bench)
    proved require kept_benches
  }
}
