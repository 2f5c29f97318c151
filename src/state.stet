// What the server saves. The tables are private to this module and its parts: access.stet says who
// may see what, changes.stet edits them, rules.stet has what every change has to follow, and
// related.stet searches them for related loops.
part access
part changes
part related
part rules
part secrecy

import calls { Seen }
import error
import time
import server/backend { Staff, Tx, User }
import server/members
import server/private_rows { Private }
import server/saved_state
import server/store
import ../share/measures { Height }
import ./book { Book, Edition, Entry, Hand, Mark }
import ./books { OpenBook, OpenLeg }
import ./course { Course }
import ./legible { check_legible, is_legible }
import ./levels { Levels }
import ./plan { Plan }
import ./report { Report }
import ./roles { Role }

// A form shows the message that follows each `where`.
pub type UserName = Text
  where not it.is_blank() and it.char_count() <= 100, "Enter a name of up to 100 characters."

pub data Loop { surveyor_id: Text, course: Course }

pub data LoopIndexes { surveyor: store.Index<Text> }

pub LoopIndexes is store.Indexes<Text, Loop> {
  fn add_keys(edit self, _id: Text, saved: Loop) { @surveyor.add(saved.surveyor_id) }
}

pub data BookIndexes {
  trainee: store.Index<Text>,
  surveyor: store.Index<Text>,
  loop_id: store.Index<Text>,
  assignment: store.Index<(Text, Text)>,  // by loop and trainee
}

pub BookIndexes is store.Indexes<Text, Book> {
  fn add_keys(edit self, _id: Text, written: Book) {
    @trainee.add(written.trainee_id)
    @surveyor.add(written.surveyor_id)
    @loop_id.add(written.loop_id)

    // Otherwise signing one book would show a trainee the heights for their other one.
    @assignment.add_unique((written.loop_id, written.trainee_id))
  }
}

pub type State {
  // By user id. Show these to others, and not email addresses.
  pub names: store.Table<Text, UserName> = store.Table(),
  loops: store.Table<Text, Loop, store.InMemory, LoopIndexes> = store.Table(),

  // By loop id, with a height for each of its points. Each row's owner is the loop's surveyor.
  heights: store.Table<Text, Private<List<Height>>> = store.Table(),
  books: store.Table<Text, Book, store.InMemory, BookIndexes> = store.Table(),
}

pub State is store.Tables

pub const database = saved_state.Database<State>.new()

// Users sign in with an email address that they've shown is theirs. Their session is in a cookie.
pub const store_options: saved_state.Options = saved_state.Options {
  members: members.Options {
    token_transport: :cookie,
    names: :confirmed_emails,
    top_role: Role.admin.rank(),  // so that an admin who leaves can be removed by another
  },
}
