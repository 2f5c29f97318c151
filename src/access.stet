// Who may see and do what. Queries and mutations get their rows from these functions, and don't
// test the caller themselves.
part of state

// ## Loops
// A loop is its surveyor's alone.

// Gives the newest first, each with its id.
pub fn State.own_loops(self, staff: Staff) -> List<(Text, Loop)> {
  claim every (id, saved) in result { @loops.row(id) == saved and saved.surveyor_id == staff.id }
  claim every id: Text {
    if @loops.row(id)?.surveyor_id == staff.id {
      any listed in result { listed.0 == id }
    }
  }

  @loops.all_with_key(it => it.surveyor, staff.id).reversed().to_list()
}

pub fn State.own_loop(self, surveyor_id: Str, id: Str) -> Loop {
  if @loops.get(id) is some(saved) and saved.surveyor_id == surveyor_id { return saved }
  fail calls.not_found("You have no such loop.")
}

// Whether this loop is the surveyor's and is saved as planned, with each height at its own point.
pub spec fn State.has_plan(self, surveyor_id: Str, id: Str, planned: Plan) -> Bool {
  @loops.row(id) is some(saved)
    and saved.surveyor_id == surveyor_id
    and @heights.row(id) is some(stored)
    and stored.read(private_rows.read_as(stored.owner)) is some(heights)
    and planned.consists_of(saved.course, heights)
}

// The loop together with its private heights.
pub fn State.own_plan(self, surveyor_id: Str, id: Str) -> Plan {
  claim if succeeds { @loops.row(id)?.surveyor_id == surveyor_id }

  saved = @own_loop(surveyor_id, id)
  stored = @heights.get(id) else panic("every loop has heights")
  heights = stored.read(private_rows.read_as(surveyor_id)) else panic("they're its surveyor's")
  Plan(saved.course, heights)
}

// ## Books
// A book is for its trainee and its surveyor. To anyone else, it doesn't exist.

pub spec fn State.may_open(self, user_id: Str, rank: Int, id: Str) -> Bool {
  @books.row(id) is some(held)
    and (held.trainee_id == user_id
      or (held.surveyor_id == user_id and rank >= Role.surveyor.rank()))
}

// Returns the book, and which of its two people is asking.
pub fn State.open_book(self, user_id: Str, rank: Int, id: Str) -> (Book, Hand) {
  claim succeeds == @may_open(user_id, rank, id)
  claim if succeeds {
    @books.row(id) == result.0
      and user_id == if result.1 is :trainee { result.0.trainee_id } else { result.0.surveyor_id }
  }

  if @books.get(id) is some(written) {
    if written.trainee_id == user_id { return (written, :trainee) }
    if written.surveyor_id == user_id and rank >= Role.surveyor.rank() {
      return (written, :surveyor)
    }
  }

  fail calls.not_found("You have no such book. It may have been withdrawn.")
}

// Returns the book, if this kind of mark is the user's to make in it.
fn State.book_to_write_in(self, user_id: Str, rank: Int, id: Str, mark: Mark) -> Book {
  (written, hand) = @open_book(user_id, rank, id)
  if mark.hand() == hand { return written }
  fail calls.forbidden(match hand {
    :surveyor => "Only the book's owner can enter readings or sign."
    :trainee => "Only the book's surveyor can review it."
  })
}

// Gives ids, newest first.
pub fn State.books_kept_by(self, user: User) -> List<Text> {
  claim every id: Text { result.has(id) == (@books.row(id)?.trainee_id == user.id) }

  @books.all_with_key(it => it.trainee, user.id).reversed().keys()
}

// Gives ids, newest first, for one loop or for all of the surveyor's.
pub fn State.books_issued_by(self, staff: Staff, loop_id: Text?) -> List<Text> {
  claim every id: Text {
    result.has(id)
      == (@books.row(id) is some(held)
        and if loop_id is some(only) {
          held.loop_id == only and @loops.row(only)?.surveyor_id == staff.id
        } else {
          held.surveyor_id == staff.id
        })
  }

  only = loop_id else return @books.all_with_key(it => it.surveyor, staff.id).reversed().keys()
  if @loops.get(only)?.surveyor_id != staff.id { return [] }
  @books.all_with_key(it => it.loop_id, only).reversed().keys()
}

// Whoever may open a book may read its course.
pub fn State.course_of(self, written: Book) -> Course {
  claim @loops.row(written.loop_id)?.course == result

  @loops.get(written.loop_id)?.course else panic("a loop that has a book isn't removed")
}

// ## Results

// Returns the closing error and the comparison with the reference heights, or none if the user may
// not have them yet. This and `levels` are a trainee's only ways to either.
pub fn State.report(self, user_id: Str, rank: Int, id: Str) -> Report? {
  claim succeeds == @may_open(user_id, rank, id)
  claim if succeeds and @books.row(id) is some(held) {
    (result is not none)
      == (held.first_unfinished() is none and (held.trainee_id != user_id or held.is_signed()))
  }

  claim if succeeds and result is some(found) and @books.row(id) is some(held) {
    found.closing_error == report.backward_less_forward(held.entries, held.leg_count)
  }

  // No result counts part of a run.
  claim if succeeds and result is not none and @books.row(id) is some(held) {
    every leg in 0..held.leg_count { book.shape(held.entries, leg).current.is_finished }
  }

  // The book is judged by its own loop's heights and allowances, and by no other's.
  claim if succeeds and result is some(found) and @books.row(id) is some(held) {
    @loops.row(held.loop_id) is some(assigned)
      and @heights.row(held.loop_id) is some(stored)
      and stored.read(private_rows.read_as(stored.owner)) is some(heights)
      and found == Report(held, assigned.course, heights)
  }

  (written, hand) = @open_book(user_id, rank, id)
  if not may_see_figures(written, hand) or written.first_unfinished() is not none { return none }
  Report(written, @course_of(written), @heights_of(written))
}

// Returns each setup's rise and height, or none if the user may not have them yet. They start from
// a reference height and add up to the closing error, so they're as secret as the report. But they
// don't wait for every leg to be finished.
pub fn State.levels(self, user_id: Str, rank: Int, id: Str) -> Levels? {
  claim succeeds == @may_open(user_id, rank, id)
  claim if succeeds and @books.row(id) is some(held) {
    (result is not none) == (held.trainee_id != user_id or held.is_signed())
  }

  // They start from the first point of the book's own loop.
  claim if succeeds and result is some(found) and @books.row(id) is some(held) {
    @heights.row(held.loop_id) is some(stored)
      and stored.read(private_rows.read_as(stored.owner)) is some(heights)
      and heights.first() is some(start)
      and found == Levels(held, start)
  }

  (written, hand) = @open_book(user_id, rank, id)
  if not may_see_figures(written, hand) { return none }
  Levels(written, @heights_of(written)[0])
}

fn may_see_figures(written: Book, hand: Hand) -> Bool { hand is :surveyor or written.is_signed() }

// This doesn't test who is asking, so main.stet lists the functions that may reach it.
fn State.heights_of(self, written: Book) -> List<Height> {
  stored = @heights.get(written.loop_id) else panic("every loop has heights")
  stored.read(private_rows.read_as(written.surveyor_id)) else panic("they're its surveyor's")
}
