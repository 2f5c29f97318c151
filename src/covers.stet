// Lists of books, each shown by what's on its cover.
import time
import server/backend { Staff, User }
import ../share/status { Status }
import ./account { name_of }
import ./book { Book }
import ./state { State }

// The short form of a book's report. `legs_outside` lists those that miss their allowance.
pub data Outcome { closing_error: Int, closes: Bool, legs_outside: List<Int> }

pub data Cover {
  key id: Text,
  loop_id: Text,
  title: Text,
  trainee_id: Text,
  trainee: Text,
  surveyor: Text,
  status: Status,
  legs_measured: Int,
  leg_count: Int,
  correction_count: Int,
  due: time.Date?,
  last_written: Moment,
  outcome: Outcome?,
}

// The books that have been issued to the user, newest first.
export query mine(user: User, db: State) -> List<Cover> {
  db.books_kept_by(user).map(id => cover(db, user, id))
}

// The books that the surveyor has issued, newest first, for one loop or for all of them.
export query issued(staff: Staff, db: State, loop_id: Text?) -> List<Cover> {
  db.books_issued_by(staff, loop_id).map(id => cover(db, User.of_staff(staff), id))
}

pub fn cover(db: State, user: User, id: Str) -> Cover {
  (written, _) = db.open_book(user.id, user.role, id)
  Cover {
    id,
    loop_id: written.loop_id,
    title: db.course_of(written).title,
    trainee_id: written.trainee_id,
    trainee: name_of(db, written.trainee_id),
    surveyor: name_of(db, written.surveyor_id),
    status: status_of(written),
    legs_measured: written.first_unmeasured() else written.leg_count,
    leg_count: written.leg_count,
    correction_count: written.correction_count(),
    due: written.due,
    last_written: written.entries.last()?.at else written.issued,
    outcome: db.report(user.id, user.role, id).map(found => Outcome {
      closing_error: found.closing_error,
      closes: found.closes,
      legs_outside: List
        .filled_by(found.legs.size, leg => Int(leg))
        .filter(leg => not found.legs[leg].is_within),
    }),
  }
}

fn status_of(written: Book) -> Status {
  match written.stage() {
    :measuring => if written.entries.is_empty() { :blank } else { :measuring }
    :signed => :signed
    :remeasuring(_) => :remeasuring
    :accepted => :accepted
  }
}
