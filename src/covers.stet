// Lists of books, each shown by what's on its cover.
import time
import server/backend { Staff, User }
import ../share/status { Status }
import ./account { name_of }
import ./book { Book }
import ./report { Report }
import ./state { State }

// The short form of a book's report. `legs_outside` lists those that miss their allowance.
pub data Outcome { closing_error: Int, closes: Bool, legs_outside: List<Int> }

spec fn is_short_form(short: Outcome?, full: Report?) -> Bool {
  (some(outcome), some(found)) = (short, full) else return short is none and full is none
  (outcome.closing_error, outcome.closes) == (found.closing_error, found.closes)
    and every leg: Int {
      outcome.legs_outside.has(leg)
        == (0 <= leg < found.legs.size and not found.legs[leg].is_within)
    }
}

pub data Cover {
  key id: Text,
  loop_id: Text,
  title: Text,
  trainee_id: Text,
  trainee: Text,
  surveyor: Text,
  status: Status,
  legs_measured: Int,
  leg_count: Int,
  correction_count: Int,
  entry_count: Int,  // which tells a newer cover from an older one
  due: time.Date?,
  last_written: Moment,
  outcome: Outcome?,
}

// A list says nothing of a book that opening it wouldn't, so what secrecy.stet proves covers both.
spec fn are_covers_of(db: State, user: User, ids: [Text], listed: [Cover]) -> Bool {
  listed.size == ids.size
    and every i, id in ids { cover(db, user, id) returns shown and listed[i] == shown }
}

// The books that have been issued to the user, newest first.
export query mine(user: User, db: State) -> List<Cover> {
  claim if succeeds { are_covers_of(db, user, db.books_kept_by(user), result) }

  db.books_kept_by(user).map(id => cover(db, user, id))
}

// The books that the surveyor has issued, newest first, for one loop or for all of them.
export query issued(staff: Staff, db: State, loop_id: Text?) -> List<Cover> {
  claim if succeeds {
    are_covers_of(db, User.of_staff(staff), db.books_issued_by(staff, loop_id), result)
  }

  db.books_issued_by(staff, loop_id).map(id => cover(db, User.of_staff(staff), id))
}

pub fn cover(db: State, user: User, id: Str) -> Cover {
  claim succeeds == db.may_open(user.id, user.role, id)
  claim if succeeds {
    is_short_form(result.outcome, db.report(user.id, user.role, id))
  }

  // The name comes from nowhere but its trainee's row, which rules.stet fixes at the first entry.
  claim if succeeds and db.open_book(user.id, user.role, id) returns opened {
    result.trainee == (db.names.row(opened.0.trainee_id) else "A former invitee")
  }

  (written, _) = db.open_book(user.id, user.role, id)
  Cover {
    id,
    loop_id: written.loop_id,
    title: db.course_of(written).title,
    trainee_id: written.trainee_id,
    trainee: name_of(db, written.trainee_id),
    surveyor: name_of(db, written.surveyor_id),
    status: status_of(written),
    legs_measured: written.finished_count(),
    leg_count: written.leg_count,
    correction_count: written.correction_count(),
    entry_count: written.entries.size,
    due: written.due,
    last_written: written.entries.last()?.at else written.issued,
    outcome: db.report(user.id, user.role, id).map(found => Outcome {
      closing_error: found.closing_error,
      closes: found.closes,
      legs_outside: List
        .filled_by(found.legs.size, leg => Int(leg))
        .filter(leg => not found.legs[leg].is_within),
    }),
  }
}

fn status_of(written: Book) -> Status {
  match written.stage() {
    :measuring => if written.entries.is_empty() { :blank } else { :measuring }
    :signed => :signed
    :remeasuring(_) => :remeasuring
    :accepted => :accepted
  }
}
