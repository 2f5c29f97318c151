// A surveyor assigns a loop by issuing a blank book for it.
import calls
import time
import server/backend { Staff, Tx }
import ./state { RelatedBook, State }

// The form warns of these. Repeating a loop is often deliberate, so `issue` doesn't refuse it.
export query related(staff: Staff, db: State, loop_id: Text) -> List<RelatedBook> {
  claim succeeds and result == db.related_to_loop(staff, loop_id)

  db.related_to_loop(staff, loop_id)
}

// Issues a book to each of these trainees, or else to none of them.
export mutation issue(
  _: Staff,
  edit db: State,
  edit tx: Tx,
  loop_id: Text,
  trainee_ids: List<Text>,
  due: time.Date?,
) {
  claim if succeeds {
    every trainee_id in trainee_ids { db.has_issued(loop_id, trainee_id, due) }
  }

  if trainee_ids.is_empty() {
    fail calls.invalid("Choose at least one trainee.", field: "trainee_ids")
  }

  // The server doesn't know the surveyor's time zone, so it goes by the one that's furthest behind.
  if due is some(day) and day < time.date(tx.now - 12h) {
    fail calls.invalid("That date has already passed.", field: "due")
  }

  db.add_books(edit tx, loop_id, trainee_ids, due)
}

export mutation withdraw(_: Staff, edit db: State, edit tx: Tx, id: Text) {
  db.remove_blank_book(tx, id)
}
