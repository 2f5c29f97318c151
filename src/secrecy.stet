// The proofs that the reference heights and the closing error stay hidden until a trainee signs.
// Nothing calls these.
part of state

// Asks for a book twice, with any other heights saved for any loop in between. Unless the book is
// for that loop, and the user has signed it or is its surveyor, they get just the same reply or the
// same refusal. This leaves out the related books that a book's surveyor is sent, since
// `related_to_book` claims exactly what those are.
pub fn heights_make_no_difference(
  edit db: State,
  user: User,
  id: Text,
  loop_id: Text,
  take other_heights: Private<List<Height>>,
) -> ProofOnly<Bool> fails nothing {
  claim result

  if db.books.get(id) is some(written) and written.loop_id == loop_id {
    is_theirs_and_signed = written.trainee_id == user.id and written.is_signed()
    if is_theirs_and_signed or written.surveyor_id == user.id { return proof_only(true) }
  }

  is_surveyor =
    db.books.get(id) is some(held) and held.surveyor_id == user.id and held.trainee_id != user.id
  before = reply(() => without_related_if(is_surveyor, books.one(user, db, id)))
  db.heights.put(loop_id, other_heights)
  after = reply(() => without_related_if(is_surveyor, books.one(user, db, id)))
  proof_only(identical(before, after))
}

fn without_related_if(is_left_out: Bool, take opened: OpenBook) -> OpenBook {
  if is_left_out { OpenBook { ..opened, related: [] } } else { opened }
}

// The closing error doesn't depend on the heights, so it needs a proof of its own. A trainee asks
// for their unsigned book twice, with any other numbers for its readings in between. The replies
// differ only in the readings themselves, so they have no sum, no rise and no hint of one.
pub fn readings_are_never_added_up(
  edit db: State,
  user: User,
  id: Text,
  take other: Book,
) -> ProofOnly<Bool> fails nothing {
  proved require db.books.row(id) is some(held) and held.is_like(other)
  claim result

  written = db.books.get(id) else return proof_only(true)
  if written.trainee_id != user.id or written.is_signed() { return proof_only(true) }
  proof book.alike_books_stand_alike(written, other)

  before = books.one(user, db, id) catch _ { return proof_only(false) }
  db.books.put(id, other)
  after = books.one(user, db, id) catch _ { return proof_only(false) }
  proof_only(differ_only_in_readings(before, after))
}

// This names only what may differ, so it covers any field that's added later.
spec fn differ_only_in_readings(one: OpenBook, other: OpenBook) -> Bool {
  OpenBook { ..one, legs: other.legs, entries: other.entries } == other
    and book.are_alike(one.entries, other.entries)
    and one.legs.size == other.legs.size
    and every leg, shown in one.legs {
      OpenLeg { ..shown, runs: other.legs[leg].runs } == other.legs[leg]
        and book.are_alike_runs(shown.runs, other.legs[leg].runs)
    }
}

type Reply<T, E> = sent(T) | refused(E)

fn reply<T, E>(ask: fn() -> T fails E) -> Reply<T, E> {
  :sent(ask() catch refusal { return :refused(refusal) })
}
