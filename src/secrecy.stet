// The proof that the reference heights stay hidden until a trainee signs. Nothing calls this.
part of state

// Asks for a book twice, with any other heights saved for any loop in between. Unless the book is
// signed, or the user is its surveyor, they get just the same reply or the same refusal.
pub fn heights_make_no_difference(
  edit db: State,
  user: User,
  id: Text,
  loop_id: Text,
  take other_heights: Private<List<Height>>,
) -> ProofOnly<Bool> fails nothing {
  claim result

  if db.books.get(id) is some(written) {
    is_theirs_and_signed = written.trainee_id == user.id and written.is_signed()
    if is_theirs_and_signed or written.surveyor_id == user.id { return proof_only(true) }
  }

  before = reply(() => books.one(user, db, id))
  db.heights.put(loop_id, other_heights)
  after = reply(() => books.one(user, db, id))
  proof_only(identical(before, after))
}

type Reply<T, E> = sent(T) | refused(E)

fn reply<T, E>(ask: fn() -> T fails E) -> Reply<T, E> {
  :sent(ask() catch refusal { return :refused(refusal) })
}
