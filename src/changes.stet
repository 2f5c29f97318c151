// The only ways to change the private tables. Each finds its rows through access.stet, as the user
// whom the change is made for.
part of state

// ## Names

// Call this before a name is set or removed.
pub fn State.check_name_is_free(self, member_id: Str) {
  if @has_written(member_id) {
    fail error.conflict("This person has written in a book, so their name can't change.")
  }
}

// ## Loops

// Returns the new loop's id.
pub fn State.add_loop(edit self, edit tx: Tx, planned: Plan) -> Text {
  (shown, heights) = planned.split()
  id = tx.new_id()
  @loops.insert(id, Loop { surveyor_id: tx.user_id, course: shown })
  @heights.insert(id, Private(tx.user_id, heights))
  id
}

pub fn State.replace_loop(edit self, tx: Tx, id: Str, planned: Plan) {
  @check_loop_is_free(tx.user_id, id)
  (shown, heights) = planned.split()
  @loops.put(id, Loop { surveyor_id: tx.user_id, course: shown })
  @heights.put(id, Private(tx.user_id, heights))
}

pub fn State.remove_loop(edit self, tx: Tx, id: Str) {
  @check_loop_is_free(tx.user_id, id)
  @loops.remove(id)
  @heights.remove(id)
}

fn State.check_loop_is_free(self, surveyor_id: Str, id: Str) {
  _ = @own_loop(surveyor_id, id)
  if @books.count_by(it => it.loop_id, id) > 0 {
    fail calls.invalid("This loop has books, so it can't change. Make a copy of it instead.")
  }
}

// ## Books

// Whether the trainee has a book for this loop, which is due then.
pub spec fn State.has_issued(self, loop_id: Str, trainee_id: Str, due: time.Date?) -> Bool {
  any id: Text {
    @books.row(id) is some(held)
      and (held.loop_id, held.trainee_id, held.due) == (loop_id, trainee_id, due)
  }
}

pub fn State.add_books(edit self, edit tx: Tx, loop_id: Str, trainee_ids: [Text], due: time.Date?) {
  claim if succeeds {
    every trainee_id in trainee_ids { @has_issued(loop_id, trainee_id, due) }
  }

  for done, trainee_id in trainee_ids {
    invariant every i in 0..done { @has_issued(loop_id, trainee_ids[i], due) }

    // The books that were already there are left alone.
    invariant every id: Text {
      if (old @books).row(id) is some(held) {
        @books.row(id) is some(kept) and identical(kept, held)
      }
    }

    // Each new one is for this loop, and is its trainee's only book for it.
    invariant every id: Text {
      if (old @books).row(id) is none and @books.row(id) is some(added) {
        added.loop_id == loop_id and @count_of_books(loop_id, added.trainee_id) <= 1
      }
    }

    @add_book(edit tx, loop_id, trainee_id, due)
  }
}

// How many books this trainee has for this loop.
spec fn State.count_of_books(self, loop_id: Str, trainee_id: Str) -> Int {
  @books.rows_with(it => it.assignment, (Text(loop_id), Text(trainee_id))).size()
}

fn State.add_book(edit self, edit tx: Tx, loop_id: Str, trainee_id: Str, due: time.Date?) {
  claim if succeeds { @has_issued(loop_id, trainee_id, due) }
  claim if succeeds { (old self).count_of_books(loop_id, trainee_id) == 0 }
  claim if succeeds { @count_of_books(loop_id, trainee_id) <= 1 }
  claim every other: Text {
    if other != trainee_id {
      @count_of_books(loop_id, other) <= (old self).count_of_books(loop_id, other)
    }
  }

  leg_count = @own_loop(tx.user_id, loop_id).course.points.size
  if trainee_id == tx.user_id or not is_active_trainee(tx.members.get(trainee_id)) {
    fail calls.invalid("Someone whom you chose is no longer a trainee.", field: "trainee_ids")
  }

  if @books.count_by(it => it.assignment, (loop_id, trainee_id)) > 0 {
    name = @names.get(trainee_id) else "Someone"
    fail calls.invalid("{name} already has a book for this loop.", field: "trainee_ids")
  }

  blank = Book { loop_id, trainee_id, surveyor_id: tx.user_id, leg_count, issued: tx.now, due }
  @books.insert(tx.new_id(), blank)
}

fn is_active_trainee(found: members.Member?) -> Bool {
  found is some(member) and member.role == Role.trainee.rank() and not member.disabled
}

pub fn State.remove_blank_book(edit self, tx: Tx, id: Str) {
  (written, hand) = @open_book(tx.user_id, tx.role, id)
  if hand is not :surveyor {
    fail calls.forbidden("Only its surveyor can withdraw a book.")
  }

  if not written.entries.is_empty() {
    fail calls.invalid("This book has been written in, so it can't be withdrawn.")
  }

  @books.remove(id)
}

// Whether the book that was seen has gained just this mark, and no other book has changed.
pub spec fn State.has_saved(self, before: State, seen: Seen<Edition>, mark: Mark) -> Bool {
  @books.differs_only_at(before.books, seen.value.id)
    and before.books.row(seen.value.id) is some(was)
    and @books.row(seen.value.id) is some(now)
    and now.entries.size == was.entries.size + 1
    and now.entries.last()?.mark == mark
}

// Whether the mark is the user's to make, in its turn, in a book that they've seen all of. Any
// reason has to be legible.
pub spec fn State.may_write(self, tx: Tx, seen: Seen<Edition>, mark: Mark) -> Bool {
  @books.row(seen.value.id) is some(held)
    and held.refusal(mark) is none
    and held.entries.size == seen.value.entry_count
    and (if mark is :correction(fix) { is_legible(fix.reason) })
    and (if mark is :fresh_start(start) { is_legible(start.reason) })
    and (if mark is :order(order) { is_legible(order.reason) })
    and match mark {
      :setup(_) | :correction(_) | :fresh_start(_) | :signature(_) => tx.user_id == held.trainee_id
      :order(_) | :acceptance(_) => tx.user_id == held.surveyor_id
        and tx.user_id != held.trainee_id
        and tx.role >= Role.surveyor.rank()
    }
}

pub fn State.write(edit self, tx: Tx, seen: Seen<Edition>, mark: Mark) {
  claim succeeds == (old self).may_write(tx, seen, mark)
  claim if succeeds { @has_saved(old self, seen, mark) }

  id = seen.value.id
  var written = @book_to_write_in(tx.user_id, tx.role, id, mark)
  if written.refusal(mark) is some(why) { fail calls.invalid(why) }
  if mark.reason() is some(reason) { check_legible(reason, "reason") }
  seen.check_unchanged(written.edition(id))
  written.entries.push(Entry { at: tx.now, mark })
  @books.put(id, written)
}
