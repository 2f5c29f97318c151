// The rules about saved data. They run after every change, whichever mutation made it, and if one
// is broken then nothing is saved. state.tests breaks each on purpose.
part of state

pub State is saved_state.Stored {
  keeps_members = true
  keeps_jobs = true
  staff_role = Role.surveyor.rank()  // The lowest rank for an export that takes `Staff`.

  // It's proved that no mutation breaks a rule that says `keeps_rule`.
  fn rules(before: State, after: State, edit tx: saved_state.Tx) {
    State { names, loops: _, heights: _, books } = after
    is_surveyor = tx.role >= Role.surveyor.rank()

    only_own_name = names.all_changes(before.names, (member_id, _, _) => member_id == tx.user_id)
    kept_names =
      tx.keeps_rule("only a surveyor can set someone else's name", only_own_name or is_surveyor)
    proved require kept_names

    // Otherwise a trainee could sign a book from a second account, and read the heights.
    kept_invitations = tx.keeps_rule(
      "only a surveyor adds a person",
      is_surveyor or names.all_changes(before.names, (_, was, _) => was is not none),
    )
    proved require kept_invitations

    // A book shows the name that's in this table.
    kept_names_in_ink = tx.keeps_rule(
      "whoever has written in a book keeps their name",
      names.all_changes(before.names, (member_id, _, _) => not after.has_written(member_id)),
    )
    proved require kept_names_in_ink

    kept_own_loops = tx.keeps_rule(
      "only a surveyor has loops, and only they can change them or their heights",
      changes_own_loops(before, after, tx.user_id, is_surveyor),
    )
    proved require kept_own_loops

    kept_loops_fixed = tx.keeps_rule(
      "a loop and its heights don't change once it has a book",
      leaves_assigned_loops(before, after),
    )
    proved require kept_loops_fixed

    kept_fair_issues = tx.keeps_rule(
      "a loop's surveyor issues its books, blank, to other people",
      books.all_changes(before.books, (_, was, now) => is_fair_issue(was, now, after, tx.user_id)),
    )
    proved require kept_fair_issues

    kept_in_ink = tx.keeps_rule(
      "nothing in a book is ever changed or removed",
      books.all_changes(before.books, (_, was, now) => is_in_ink(was, now, tx.user_id)),
    )
    proved require kept_in_ink

    kept_own_hands = tx.keeps_rule(
      "only its owner measures and signs, only its surveyor reviews, and neither picks the time",
      books.all_changes(before.books, (_, was, now) => is_own_hand(was, now, tx.user_id, tx.now)),
    )
    proved require kept_own_hands

    kept_in_turn = tx.keeps_rule(
      "a book only takes the entries that its stage allows",
      books.all_changes(before.books, (_, was, now) => is_in_turn(was, now)),
    )
    proved require kept_in_turn

    kept_legible = tx.keeps_rule(
      "each new reason, name and title has a visible letter or digit",
      adds_only_legible_text(before, after),
    )
    proved require kept_legible
  }

  // These are about all the rows, so a start tests them on any that another release has saved.
  fn invariants(before: State, after: State, edit checks: saved_state.Checks) {
    kept_one_book = checks.keeps_rule(
      "nobody has two books for one loop",
      after.books.all_new_values(
        before.books,
        held => (held.loop_id, held.trainee_id),
        ((loop_id, trainee_id)) => after.has_one_book_at_most(loop_id, trainee_id),
      ),
    )
    proved require kept_one_book

    // Otherwise a loop's books couldn't be opened, and all that's written in them would be lost.
    kept_heights = checks.keeps_rule(
      "a loop has heights, which are its surveyor's",
      after.loops.all_changes(before.loops, (id, _, _) => after.has_own_heights(id))
        and after.heights.all_changes(before.heights, (id, _, _) => after.has_own_heights(id)),
    )
    proved require kept_heights
  }
}

// ## Names

fn State.has_written(self, trainee_id: Str) -> Bool {
  claim result == any id: Text {
    @books.row(id) is some(held) and held.trainee_id == trainee_id and not held.entries.is_empty()
  }

  @books
    .all_with_key(it => it.trainee, trainee_id)
    .values()
    .any(held => not held.entries.is_empty())
}

// ## Loops

fn changes_own_loops(before: State, after: State, user_id: Str, is_surveyor: Bool) -> Bool {
  edits_own = after.loops.all_old_rows(before.loops, row => row.surveyor_id == user_id)
  adds_own = after.loops.all_new_values(
    before.loops,
    row => row.surveyor_id,
    id => id == user_id and is_surveyor,
  )
  sets_own_heights = after.heights.all_changes(before.heights, (id, _, _) => {
    (before.loops.get(id) else after.loops.get(id))?.surveyor_id == user_id
  })

  edits_own and adds_own and sets_own_heights
}

fn leaves_assigned_loops(before: State, after: State) -> Bool {
  after.loops.all_changes(before.loops, (id, was, _) => was is none or not before.has_books(id))
    and after.heights.all_changes(
      before.heights,
      (id, was, _) => was is none or not before.has_books(id),
    )
}

fn State.has_own_heights(self, loop_id: Str) -> Bool {
  @heights.get(loop_id)?.owner == @loops.get(loop_id)?.surveyor_id
}

fn State.has_books(self, loop_id: Str) -> Bool {
  // The mutations go by the same index, so only this would notice if it missed a book.
  claim every id: Text {
    if @books.row(id) is some(held) and held.loop_id == loop_id { result }
  }

  @books.count_by(it => it.loop_id, loop_id) > 0
}

// ## Assignments

spec fn State.is_book_of(self, id: Str, loop_id: Str, trainee_id: Str) -> Bool {
  @books.row(id) is some(held) and held.loop_id == loop_id and held.trainee_id == trainee_id
}

fn State.has_one_book_at_most(self, loop_id: Str, trainee_id: Str) -> Bool {
  // Issuing goes by the same index, so only this would notice if it missed a book.
  claim every one: Text {
    every other: Text {
      if @is_book_of(one, loop_id, trainee_id) and @is_book_of(other, loop_id, trainee_id) {
        one == other or not result
      }
    }
  }

  @books.count_by(it => it.assignment, (loop_id, trainee_id)) <= 1
}

// ## Books
// Each of these judges one book that has changed. `was` is none if it has just been issued, and
// `now` is none if it has just been removed.

fn is_fair_issue(was: Book?, now: Book?, after: State, user_id: Str) -> Bool {
  (none, some(issued)) = (was, now) else return true
  issued.entries.is_empty()
    and issued.surveyor_id == user_id
    and issued.trainee_id != user_id
    and after.loops.get(issued.loop_id) is some(assigned)
    and assigned.surveyor_id == user_id
    and assigned.course.points.size == issued.leg_count
}

// A book may gain one entry at its end, or be withdrawn while it's blank.
fn is_in_ink(was: Book?, now: Book?, user_id: Str) -> Bool {
  earlier = was else return true
  later = now else return earlier.entries.is_empty() and earlier.surveyor_id == user_id
  later.entries.size == earlier.entries.size + 1
    and later.entries[..earlier.entries.size] == earlier.entries
    and Book { ..later, entries: earlier.entries } == earlier
}

// This doesn't ask `Mark.hand`, as the mutations do, so that a mistake there would be caught.
fn is_own_hand(was: Book?, now: Book?, user_id: Str, time_saved: Moment) -> Bool {
  (some(earlier), some(entry)) = (was, now?.entries.last()) else return true
  writer_id = match entry.mark {
    :setup(_) | :correction(_) | :fresh_start(_) | :signature(_) => earlier.trainee_id
    :order(_) | :acceptance(_) => earlier.surveyor_id
  }

  user_id == writer_id and entry.at == time_saved
}

// book_proofs.stet says what follows from this.
fn is_in_turn(was: Book?, now: Book?) -> Bool {
  (some(earlier), some(entry)) = (was, now?.entries.last()) else return true
  earlier.refusal(entry.mark) is none
}

// ## Text

// What was saved before this rule stays as it is, so only new text is judged.
fn adds_only_legible_text(before: State, after: State) -> Bool {
  after.names.all_new_values(before.names, name => name, name => is_legible(name))
    and after.loops.all_new_values(before.loops, row => row.course.title, it => is_legible(it))
    and after.loops.all_new_values(
      before.loops,
      row => row.course.points,
      points => points.all(point => is_legible(point.name)),
    )
    and after.books.all_changes(before.books, (_, _, now) => gives_legible_reason(now))
}

// Only the last entry of a book that has changed is new.
fn gives_legible_reason(now: Book?) -> Bool {
  entry = now?.entries.last() else return true
  match entry.mark {
    :correction(fix) => is_legible(fix.reason)
    :fresh_start(start) => is_legible(start.reason)
    :order(order) => is_legible(order.reason)
    :setup(_) | :signature(_) | :acceptance(_) => true
  }
}
