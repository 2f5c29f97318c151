// The rules about saved data. They run after every change, whichever mutation made it, and if one
// is broken then nothing is saved. state.tests breaks each on purpose.
part of state

pub State is saved_state.Stored {
  keeps_members = true
  keeps_jobs = true
  staff_role = Role.surveyor.rank()  // The lowest rank for an export that takes `Staff`.

  fn rules(before: State, after: State, edit tx: saved_state.Tx) {
    State { names, loops, heights, books } = after
    is_surveyor = tx.role >= Role.surveyor.rank()

    only_own_name = names.all_changes(before.names, (member_id, _, _) => member_id == tx.user_id)
    tx.guard_rule("only a surveyor can set someone else's name", only_own_name or is_surveyor)

    only_own_loops = loops.all_old_rows(before.loops, row => row.surveyor_id == tx.user_id)
      and loops.all_new_values(
        before.loops,
        row => row.surveyor_id,
        id => id == tx.user_id and is_surveyor,
      )
    tx.guard_rule("only a surveyor has loops, and only they can change them", only_own_loops)

    only_own_heights = heights.all_changes(before.heights, (id, _, _) => {
      (before.loops.get(id) else loops.get(id))?.surveyor_id == tx.user_id
    })

    tx.guard_rule("only a loop's surveyor sets its heights", only_own_heights)

    loops_are_fixed = loops.all_changes(
      before.loops,
      (id, old_loop, _) => old_loop is none or not before.has_books(id),
    )
      and heights.all_changes(
        before.heights,
        (id, old_row, _) => old_row is none or not before.has_books(id),
      )
    tx.guard_rule("a loop and its heights don't change once it has a book", loops_are_fixed)

    issued_fairly = books.all_changes(before.books, (_, old_book, new_book) => {
      if old_book is not none { return true }
      blank = new_book else return true
      blank.entries.is_empty()
        and blank.surveyor_id == tx.user_id
        and blank.trainee_id != tx.user_id
        and loops.get(blank.loop_id) is some(assigned)
        and assigned.surveyor_id == tx.user_id
        and assigned.course.points.size == blank.leg_count
    })

    tx.guard_rule("a loop's surveyor issues its books, blank, to other people", issued_fairly)

    is_in_ink = books.all_changes(before.books, (_, old_book, new_book) => {
      was = old_book else return true
      now = new_book else return was.entries.is_empty() and was.surveyor_id == tx.user_id
      adds_one_entry(was, now)
    })

    tx.guard_rule("nothing in a book is ever changed or removed", is_in_ink)

    in_own_hand = books.all_changes(before.books, (_, old_book, new_book) => {
      (some(was), some(entry)) = (old_book, new_book?.entries.last()) else return true
      entry.at == tx.now
        and tx.user_id == match entry.mark {
          :setup(_) | :correction(_) | :signature(_) => was.trainee_id
          :order(_) | :acceptance(_) => was.surveyor_id
        }
    })

    tx.guard_rule("only its owner measures and signs, and only its surveyor reviews", in_own_hand)

    in_turn = books.all_changes(before.books, (_, old_book, new_book) => {
      (some(was), some(entry)) = (old_book, new_book?.entries.last()) else return true
      was.refusal(entry.mark) is none
    })

    tx.guard_rule("a book only takes the entries that its stage allows", in_turn)
  }
}

fn State.has_books(self, loop_id: Str) -> Bool { @books.count_by(it => it.loop_id, loop_id) > 0 }

// Whether `now` is `was` with one more entry at the end, and is otherwise the same.
fn adds_one_entry(was: Book, now: Book) -> Bool {
  now.entries.size == was.entries.size + 1
    and now.entries[..was.entries.size] == was.entries
    and Book { ..now, entries: was.entries } == was
}
