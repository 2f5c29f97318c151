// Two loops are *related* if they're one surveyor's, and have two points that match in name and
// height. The page says that they "share heights", since signing for one shows heights for the
// other. Only their surveyor is told.
part of state

// A book for a loop that's related to the one at hand.
pub data RelatedBook { key id: Text, trainee_id: Text, title: Text, first_signed: Moment? }

// The claims here go by this. `are_related` is the code that runs.
spec fn State.related_by_definition(self, surveyor_id: Str, loop_id: Str, other_id: Str) -> Bool {
  loop_id != other_id
    and @own_plan(surveyor_id, loop_id) returns one
    and @own_plan(surveyor_id, other_id) returns other
    and one.matches_at_two_points(other)
}

// Whether each is a saved book, with its own trainee, title and first signature.
spec fn State.are_as_saved(self, related: [RelatedBook]) -> Bool {
  every listed in related {
    @books.row(listed.id) is some(held)
      and @loops.row(held.loop_id) is some(assigned)
      and (listed.trainee_id, listed.first_signed) == (held.trainee_id, held.first_signed())
      and listed.title == assigned.course.title
  }
}

fn State.are_related(self, surveyor_id: Str, loop_id: Str, other_id: Str) -> Bool {
  claim result == @related_by_definition(surveyor_id, loop_id, other_id)

  if loop_id == other_id { return false }

  // These only fail for a loop that isn't theirs.
  one = @own_plan(surveyor_id, loop_id) catch _ { return false }
  other = @own_plan(surveyor_id, other_id) catch _ { return false }
  one.matches_at_two_points(other)
}

fn State.related_books(self, ids: [Text]) -> List<RelatedBook> {
  claim @are_as_saved(result)
  claim every id: Text {
    (any listed in result { listed.id == id }) == ids.has(id)
  }

  ids.map(id => {
    held = @books.get(id) else panic("it was just listed")
    title = @course_of(held).title
    RelatedBook { id, trainee_id: held.trainee_id, title, first_signed: held.first_signed() }
  })
}

// The same trainee's books for loops that are related to this book's, newest first.
pub fn State.related_to_book(self, user_id: Str, rank: Int, id: Str) -> List<RelatedBook> {
  claim succeeds == @may_open(user_id, rank, id)
  claim if succeeds { @are_as_saved(result) }
  claim if succeeds and @books.row(id)?.trainee_id == user_id { result.is_empty() }
  claim if succeeds and @books.row(id) is some(opened) and opened.trainee_id != user_id {
    every other_id: Text {
      (any listed in result { listed.id == other_id })
        == (@books.row(other_id) is some(held)
          and held.trainee_id == opened.trainee_id
          and @related_by_definition(user_id, opened.loop_id, held.loop_id))
    }
  }

  (written, hand) = @open_book(user_id, rank, id)
  if hand is :trainee { return [] }
  kept = @books.all_with_key(it => it.trainee, written.trainee_id).reversed().keys()
  @related_books(
    kept.filter(
      other_id => @books.get(other_id) is some(held)
        and @are_related(user_id, written.loop_id, held.loop_id)
    )
  )
}

// Everyone's books for loops that are related to this one.
pub fn State.related_to_loop(self, staff: Staff, loop_id: Str) -> List<RelatedBook> {
  claim @are_as_saved(result)
  claim every id: Text {
    (any listed in result { listed.id == id })
      == (@books.row(id) is some(held) and @related_by_definition(staff.id, loop_id, held.loop_id))
  }

  own = @loops.all_with_key(it => it.surveyor, staff.id).keys()
  related_ids = own.filter(other_id => @are_related(staff.id, loop_id, other_id))
  prove every other_id: Text {
    related_ids.has(other_id) == @related_by_definition(staff.id, loop_id, other_id)
  }

  @related_books(@books_for(related_ids))
}

// Gives the ids of all the books for these loops.
fn State.books_for(self, loop_ids: [Text]) -> List<Text> {
  claim every id: Text {
    result.has(id) == (@books.row(id) is some(held) and loop_ids.has(held.loop_id))
  }

  var ids = List<Text>()
  for loop_id in loop_ids {
    ids.append(@books.all_with_key(it => it.loop_id, loop_id).keys())
  }

  ids
}
