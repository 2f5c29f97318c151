// Two books are alike if they differ only in the numbers that were read from the staff. This proves
// that nothing else about a book depends on those numbers, which secrecy.stet needs.
part of book

// The same entry, with each reading blotted out.
fn Entry.blotted(self) -> Entry {
  mark: Mark = match @mark {
    :setup(setup) => :setup(Setup { ..setup, back: 0, fore: 0 })
    :correction(fix) => :correction(Correction { ..fix, reading: 0 })
    else => @mark
  }

  Entry { ..self, mark }
}

pub spec fn are_alike(some_entries: [Entry], others: [Entry]) -> Bool {
  some_entries.size == others.size
    and every i in 0..others.size { some_entries[i].blotted() == others[i].blotted() }
}

pub spec fn are_alike_inks(inks: [Ink], others: [Ink]) -> Bool {
  inks.size == others.size and every i in 0..others.size {
    Ink { ..inks[i], reading: 0 } == Ink { ..others[i], reading: 0 }
  }
}

pub spec fn Book.is_like(self, other: Book) -> Bool {
  Book { ..self, entries: other.entries } == other and are_alike(@entries, other.entries)
}

proof fn same_places(entries: [Entry], others: [Entry], leg: Int, side: Side) {
  require are_alike(entries, others)
  claim are_alike_inks(
    entries.filter_map(entry => entry.ink(leg, side)),
    others.filter_map(entry => entry.ink(leg, side)),
  )

  if entries.size > 0 {
    same_places(entries[..entries.size - 1], others[..others.size - 1], leg, side)
  }
}

proof fn same_steps(entries: [Entry], others: [Entry]) {
  require are_alike(entries, others)
  claim entries.filter_map(entry => entry.mark.stage_begun())
    == others.filter_map(entry => entry.mark.stage_begun())
  claim entries.count(entry => entry.mark is :correction(_))
    == others.count(entry => entry.mark is :correction(_))

  if entries.size > 0 {
    same_steps(entries[..entries.size - 1], others[..others.size - 1])
  }
}

pub proof fn alike_books_stand_alike(one: Book, other: Book) {
  require one.is_like(other)
  claim one.stage() == other.stage()
  claim one.correction_count() == other.correction_count()
  claim every leg: Int {
    every side: Side { are_alike_inks(one.inks(leg, side), other.inks(leg, side)) }
  }

  claim every leg: Int { one.is_measured(leg) == other.is_measured(leg) }
  claim one.first_unmeasured() == other.first_unmeasured()
  claim one.next_leg() == other.next_leg()
  claim every leg: Int { one.correction_refusal(leg) == other.correction_refusal(leg) }
  claim one.signature_refusal() == other.signature_refusal()

  same_steps(one.entries, other.entries)
  prove every leg: Int {
    every side: Side { are_alike_inks(one.inks(leg, side), other.inks(leg, side)) }
  } by {
    same_places(one.entries, other.entries, leg, side)
  }
}

// No refusal hints at how the loop closes. Apart from a correction that changes nothing, alike
// books give the same answer to alike entries.
pub proof fn refusals_ignore_the_numbers(one: Book, other: Book, entry: Entry, other_entry: Entry) {
  require one.is_like(other) and entry.blotted() == other_entry.blotted()
  claim one.refusal(entry.mark) == other.refusal(other_entry.mark)
    or one.already_has(entry.mark)
    or other.already_has(other_entry.mark)

  alike_books_stand_alike(one, other)
}

spec fn Book.already_has(self, mark: Mark) -> Bool {
  mark is :correction(fix) and @current(fix.leg, fix.side) == fix.reading
}
