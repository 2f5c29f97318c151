// Two books are alike if they differ only in the numbers that were read from the staff. This proves
// that nothing else about a book depends on those numbers, which secrecy.stet needs.
part of book

// The same entry, with each reading blotted out.
fn Entry.blotted(self) -> Entry {
  mark: Mark = match @mark {
    :setup(setup) => :setup(Setup { ..setup, back: 0, fore: 0 })
    :correction(fix) => :correction(Correction { ..fix, reading: 0 })
    else => @mark
  }

  Entry { ..self, mark }
}

pub spec fn are_alike(some_entries: [Entry], others: [Entry]) -> Bool {
  some_entries.size == others.size
    and every i in 0..others.size { some_entries[i].blotted() == others[i].blotted() }
}

spec fn are_alike_inks(inks: [Ink], others: [Ink]) -> Bool {
  inks.size == others.size and every i in 0..others.size {
    Ink { ..inks[i], reading: 0 } == Ink { ..others[i], reading: 0 }
  }
}

// Each of these names only what may differ, so it covers any field that's added later.
spec fn is_alike_run(one: Run, other: Run) -> Bool {
  Run { ..one, lines: other.lines } == other
    and one.lines.size == other.lines.size
    and every setup, line in one.lines {
      Line { ..line, back: other.lines[setup].back, fore: other.lines[setup].fore }
          == other.lines[setup]
        and are_alike_inks(line.back, other.lines[setup].back)
        and are_alike_inks(line.fore, other.lines[setup].fore)
    }
}

pub spec fn are_alike_runs(one: Runs, other: Runs) -> Bool {
  Runs { ..one, crossed_out: other.crossed_out, current: other.current } == other
    and is_alike_run(one.current, other.current)
    and one.crossed_out.size == other.crossed_out.size
    and every run, crossed in one.crossed_out { is_alike_run(crossed, other.crossed_out[run]) }
}

pub spec fn Book.is_like(self, other: Book) -> Bool {
  Book { ..self, entries: other.entries } == other and are_alike(@entries, other.entries)
}

proof fn same_shape(entries: [Entry], others: [Entry], leg: Int) {
  require are_alike(entries, others)
  claim shape(entries, leg) == shape(others, leg)

  if entries.size > 0 {
    same_shape(entries[..entries.size - 1], others[..others.size - 1], leg)
  }
}

proof fn same_places(
  entries: [Entry],
  others: [Entry],
  leg: Int,
  run: Int,
  setup: Int,
  side: Side,
) {
  require are_alike(entries, others)
  claim are_alike_inks(
    inks_written(entries, leg, run, setup, side),
    inks_written(others, leg, run, setup, side),
  )

  same_shape(entries, others, leg)
  if entries.size > 0 {
    same_places(entries[..entries.size - 1], others[..others.size - 1], leg, run, setup, side)
  }
}

proof fn same_runs(one: Book, other: Book, leg: Int) {
  require one.is_like(other)
  claim are_alike_runs(one.runs(leg), other.runs(leg))

  same_shape(one.entries, other.entries, leg)
  prove every run: Int {
    every setup: Int {
      every side: Side {
        are_alike_inks(
          inks_written(one.entries, leg, run, setup, side),
          inks_written(other.entries, leg, run, setup, side),
        )
      }
    }
  } by {
    same_places(one.entries, other.entries, leg, run, setup, side)
  }
}

proof fn same_steps(entries: [Entry], others: [Entry]) {
  require are_alike(entries, others)
  claim entries.filter_map(entry => entry.mark.stage_begun())
    == others.filter_map(entry => entry.mark.stage_begun())
  claim entries.count(entry => entry.mark is :correction(_) | :fresh_start(_))
    == others.count(entry => entry.mark is :correction(_) | :fresh_start(_))

  if entries.size > 0 {
    same_steps(entries[..entries.size - 1], others[..others.size - 1])
  }
}

pub proof fn alike_books_stand_alike(one: Book, other: Book) {
  require one.is_like(other)
  claim one.stage() == other.stage()
  claim one.correction_count() == other.correction_count()
  claim every leg: Int { are_alike_runs(one.runs(leg), other.runs(leg)) }
  claim one.first_unfinished() == other.first_unfinished()
  claim one.finished_count() == other.finished_count()
  claim one.next_leg() == other.next_leg()
  claim every leg: Int { one.correction_refusal(leg) == other.correction_refusal(leg) }
  claim one.signature_refusal() == other.signature_refusal()

  same_steps(one.entries, other.entries)
  prove every leg: Int { are_alike_runs(one.runs(leg), other.runs(leg)) } by {
    same_runs(one, other, leg)
  }
}

// No refusal hints at how the loop closes. Apart from a correction that changes nothing, alike
// books give the same answer to alike entries.
pub proof fn refusals_ignore_the_numbers(one: Book, other: Book, entry: Entry, other_entry: Entry) {
  require one.is_like(other) and entry.blotted() == other_entry.blotted()
  claim one.refusal(entry.mark) == other.refusal(other_entry.mark)
    or one.already_has(entry.mark)
    or other.already_has(other_entry.mark)

  alike_books_stand_alike(one, other)
}

spec fn Book.already_has(self, mark: Mark) -> Bool {
  mark is :correction(fix) and @current(fix.leg, fix.setup, fix.side) == fix.reading
}
