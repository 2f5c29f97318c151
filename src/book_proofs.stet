// What is true of every book, whatever has been written in it. Nothing calls these functions.
import ../share/measures { Side }
import ../share/runs { Ink }
import ./book { Book, Correction, Entry, inks_written, newest_ink, Order, RunShape, Setup, shape }
import ./course { Remark }

spec fn adds(before: Book, entry: Entry, after: Book) -> Bool {
  after.entries == before.entries + [entry]
}

// An entry adds its reading below those that were there, in the leg's current run, and takes none
// away from any run.
pub proof fn old_readings_stay_visible(
  before: Book,
  entry: Entry,
  after: Book,
  leg: Int,
  run: Int,
  setup: Int,
  side: Side,
) {
  require adds(before, entry, after)

  spec was = inks_written(before.entries, leg, run, setup, side)
  claim inks_written(after.entries, leg, run, setup, side)
    == if run == shape(after.entries, leg).crossed_out.size
        and newest_ink(after.entries, leg, setup, side) is some(ink) {
          was + [ink]
        } else {
          was
        }
}

// No reading that a book takes is left off the page.
pub proof fn new_readings_are_shown(before: Book, entry: Entry, after: Book) {
  require adds(before, entry, after) and before.refusal(entry.mark) is none
  claim if entry.mark is :setup(setup) {
    after.runs(setup.leg).current.lines.last() is some(line)
      and line.back == [Ink { reading: setup.back, at: entry.at, reason: none }]
      and line.fore == [Ink { reading: setup.fore, at: entry.at, reason: none }]
  }

  claim if entry.mark is :correction(fix) {
    after.runs(fix.leg).current.lines.get(fix.setup) is some(line)
      and line.inks(fix.side).last()
        == Ink { reading: fix.reading, at: entry.at, reason: fix.reason }
  }
}

// A run is crossed out whole, goes below the earlier ones, and never changes again.
pub proof fn runs_are_crossed_out_whole(before: Book, entry: Entry, after: Book, leg: Int) {
  require adds(before, entry, after)

  spec (was, now) = (shape(before.entries, leg), shape(after.entries, leg))
  claim now.crossed_out == was.crossed_out
    or now.crossed_out
      == was.crossed_out + [RunShape { ..was.current, reason: entry.mark.reason() }]
  claim now.crossed_out.size > was.crossed_out.size or now.current.setups >= was.current.setups
}

// Whether the leg has the same runs, with the same readings, in both.
spec fn leaves_leg(before: Book, after: Book, leg: Int) -> Bool {
  after.runs(leg) == before.runs(leg)
}

// A fresh start may stand in for any correction, and counts as one. It leaves its leg unfinished,
// with no current setup, and every other leg as it was.
pub proof fn a_leg_can_be_started_again(
  before: Book,
  fix: Correction,
  entry: Entry,
  after: Book,
  other_leg: Int,
) {
  require adds(before, entry, after)
  claim if entry.mark is :fresh_start(start) {
    (if fix.leg == start.leg and before.refusal(:correction(fix)) is none {
      before.refusal(entry.mark) is none
    })
      and after.correction_count() == before.correction_count() + 1
      and shape(after.entries, start.leg).current == RunShape { setups: 0, is_finished: false }
      and (other_leg == start.leg or leaves_leg(before, after, other_leg))
  }
}

// Until a first signature, a setup is only taken for the first unfinished leg.
pub proof fn legs_are_measured_in_order(before: Book, setup: Setup, earlier_leg: Int) {
  claim if before.stage() is :measuring and before.refusal(:setup(setup)) is none {
    0 <= setup.leg < before.leg_count
      and not shape(before.entries, setup.leg).current.is_finished
      and if 0 <= earlier_leg < setup.leg { shape(before.entries, earlier_leg).current.is_finished }
  }
}

// The owed leg may go to a change point exactly when that leaves a 20th setup for the mark.
pub proof fn a_run_has_up_to_20_setups(before: Book, entry: Entry, after: Book) {
  require adds(before, entry, after)
  claim if entry.mark is :setup(setup) and setup.to is :change_point {
    (before.refusal(entry.mark) is none)
      == (before.next_leg() == setup.leg and shape(after.entries, setup.leg).current.setups < 20)
  }
}

pub proof fn a_surveyor_writes_no_readings(before: Book, entry: Entry, after: Book, leg: Int) {
  require adds(before, entry, after)
  claim if entry.mark.hand() is :surveyor { leaves_leg(before, after, leg) }
}

pub proof fn a_signed_book_takes_no_readings(before: Book, entry: Entry, after: Book, leg: Int) {
  require adds(before, entry, after)
  claim if before.is_signed() and before.refusal(entry.mark) is none {
    leaves_leg(before, after, leg)
  }
}

// The order stands until the next signature, and until then no other leg's readings can change.
pub proof fn an_order_opens_one_leg(before: Book, entry: Entry, after: Book, leg: Int) {
  require adds(before, entry, after)
  claim if before.stage() is :remeasuring(order) and before.refusal(entry.mark) is none {
    (leg == order.leg or leaves_leg(before, after, leg))
      and (entry.mark is :signature(_) or after.stage() == before.stage())
  }
}

pub proof fn an_order_is_answered_by_a_setup(before: Book, entry: Entry, after: Book, next: Entry) {
  require adds(before, entry, after)
  claim if entry.mark is :order(order) { after.stage() == :remeasuring(order) }
  claim if entry.mark is :order(order) and after.refusal(next.mark) is none {
    next.mark is :setup(setup) and setup.leg == order.leg
  }
}

// So nothing that a surveyor writes can make an unsigned book count as signed.
pub proof fn only_a_signature_signs(before: Book, entry: Entry, after: Book) {
  require adds(before, entry, after)
  claim if before.refusal(entry.mark) is none and not before.is_signed() {
    after.is_signed() == (entry.mark is :signature(_))
  }
}

// A trainee can sign a first time exactly when every leg is finished.
pub proof fn a_whole_book_can_be_signed(before: Book, remark: Remark) {
  claim if before.stage() is :measuring {
    (before.refusal(:signature(remark)) is none)
      == every leg in 0..before.leg_count { shape(before.entries, leg).current.is_finished }
  }
}

// That goes for a later signature too.
pub proof fn no_book_is_signed_with_a_gap(before: Book, remark: Remark, leg: Int) {
  claim if before.refusal(:signature(remark)) is none and 0 <= leg < before.leg_count {
    shape(before.entries, leg).current.is_finished
  }
}

// A correction crosses out a different reading. A setup, which needs no reason, only does so by
// order.
pub proof fn readings_are_replaced_openly(before: Book, entry: Entry) {
  require before.refusal(entry.mark) is none
  claim if entry.mark is :correction(fix) {
    before.current(fix.leg, fix.setup, fix.side) is some(was) and was != fix.reading
  }

  claim if entry.mark is :setup(setup) and shape(before.entries, setup.leg).current.is_finished {
    before.entries.last()?.mark is some(:order(order)) and order.leg == setup.leg
  }
}

// A review before the signature would hint at the result. After it, any leg may be ordered again.
pub proof fn just_a_signed_book_is_reviewed(before: Book, order: Order, remark: Remark) {
  spec awaits_review = before.stage() is :signed
  claim (before.refusal(:acceptance(remark)) is none) == awaits_review
  claim (before.refusal(:order(order)) is none)
    == (awaits_review and 0 <= order.leg < before.leg_count)
}

// A trainee is never stuck, however many corrections they've made. They can take the leg that's
// owed to its mark with any readings, and can sign once none is owed.
pub proof fn a_book_can_be_finished(before: Book, setup: Setup, remark: Remark) {
  claim if before.next_leg() == setup.leg and setup.to is :mark {
    before.refusal(:setup(setup)) is none
  }

  claim if not before.is_signed()
      and before.next_leg() is none
      and before.first_unfinished() is none {
    before.refusal(:signature(remark)) is none
  }
}

// The proofs above and in access.stet go by `is_signed`, so this ties it to the entries themselves.
pub proof fn signed_means_what_it_says(written: Book) {
  claim if written.entries.is_empty() { not written.is_signed() }
  claim if written.entries.last()?.mark is some(:order(_)) { not written.is_signed() }
  claim if written.entries.last()?.mark is some(:signature(_) | :acceptance(_)) {
    written.is_signed()
  }
}

pub proof fn an_accepted_book_takes_nothing(written: Book, entry: Entry) {
  claim if written.entries.last()?.mark is some(:acceptance(_)) {
    written.refusal(entry.mark) is not none
  }
}
