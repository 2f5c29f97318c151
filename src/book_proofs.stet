// What is true of every book, whatever has been written in it. Nothing calls these functions.
import ../share/measures { Side }
import ./book { Book, Entry, Order, Setup }
import ./course { Remark }

spec fn adds(before: Book, entry: Entry, after: Book) -> Bool {
  after.entries == before.entries + [entry]
}

// An entry adds its reading below those that were there, and takes none away.
pub proof fn old_readings_stay_visible(
  before: Book,
  entry: Entry,
  after: Book,
  leg: Int,
  side: Side,
) {
  require adds(before, entry, after)

  spec (was, now) = (before.inks(leg, side), after.inks(leg, side))
  claim if entry.mark.reading(leg, side) is some(reading) {
    now.size == was.size + 1
      and now[..was.size] == was
      and (now[was.size].reading, now[was.size].at) == (reading, entry.at)
      and if entry.mark is :correction(fix) {
        now[was.size].reason == Text(fix.reason)
      } else {
        now[was.size].reason is none
      }
  } else {
    now == was
  }
}

pub proof fn a_surveyor_writes_no_readings(entry: Entry, leg: Int, side: Side) {
  claim if entry.mark.hand() is :surveyor { entry.mark.reading(leg, side) is none }
}

pub proof fn a_signed_book_takes_no_readings(before: Book, entry: Entry, leg: Int, side: Side) {
  claim if before.is_signed() and before.refusal(entry.mark) is none {
    entry.mark.reading(leg, side) is none
  }
}

// The order stands until the next signature, and until then no other leg's readings can change.
pub proof fn an_order_opens_one_leg(before: Book, entry: Entry, after: Book, leg: Int, side: Side) {
  require adds(before, entry, after)
  claim if before.stage() is :remeasuring(order) and before.refusal(entry.mark) is none {
    (leg == order.leg or entry.mark.reading(leg, side) is none)
      and (entry.mark is :signature(_) or after.stage() == before.stage())
  }
}

pub proof fn an_order_is_answered_by_a_setup(before: Book, entry: Entry, after: Book, next: Entry) {
  require adds(before, entry, after)
  claim if entry.mark is :order(order) { after.stage() == :remeasuring(order) }
  claim if entry.mark is :order(order) and after.refusal(next.mark) is none {
    next.mark is :setup(setup) and setup.leg == order.leg
  }
}

// So nothing that a surveyor writes can make an unsigned book count as signed.
pub proof fn only_a_signature_signs(before: Book, entry: Entry, after: Book) {
  require adds(before, entry, after)
  claim if before.refusal(entry.mark) is none and not before.is_signed() {
    after.is_signed() == (entry.mark is :signature(_))
  }
}

// A trainee can sign a first time exactly when every leg has both of its readings.
pub proof fn a_whole_book_can_be_signed(before: Book, remark: Remark) {
  claim if before.stage() is :measuring {
    (before.refusal(:signature(remark)) is none) == every leg in 0..before.leg_count {
      before.current(leg, :back) is not none and before.current(leg, :fore) is not none
    }
  }
}

// That goes for a later signature too.
pub proof fn no_book_is_signed_with_a_gap(before: Book, remark: Remark, leg: Int, side: Side) {
  claim if before.refusal(:signature(remark)) is none and 0 <= leg < before.leg_count {
    before.current(leg, side) is not none
  }
}

// A correction crosses out a different reading. A setup, which needs no reason, only does so by
// order.
pub proof fn readings_are_replaced_openly(before: Book, entry: Entry) {
  require before.refusal(entry.mark) is none
  claim if entry.mark is :correction(fix) {
    before.current(fix.leg, fix.side) is some(was) and was != fix.reading
  }

  claim if entry.mark is :setup(setup)
      and before.current(setup.leg, :back) is not none
      and before.current(setup.leg, :fore) is not none {
    before.entries.last()?.mark is some(:order(order)) and order.leg == setup.leg
  }
}

// A review before the signature would hint at the result. After it, any leg may be ordered again.
pub proof fn just_a_signed_book_is_reviewed(before: Book, order: Order, remark: Remark) {
  spec awaits_review = before.stage() is :signed
  claim (before.refusal(:acceptance(remark)) is none) == awaits_review
  claim (before.refusal(:order(order)) is none)
    == (awaits_review and 0 <= order.leg < before.leg_count)
}

// A trainee is never stuck, however many corrections they've made. They can write any readings for
// the leg that's owed, and can sign once none is.
pub proof fn a_book_can_be_finished(before: Book, setup: Setup, remark: Remark) {
  claim if before.next_leg() == setup.leg { before.refusal(:setup(setup)) is none }
  claim if not before.is_signed()
      and before.next_leg() is none
      and before.first_unmeasured() is none {
    before.refusal(:signature(remark)) is none
  }
}

// The proofs above and in access.stet go by `is_signed`, so this ties it to the entries themselves.
pub proof fn signed_means_what_it_says(written: Book) {
  claim if written.entries.is_empty() { not written.is_signed() }
  claim if written.entries.last()?.mark is some(:order(_)) { not written.is_signed() }
  claim if written.entries.last()?.mark is some(:signature(_) | :acceptance(_)) {
    written.is_signed()
  }
}

pub proof fn an_accepted_book_takes_nothing(written: Book, entry: Entry) {
  claim if written.entries.last()?.mark is some(:acceptance(_)) {
    written.refusal(entry.mark) is not none
  }
}
