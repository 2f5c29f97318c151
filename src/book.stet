// A field book is a list of entries that only grows. The current readings, the crossed-out ones
// and the book's stage are all read from that list, so they can't disagree with it.
part likeness

import time
import ../share/measures { max_points, min_points, Reading, Side }
import ./course { Remark }

// This keeps one book from growing without end. It doesn't count setups or signatures.
const max_corrections = 200

pub type Reason = Text
  where not it.is_blank() and it.char_count() <= 200, "Give a reason, in up to 200 characters."

pub data Setup { leg: Int, back: Reading, fore: Reading }
pub data Correction { leg: Int, side: Side, reading: Reading, reason: Reason }
pub data Order { leg: Int, reason: Reason }

pub type Mark =
  | setup(Setup)
  | correction(Correction)
  | signature(Remark)
  | order(Order)  // to measure one leg again
  | acceptance(Remark)

pub data Entry { at: Moment, mark: Mark }

// The two people who write in a book.
pub type Hand = trainee | surveyor

pub table Mark.hand(self) -> Hand {
  :setup(_) or :correction(_) or :signature(_) => :trainee
  :order(_) or :acceptance(_)                  => :surveyor
}

pub fn Mark.reason(self) -> Text? {
  match self {
    :correction(fix) => Text(fix.reason)
    :order(order) => Text(order.reason)
    :setup(_) | :signature(_) | :acceptance(_) => none
  }
}

pub data Book {
  loop_id: Text,
  trainee_id: Text,
  surveyor_id: Text,
  leg_count: Size,
  issued: Moment,
  due: time.Date?,
  entries: List<Entry> = [],
} where min_points <= leg_count <= max_points

// Since a book only grows, its count of entries says exactly what someone has seen of it.
pub data Edition { id: Text, entry_count: Int }

pub fn Book.edition(self, id: Str) -> Edition { Edition { id, entry_count: @entries.size } }

// ## Readings

// The reading that this mark writes in one place of the book, if any.
pub fn Mark.reading(self, leg: Int, side: Side) -> Reading? {
  // The code and the claims about it both call this, so only these would notice a mistake in it.
  claim if self is :setup(setup) {
    result
      == if setup.leg != leg {
        none
      } else if side is :fore {
        some(setup.fore)
      } else {
        some(setup.back)
      }
  }

  claim if self is :correction(fix) {
    result == if (fix.leg, fix.side) == (leg, side) { some(fix.reading) } else { none }
  }

  claim if self is not :setup(_) | :correction(_) { result is none }

  match self {
    :setup(setup) if setup.leg == leg => if side is :back { setup.back } else { setup.fore }
    :correction(fix) if fix.leg == leg and fix.side == side => fix.reading
    else => none
  }
}

// A reading as it stands on the page. One that's a correction has a `reason`.
pub data Ink { reading: Reading, at: Moment, reason: Text? }

pub fn Entry.ink(self, leg: Int, side: Side) -> Ink? {
  reason: Text? = if @mark is :correction(fix) { Text(fix.reason) } else { none }
  Ink { reading: try @mark.reading(leg, side), at: @at, reason }
}

// Every reading that has been written in one place, oldest first. All but the last are crossed out.
pub fn Book.inks(self, leg: Int, side: Side) -> List<Ink> {
  @entries.filter_map(entry => entry.ink(leg, side))
}

pub fn Book.current(self, leg: Int, side: Side) -> Reading? { @inks(leg, side).last()?.reading }

fn Book.is_measured(self, leg: Int) -> Bool {
  @current(leg, :back) is not none and @current(leg, :fore) is not none
}

pub fn Book.first_unmeasured(self) -> Int? {
  for leg in 0..@leg_count {
    if not @is_measured(leg) { return leg }
  }

  none
}

pub fn Book.correction_count(self) -> Int { @entries.count(entry => entry.mark is :correction(_)) }

// ## Stages

pub type Stage = measuring | signed | remeasuring(Order) | accepted

fn Mark.stage_begun(self) -> Stage? {
  match self {
    :setup(_) | :correction(_) => none
    :signature(_) => :signed
    :order(order) => :remeasuring(order)
    :acceptance(_) => :accepted
  }
}

pub fn Book.stage(self) -> Stage {
  @entries.filter_map(entry => entry.mark.stage_begun()).last() else :measuring
}

pub fn Book.is_signed(self) -> Bool { @stage() is :signed | :accepted }

// When the trainee first saw the heights. An order hides them again, but can't undo that.
pub fn Book.first_signed(self) -> Moment? {
  claim (result is none) == every entry in @entries { entry.mark is not :signature(_) }
  claim every i, entry in @entries {
    if entry.mark is :signature(_) and (every j in 0..i { @entries[j].mark is not :signature(_) }) {
      result == entry.at
    }
  }

  @entries.first_where(entry => entry.mark is :signature(_))?.at
}

// The leg at which the trainee has to set up next, if there is one.
pub fn Book.next_leg(self) -> Int? {
  match @stage() {
    :measuring => @first_unmeasured()
    // Nothing but the new setup may follow an order, so it's owed while the order is the last
    // entry.
    :remeasuring(order) if @entries.last()?.mark is some(:order(_)) => order.leg
    else => none
  }
}

// ## What may be written next
// Each function returns why not, or none if it may be. The page's buttons follow the same answers.

pub fn Book.refusal(self, mark: Mark) -> Str? {
  if @stage() is :accepted {
    return "This book has been accepted, and takes nothing more."
  }

  match mark {
    :setup(setup) => @setup_refusal(setup.leg)
    :correction(fix) if @current(fix.leg, fix.side) == fix.reading and not @is_signed() => {
      "That's the reading that the book already has."
    }
    :correction(fix) => @correction_refusal(fix.leg)
    :signature(_) => @signature_refusal()
    :order(order) if not (0 <= order.leg < @leg_count) => "This loop has no such leg."
    :order(_) | :acceptance(_) => @review_refusal()
  }
}

const is_closed = "This book is signed, so its readings can't change."
const only_one_leg = "Only the leg that the surveyor named can be measured again."

fn Book.setup_refusal(self, leg: Int) -> Str? {
  if @is_signed() { return is_closed }
  if @next_leg() == leg { return none }
  if @stage() is :remeasuring(order) and order.leg != leg { return only_one_leg }
  if @is_measured(leg) {
    return "That leg already has its readings. Correct one if it's wrong."
  }

  "Measure the legs in order."
}

pub fn Book.correction_refusal(self, leg: Int) -> Str? {
  if @is_signed() { return is_closed }
  if @stage() is :remeasuring(order) and order.leg != leg { return only_one_leg }
  if @next_leg() == leg or not @is_measured(leg) { return "Measure that leg first." }
  if @correction_count() >= max_corrections { return "This book has no room for more corrections." }
  none
}

pub fn Book.signature_refusal(self) -> Str? {
  if @is_signed() { return "This book is already signed." }
  if @first_unmeasured() is not none { return "Measure every leg before you sign." }
  if @next_leg() is not none { return "Measure that leg again before you sign." }
  none
}

pub fn Book.review_refusal(self) -> Str? {
  match @stage() {
    :signed => none
    :measuring => "The trainee hasn't signed this book yet."
    :remeasuring(_) => "A leg is being measured again. Wait until the trainee has signed."
    :accepted => "This book has been accepted."
  }
}
