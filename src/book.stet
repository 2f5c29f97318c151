// A field book is a list of entries that only grows. The current readings, the crossed-out ones
// and the book's stage are all read from that list, so they can't disagree with it.
part likeness
part run_spec

import time
import ../share/measures { max_points, max_setups, min_points, Reading, Side, Target }
import ../share/runs { Ink, Line, Run, Runs }
import ./course { Remark }

// This keeps one book from growing without end. It counts fresh starts, but not setups or
// signatures.
const max_corrections = 200

pub type Reason = Text
  where not it.is_blank() and it.char_count() <= 200, "Give a reason, in up to 200 characters."

// The defaults are for entries that were saved when every leg was one setup.
pub data Setup { leg: Int, back: Reading, fore: Reading, to: Target = :mark }

// `setup` is a place in the leg's current run, from 0.
pub data Correction { leg: Int, setup: Int = 0, side: Side, reading: Reading, reason: Reason }

pub data FreshStart { leg: Int, reason: Reason }
pub data Order { leg: Int, reason: Reason }

pub type Mark =
  | setup(Setup)
  | correction(Correction)
  | fresh_start(FreshStart)  // which crosses out the leg's current run
  | signature(Remark)
  | order(Order)  // to measure one leg again
  | acceptance(Remark)

pub data Entry { at: Moment, mark: Mark }

// The two people who write in a book.
pub type Hand = trainee | surveyor

pub table Mark.hand(self) -> Hand {
  :setup(_) or :correction(_) or :fresh_start(_) or :signature(_) => :trainee
  :order(_) or :acceptance(_)                                     => :surveyor
}

pub fn Mark.reason(self) -> Text? {
  match self {
    :correction(fix) => Text(fix.reason)
    :fresh_start(start) => Text(start.reason)
    :order(order) => Text(order.reason)
    :setup(_) | :signature(_) | :acceptance(_) => none
  }
}

pub data Book {
  loop_id: Text,
  trainee_id: Text,
  surveyor_id: Text,
  leg_count: Size,
  issued: Moment,
  due: time.Date?,
  entries: List<Entry> = [],
} where min_points <= leg_count <= max_points

// Since a book only grows, its count of entries says exactly what someone has seen of it.
pub data Edition { id: Text, entry_count: Int }

pub fn Book.edition(self, id: Str) -> Edition { Edition { id, entry_count: @entries.size } }

// ## Readings

// Everything that has been written for one leg, crossed out or not.
pub fn Book.runs(self, leg: Int) -> Runs {
  claim are_runs_of(result, @entries, leg)

  var found = Runs {}
  for at, entry in @entries {
    invariant are_runs_of(found, @entries[..at], leg)

    match entry.mark {
      :setup(setup) if setup.leg == leg => {
        // Only an order lets a setup follow a finished run.
        if found.current.is_finished { found.crossed_out.push(replace(edit found.current, Run {})) }
        found.current.lines.push(Line {
          back: [Ink { reading: setup.back, at: entry.at, reason: none }],
          fore: [Ink { reading: setup.fore, at: entry.at, reason: none }],
        })

        found.current.is_finished = setup.to is :mark
      }
      // A book takes no other correction, as `book_proofs.new_readings_are_shown` proves.
      :correction(fix) if fix.leg == leg and 0 <= fix.setup < found.current.lines.size => {
        ink = Ink { reading: fix.reading, at: entry.at, reason: Text(fix.reason) }
        edit line = found.current.lines[fix.setup]
        if fix.side is :back { line.back.push(ink) } else { line.fore.push(ink) }
      }
      :fresh_start(start) if start.leg == leg => {
        found.current.reason = Text(start.reason)
        found.crossed_out.push(replace(edit found.current, Run {}))
      }
      else => ()
    }
  }

  found
}

pub fn Book.current(self, leg: Int, setup: Int, side: Side) -> Reading? {
  @runs(leg).current.reading(setup, side)
}

pub fn Book.is_finished(self, leg: Int) -> Bool { @runs(leg).current.is_finished }

pub fn Book.first_unfinished(self) -> Int? {
  for leg in 0..@leg_count {
    if not @is_finished(leg) { return leg }
  }

  none
}

pub fn Book.finished_count(self) -> Int {
  List.filled_by(@leg_count, leg => Int(leg)).count(leg => @is_finished(leg))
}

pub fn Book.correction_count(self) -> Int {
  @entries.count(entry => entry.mark is :correction(_) | :fresh_start(_))
}

// ## Stages

pub type Stage = measuring | signed | remeasuring(Order) | accepted

fn Mark.stage_begun(self) -> Stage? {
  match self {
    :setup(_) | :correction(_) | :fresh_start(_) => none
    :signature(_) => :signed
    :order(order) => :remeasuring(order)
    :acceptance(_) => :accepted
  }
}

pub fn Book.stage(self) -> Stage {
  @entries.filter_map(entry => entry.mark.stage_begun()).last() else :measuring
}

pub fn Book.is_signed(self) -> Bool { @stage() is :signed | :accepted }

// When the trainee first saw the heights. An order hides them again, but can't undo that.
pub fn Book.first_signed(self) -> Moment? {
  claim (result is none) == every entry in @entries { entry.mark is not :signature(_) }
  claim every i, entry in @entries {
    if entry.mark is :signature(_) and (every j in 0..i { @entries[j].mark is not :signature(_) }) {
      result == entry.at
    }
  }

  @entries.first_where(entry => entry.mark is :signature(_))?.at
}

// Nothing but a new setup may follow an order, so that's owed while the order is the last entry.
fn Book.has_unanswered_order(self) -> Bool { @entries.last()?.mark is some(:order(_)) }

// The leg at which the trainee has to set up next, if there is one.
pub fn Book.next_leg(self) -> Int? {
  match @stage() {
    :measuring => @first_unfinished()
    :remeasuring(order) if @has_unanswered_order() or not @is_finished(order.leg) => order.leg
    else => none
  }
}

// ## What may be written next
// Each function returns why not, or none if it may be. The page's buttons follow the same answers.

pub fn Book.refusal(self, mark: Mark) -> Str? {
  if @stage() is :accepted {
    return "This book has been accepted, and takes nothing more."
  }

  match mark {
    :setup(setup) => @setup_refusal(setup.leg, setup.to)
    :correction(fix) => match @current(fix.leg, fix.setup, fix.side) {
      none => @correction_refusal(fix.leg) else "That leg has no such setup."
      some(was) if was == fix.reading and not @is_signed() => {
        "That's the reading that the book already has."
      }
      else => @correction_refusal(fix.leg)
    }
    :fresh_start(start) => @correction_refusal(start.leg)
    :signature(_) => @signature_refusal()
    :order(order) if not (0 <= order.leg < @leg_count) => "This loop has no such leg."
    :order(_) | :acceptance(_) => @review_refusal()
  }
}

const is_closed = "This book is signed, so its readings can't change."
const only_one_leg = "Only the leg that the surveyor named can be measured again."
const run_is_full = "A leg takes up to {max_setups} setups, so this one has to go to the mark."

fn Book.setup_refusal(self, leg: Int, to: Target) -> Str? {
  if @is_signed() { return is_closed }
  if @next_leg() == leg {
    if to is :mark or @runs(leg).has_room_for_change_point() { return none }
    return run_is_full
  }

  if @stage() is :remeasuring(order) and order.leg != leg { return only_one_leg }
  if @is_finished(leg) {
    return "That leg already has its readings. Correct one if it's wrong."
  }

  "Measure the legs in order."
}

// This goes for starting the leg again too.
pub fn Book.correction_refusal(self, leg: Int) -> Str? {
  if @is_signed() { return is_closed }
  if @stage() is :remeasuring(order) and order.leg != leg { return only_one_leg }
  if @has_unanswered_order() or @runs(leg).current.lines.is_empty() {
    return "Measure that leg first."
  }

  if @correction_count() >= max_corrections { return "This book has no room for more corrections." }
  none
}

pub fn Book.signature_refusal(self) -> Str? {
  if @is_signed() { return "This book is already signed." }
  if @first_unfinished() is not none { return "Measure every leg before you sign." }
  if @next_leg() is not none { return "Measure that leg again before you sign." }
  none
}

pub fn Book.review_refusal(self) -> Str? {
  match @stage() {
    :signed => none
    :measuring => "The trainee hasn't signed this book yet."
    :remeasuring(_) => "A leg is being measured again. Wait until the trainee has signed."
    :accepted => "This book has been accepted."
  }
}
