// A book for three legs that has these marks, whether or not it would have taken them.
pub fn book_with(marks: [Mark]) -> Book {
  Book {
    loop_id: "yard",
    trainee_id: "tom",
    surveyor_id: "sue",
    leg_count: 3,
    issued: Moment.epoch(),
    due: none,
    entries: marks.map(mark => Entry { at: Moment.epoch(), mark }),
  }
}

pub fn setup(leg: Int, back: Reading, fore: Reading) -> Mark { :setup(Setup { leg, back, fore }) }

pub fn correction(leg: Int, side: Side, reading: Reading) -> Mark {
  :correction(Correction { leg, side, reading, reason: "Misread" })
}

pub fn order(leg: Int) -> Mark { :order(Order { leg, reason: "Check the staff" }) }

pub const signature: Mark = :signature("")
pub const acceptance: Mark = :acceptance("")

// The three setups of `helpers.yard`, and then `more`. They're out by +2, −5 and +1 mm.
pub fn measured(more: List<Mark> = []) -> Book {
  setups: List<Mark> = [setup(0, 2100, 848), setup(1, 530, 2410), setup(2, 1726, 1100)]
  book_with(setups + more)
}

fn readings(written: Book, leg: Int, side: Side) -> List<Int> {
  written.inks(leg, side).map(ink => Int(ink.reading))
}

test "a correction or a new setup is added after the old reading, and becomes the current one" {
  written = measured([correction(1, :fore, 2401), signature, order(1), setup(1, 600, 2475)])
  expect readings(written, 1, :fore) == [2410, 2401, 2475]
  expect readings(written, 1, :back) == [530, 600]
  expect readings(written, 0, :fore) == [848]
  expect written.current(1, :fore) == 2475
}

test "legs are measured in order, and once each" {
  begun = book_with([setup(0, 2100, 848)])
  expect begun.refusal(setup(1, 1, 1)) is none
  expect begun.refusal(setup(each(-1, 2, 3), 1, 1)) == "Measure the legs in order."
  expect begun.refusal(setup(0, 1, 1)) is some(why) and why.starts_with("That leg already has")
  expect measured().refusal(setup(3, 1, 1)) is not none
}

test "a correction needs an earlier reading that's different" {
  begun = book_with([setup(0, 2100, 848)])
  expect begun.refusal(correction(0, :back, 848)) is none
  expect begun.refusal(correction(0, :back, 2100))
    == "That's the reading that the book already has."
  expect begun.refusal(correction(each(-1, 1, 2, 3), :back, 5)) == "Measure that leg first."
}

test "a book is signed once every leg is measured, and only then reviewed" {
  expect book_with([setup(0, 1, 1), setup(1, 1, 1)]).refusal(signature) is not none
  expect measured().refusal(signature) is none
  expect measured().refusal(each(order(0), acceptance)) is not none

  signed = measured([signature])
  expect signed.refusal(each(order(0), order(2), acceptance)) is none
  expect signed.refusal(
    each(setup(0, 1, 1), correction(0, :back, 1), signature, order(3), order(-1))
  ) is not none
}

test "an order opens one leg, which has to be set up again before anything else" {
  ordered = measured([signature, order(1)])
  expect ordered.refusal(setup(1, 1, 1)) is none
  for mark in [setup(0, 1, 1), correction(1, :back, 1), signature, order(2), acceptance] {
    expect ordered.refusal(mark) is not none
  }

  again = measured([signature, order(1), setup(1, 600, 2475)])
  expect again.refusal(each(correction(1, :back, 1), signature)) is none
  expect again.refusal(each(correction(0, :back, 1), setup(1, 1, 1), order(2))) is not none
}

test "an accepted book takes nothing more" (mark: Mark) {
  expect measured([signature, acceptance]).refusal(mark) is not none
}

test "a book that's full of corrections can still be signed" {
  expect measured(List.filled(199, correction(0, :back, 1))).refusal(correction(0, :back, 2))
    is none
  full = measured(List.filled(200, correction(0, :back, 1)))
  expect full.refusal(correction(0, :back, 2)) == "This book has no room for more corrections."
  expect full.refusal(signature) is none
}

type Step = set_up(Reading, Reading) | correct(u8, Side, Reading) | sign | send_back(u8)

// The model has the readings in each place, the legs that are owed a setup, and those that are open
// to correction.
test "a book takes just what a plain model takes, and shows the same readings" (steps: List<Step>) {
  var written = book_with([]), paper = Map<(Int, Side), List<Int>>()
  var owed: List<Int> = [0, 1, 2], open: List<Int> = [], is_signed = false, corrections = 0
  for step in steps {
    (mark, is_taken) = match step {
      :set_up(back, fore) => (setup(owed.first() else 0, back, fore), not owed.is_empty())
      :correct(n, side, reading) => {
        leg = Int(n % 3)
        differs = paper.get((leg, side))?.last() != Int(reading)
        (correction(leg, side, reading), open.has(leg) and differs and corrections < 200)
      }
      :sign => (signature, owed.is_empty() and not is_signed)
      :send_back(n) => (order(n % 3), is_signed)
    }

    expect (written.refusal(mark) is none) == is_taken
    if not is_taken { continue }
    written.entries.push(Entry { at: Moment.epoch(), mark })
    match step {
      :set_up(back, fore) => {
        leg = owed.remove(0)
        paper.get_or_insert((leg, :back), []).push(back)
        paper.get_or_insert((leg, :fore), []).push(fore)
        open.push(leg)
      }
      :correct(n, side, reading) => {
        paper.get_or_insert((Int(n % 3), side), []).push(reading)
        corrections += 1
      }
      :sign => (open, is_signed) = ([], true)
      :send_back(n) => (owed, is_signed) = ([Int(n % 3)], false)
    }

    expect written.is_signed() == is_signed and written.next_leg() == owed.first()
    for (leg, side), column in paper { expect readings(written, leg, side) == column }
  }
}
