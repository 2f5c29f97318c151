import ./levels { Level, Levels }

// A book for three legs that has these marks, whether or not it would have taken them.
pub fn book_with(marks: [Mark]) -> Book {
  Book {
    loop_id: "yard",
    trainee_id: "tom",
    surveyor_id: "sue",
    leg_count: 3,
    issued: Moment.epoch(),
    due: none,
    entries: marks.map(mark => Entry { at: Moment.epoch(), mark }),
  }
}

pub fn setup(leg: Int, back: Reading, fore: Reading) -> Mark { :setup(Setup { leg, back, fore }) }

pub fn to_change_point(leg: Int, back: Reading, fore: Reading) -> Mark {
  :setup(Setup { leg, back, fore, to: :change_point })
}

pub fn correction(leg: Int, side: Side, reading: Reading, at_setup: Int = 0) -> Mark {
  :correction(Correction { leg, setup: at_setup, side, reading, reason: "Misread" })
}

pub fn fresh_start(leg: Int) -> Mark { :fresh_start(FreshStart { leg, reason: "Kicked" }) }

pub fn order(leg: Int) -> Mark { :order(Order { leg, reason: "Check the staff" }) }

pub const signature: Mark = :signature("")
pub const acceptance: Mark = :acceptance("")

// The three setups of `helpers.yard`, and then `more`. They're out by +2, −5 and +1 mm.
pub fn measured(more: List<Mark> = []) -> Book {
  setups: List<Mark> = [setup(0, 2100, 848), setup(1, 530, 2410), setup(2, 1726, 1100)]
  book_with(setups + more)
}

// Every reading on one side of a leg, from the top of the page.
pub fn readings(shown: Runs, side: Side) -> List<Int> {
  by_run(shown, side).flat_map(run => run.flat_map(inks => inks))
}

// The same, for each setup of each run.
fn by_run(shown: Runs, side: Side) -> List<List<List<Int>>> {
  (shown.crossed_out + [shown.current]).map(
    run => run.lines.map(line => line.inks(side).map(ink => Int(ink.reading)))
  )
}

test "a correction or a new setup is added after the old reading, and becomes the current one" {
  written = measured([correction(1, :fore, 2401), signature, order(1), setup(1, 600, 2475)])
  expect readings(written.runs(1), :fore) == [2410, 2401, 2475]
  expect readings(written.runs(1), :back) == [530, 600]
  expect readings(written.runs(0), :fore) == [848]
  expect written.current(1, 0, :fore) == 2475
}

test "legs are measured in order, and once each" {
  begun = book_with([setup(0, 2100, 848)])
  expect begun.refusal(setup(1, 1, 1)) is none
  expect begun.refusal(setup(each(-1, 2, 3), 1, 1)) == "Measure the legs in order."
  expect begun.refusal(setup(0, 1, 1)) is some(why) and why.starts_with("That leg already has")
  expect measured().refusal(setup(3, 1, 1)) is not none
}

test "a leg is owed until its run reaches the mark, and any of its setups can be corrected" {
  begun = book_with([setup(0, 2100, 848), to_change_point(1, 1, 2), to_change_point(1, 3, 4)])
  expect begun.next_leg() == 1 and begun.finished_count() == 1
  expect begun.refusal(setup(2, 1, 1)) == "Measure the legs in order."
  expect begun.refusal(correction(1, :back, 1, at_setup: 1)) is none
  expect begun.refusal(correction(1, :back, 1, at_setup: 0)) is not none
  expect begun.refusal(correction(1, :back, 9, at_setup: each(-1, 2)))
    == "That leg has no such setup."
}

test "the 20th setup can only go to the mark, and a new run has all 20 again" {
  expect book_with(List.filled(18, to_change_point(0, 1, 1))).refusal(to_change_point(0, 1, 1))
    is none
  nineteen = List.filled(19, to_change_point(0, 1, 1))
  expect book_with(nineteen).refusal(to_change_point(0, 1, 1))
    == "A leg takes up to 20 setups, so this one has to go to the mark."
  expect book_with(nineteen).refusal(setup(0, 1, 1)) is none

  ordered = book_with(nineteen + measured([signature, order(0)]).entries.map(entry => entry.mark))
  expect ordered.refusal(to_change_point(0, 1, 1)) is none
}

test "a correction needs an earlier reading that's different" {
  begun = book_with([setup(0, 2100, 848)])
  expect begun.refusal(correction(0, :back, 848)) is none
  expect begun.refusal(correction(0, :back, 2100))
    == "That's the reading that the book already has."
  expect begun.refusal(correction(each(-1, 1, 2, 3), :back, 5)) == "Measure that leg first."
}

test "a book is signed once every leg is measured, and only then reviewed" {
  expect book_with([setup(0, 1, 1), setup(1, 1, 1)]).refusal(signature) is not none
  expect measured().refusal(signature) is none
  expect measured().refusal(each(order(0), acceptance)) is not none

  signed = measured([signature])
  expect signed.refusal(each(order(0), order(2), acceptance)) is none
  expect signed.refusal(
    each(setup(0, 1, 1), correction(0, :back, 1), signature, order(3), order(-1))
  ) is not none
}

test "an order opens one leg, which has to be set up again before anything else" {
  ordered = measured([signature, order(1)])
  expect ordered.refusal(setup(1, 1, 1)) is none
  for mark in [setup(0, 1, 1), correction(1, :back, 1), signature, order(2), acceptance] {
    expect ordered.refusal(mark) is not none
  }

  again = measured([signature, order(1), setup(1, 600, 2475)])
  expect again.refusal(each(correction(1, :back, 1), signature)) is none
  expect again.refusal(each(correction(0, :back, 1), setup(1, 1, 1), order(2))) is not none
}

test "an accepted book takes nothing more" (mark: Mark) {
  expect measured([signature, acceptance]).refusal(mark) is not none
}

test "a book that's full of corrections can still be signed" {
  expect measured(List.filled(199, correction(0, :back, 1))).refusal(correction(0, :back, 2))
    is none
  full = measured(List.filled(200, correction(0, :back, 1)))
  expect full.refusal(correction(0, :back, 2)) == "This book has no room for more corrections."
  expect full.refusal(signature) is none
}

test "fresh starts count toward the 200, and the leg can be finished after the last" {
  var marks: List<Mark> = List.filled(199, correction(0, :back, 1))
  expect measured(marks).refusal(fresh_start(1)) is none
  marks.push(fresh_start(1))
  expect measured(marks).refusal(each(correction(0, :back, 2), fresh_start(0)))
    == "This book has no room for more corrections."
  expect measured(marks).refusal(setup(1, 1, 1)) is none
  expect measured(marks + [setup(1, 1, 1)]).refusal(signature) is none
}

type Step =
  | set_up(Reading, Reading, Target)
  | walk_on(u8)  // through many change points, so that some runs reach their limit
  | correct(leg: u8, setup: u8, side: Side, reading: Reading)
  | start_again(u8)
  | sign
  | send_back(u8)

// The model has how many runs each leg has begun, how many setups its latest has, the readings in
// each place, the legs that are owed a setup, and those that are open to correction.
data Model {
  runs: List<Int> = [1, 1, 1],
  setups: List<Int> = [0, 0, 0],
  paper: Map<(Int, Int, Int, Side), List<Int>> = Map(),
  owed: List<Int> = [0, 1, 2],
  open: Set<Int> = Set(),
  is_just_ordered: Bool = false,
  is_signed: Bool = false,
  corrections: Int = 0,
}

fn Model.column(edit self, leg: Int, at_setup: Int, side: Side) -> edit List<Int> {
  @paper.get_or_insert((leg, @runs[leg] - 1, at_setup, side), [])
}

// Returns whether the mark was taken.
fn Model.write(edit self, mark: Mark) -> Bool {
  match mark {
    :setup(Setup { leg, back, fore, to }) => {
      if @owed.first() != leg { return false }
      if @is_just_ordered {
        (@runs[leg], @setups[leg], @is_just_ordered) = (@runs[leg] + 1, 0, false)
      }

      if @setups[leg] == 19 and to is :change_point { return false }
      @column(leg, @setups[leg], :back).push(back)
      @column(leg, @setups[leg], :fore).push(fore)
      @setups[leg] += 1
      @open.add(leg)
      if to is :mark { _ = @owed.remove(0) }
    }
    :correction(fix) => {
      if not @open.has(fix.leg) or fix.setup >= @setups[fix.leg] { return false }
      if @column(fix.leg, fix.setup, fix.side).last() == Int(fix.reading) { return false }
      if @corrections == 200 { return false }
      @column(fix.leg, fix.setup, fix.side).push(fix.reading)
      @corrections += 1
    }
    :fresh_start(FreshStart { leg, .. }) => {
      if not @open.has(leg) or @corrections == 200 { return false }
      (@runs[leg], @setups[leg]) = (@runs[leg] + 1, 0)
      _ = @open.swap_remove(leg)
      if not @owed.has(leg) { @owed = (@owed + [leg]).sorted() }
      @corrections += 1
    }
    :signature(_) => {
      if @is_signed or not @owed.is_empty() { return false }
      (@open, @is_signed) = (Set(), true)
    }
    :order(Order { leg, .. }) => {
      if not @is_signed { return false }
      (@owed, @is_just_ordered, @is_signed) = ([leg], true, false)
    }
    :acceptance(_) => panic("no step accepts")
  }

  true
}

fn Model.current(self, leg: Int, at_setup: Int, side: Side) -> Int {
  @paper.get((leg, @runs[leg] - 1, at_setup, side))?.last() else panic("it was written")
}

// Each height is added up afresh, from every current rise up to its own.
fn Model.levels(self, start: Int) -> List<List<Level>> {
  rises = List.filled_by(3, leg => List.filled_by(@setups[leg], at_setup => {
    @current(leg, at_setup, :back) - @current(leg, at_setup, :fore)
  }))

  // A leg that has just been ordered is owed, but its old run still stands.
  gap = if @is_just_ordered { 3 } else { @owed.first() else 3 }
  List.filled_by(3, leg => List.filled_by(@setups[leg], at_setup => Level {
    rise: rises[leg][at_setup],
    height: if leg > gap {
      none
    } else {
      start + rises[..leg].sum(it => it.sum()) + rises[leg][..at_setup + 1].sum()
    },
  }))
}

fn Step.marks(self, owed: Int) -> List<Mark> {
  match self {
    :set_up(back, fore, to) => [:setup(Setup { leg: owed, back, fore, to })]
    :walk_on(count) => List.filled_by(count % 24, i => to_change_point(owed, Reading(i), 500))
    :correct(leg, at_setup, side, reading) => [
      correction(leg % 3, side, reading, at_setup: at_setup % 4),
    ]
    :start_again(leg) => [fresh_start(leg % 3)]
    :sign => [signature]
    :send_back(leg) => [order(leg % 3)]
  }
}

test "a book takes just what a plain model takes, and shows the same readings" (steps: List<Step>) {
  // Few lists of steps would get as far as a signature by themselves.
  start = each(book_with([]), measured([signature]))
  var written = copy start, model = Model {}
  for entry in start.entries { expect model.write(entry.mark) }
  for step in steps {
    for mark in step.marks(model.owed.first() else 0) {
      is_taken = model.write(mark)
      expect (written.refusal(mark) is none) == is_taken
      if is_taken { written.entries.push(Entry { at: Moment.epoch(), mark }) }
    }

    expect written.is_signed() == model.is_signed and written.next_leg() == model.owed.first()
    var paper = Map<(Int, Int, Int, Side), List<Int>>()
    for leg in 0..3 {
      for side in Side.all {
        for run, columns in by_run(written.runs(leg), side) {
          for at_setup, column in columns { paper[(leg, run, at_setup, side)] = column }
        }
      }
    }

    expect paper == model.paper
    expect Levels(written, 42.315).legs == model.levels(42_315)
  }
}
