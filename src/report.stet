// How well a book's readings close, and how they compare with the reference heights. Every figure
// is in millimeters.
part report_spec

import ../share/measures { Allowance, end_of, Height, Side }
import ./book { Book, Entry, inks_written, shape }
import ./course { Course }

pub data LegResult {
  measured_rise: Int,
  reference_rise: Int,
  difference: Int,
  setup_count: Int,
  allowance: Int,
  is_within: Bool,
  reference_height: Int,  // of the point where the leg ends
}

pub data Report {
  back_total: Int,
  fore_total: Int,
  closing_error: Int,
  closes: Bool,
  legs: List<LegResult>,
  first_error: Int,          // the closing error of each leg's first finished run, uncorrected
  signed_errors: List<Int>,  // what it was at each signature
}

// The sum of one side of the leg's current run. Call this only once every leg is finished.
fn leg_total(written: Book, leg: Int, side: Side) -> Int {
  claim result == leg_sum(written.entries, leg, side)

  run = written.runs(leg).current
  if not run.is_finished { panic("every leg is finished") }
  var sum = 0
  for setup in 0..run.lines.size {
    sum += run.reading(setup, side) else panic("a setup has both readings")
  }

  sum
}

fn total(written: Book, side: Side) -> Int {
  claim result == column_sum(written.entries, written.leg_count, side)

  var sum = 0
  for leg in 0..written.leg_count { sum += leg_total(written, leg, side) }
  sum
}

pub fn closing_error(written: Book) -> Int { total(written, :back) - total(written, :fore) }

pub fn Report.new(written: Book, shown: Course, heights: [Height]) -> Report {
  require heights.size == written.leg_count
  claim result.closing_error == backward_less_forward(written.entries, written.leg_count)
  claim result.back_total == column_sum(written.entries, written.leg_count, :back)
  claim result.closing_error == result.back_total - result.fore_total
  claim are_signed_errors(result.signed_errors, written.entries, written.leg_count)
  claim result.first_error == error_as_first_written(written)
  claim result.legs.size == written.leg_count
  claim every leg in 0..written.leg_count {
    is_comparison(result.legs[leg], written, shown, heights, leg)
  }

  // A loop that's too far out is never said to close, in either direction, and a good one is.
  claim result.closes
    == (-shown.closing_allowance <= result.closing_error <= shown.closing_allowance)

  // The legs account for all of the closing error, so none of it can hide between them.
  claim result.legs.sum(leg => leg.difference) == result.closing_error

  error = closing_error(written)
  var results = List<LegResult>()
  for leg in 0..written.leg_count {
    invariant results.size == leg
    invariant every done in 0..leg { is_comparison(results[done], written, shown, heights, done) }

    // The reference rises so far add up to the climb from the first point, which ends at zero.
    invariant results.sum(done => done.difference)
      == range_list(0, leg).sum(done => leg_sum(written.entries, done, :back))
        - range_list(0, leg).sum(done => leg_sum(written.entries, done, :fore))
        - (if leg < heights.size { heights[leg].units - heights[0].units } else { 0 })

    results.push(compare(written, shown, heights, leg))
  }

  Report {
    back_total: total(written, :back),
    fore_total: total(written, :fore),
    closing_error: error,
    closes: error.abs() <= shown.closing_allowance,
    legs: results,
    first_error: first_error(written),
    signed_errors: signed_errors(written),
  }
}

fn compare(written: Book, shown: Course, heights: [Height], leg: Int) -> LegResult {
  require 0 <= leg < heights.size
  claim is_comparison(result, written, shown, heights, leg)

  reference_height = heights[end_of(leg, heights.size)].units
  reference_rise = reference_height - heights[leg].units
  measured_rise = leg_total(written, leg, :back) - leg_total(written, leg, :fore)
  difference = measured_rise - reference_rise
  setup_count = written.runs(leg).current.lines.size
  allowance = leg_allowance(shown.leg_allowance, setup_count)
  LegResult {
    measured_rise,
    reference_rise,
    difference,
    setup_count,
    allowance,
    is_within: difference.abs() <= allowance,
    reference_height,
  }
}

// Errors grow with the square root of the number of setups.
fn leg_allowance(for_one: Allowance, setup_count: Size) -> Int {
  claim is_grown_allowance(result, for_one, setup_count)

  // So a book from before there were change points is judged as it was.
  claim if setup_count == 1 { result == for_one }

  (for_one * for_one * setup_count).isqrt()
}

fn first_error(written: Book) -> Int {
  claim result == error_as_first_written(written)

  var error = 0
  for leg in 0..written.leg_count { error += first_rise(written, leg) }
  error
}

fn first_rise(written: Book, leg: Int) -> Int {
  claim result == rise_as_first_written(written.entries, leg)

  var rise = 0
  for at, entry in written.entries {
    invariant rise == rise_since_fresh_start(written.entries[..at], leg)
    invariant every i in 0..at { not finishes(written.entries[i], leg) }

    match entry.mark {
      :setup(setup) if setup.leg == leg => {
        rise += setup.back - setup.fore
        if setup.to is :mark { return rise }
      }
      :fresh_start(start) if start.leg == leg => rise = 0
      else => ()
    }
  }

  panic("every leg is finished")
}

fn signed_errors(written: Book) -> List<Int> {
  claim are_signed_errors(result, written.entries, written.leg_count)

  var errors = List<Int>()
  for i, entry in written.entries {
    if entry.mark is :signature(_) {
      errors.push(closing_error(Book { ..written, entries: copy written.entries[..i] }))
    }
  }

  errors
}
