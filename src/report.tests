import ../share/measures { Reading }
import ./book {
  book_with, correction, fresh_start, measured, order, setup, signature, to_change_point,
}
import ./helpers { yard }

// The yard allows 6 mm for closing, and 3 mm for each leg.
fn report_on(written: Book) -> Report {
  (shown, heights) = yard().split()
  Report(written, shown, heights)
}

test "a book is compared with the reference heights, leg by leg" {
  found = report_on(measured())
  expect (found.back_total, found.fore_total, found.closing_error) == (4356, 4358, -2)
  expect found.legs.map(leg => leg.measured_rise) == [1252, -1880, 626]
  expect found.legs.map(leg => leg.reference_rise) == [1250, -1875, 625]
  expect found.legs.map(leg => leg.difference) == [2, -5, 1]
  expect found.legs.map(leg => leg.reference_height) == [43_565, 41_690, 42_315]
  expect found.closes and found.legs.map(leg => leg.is_within) == [true, false, true]
}

test "crossed-out readings don't count" {
  expect closing_error(measured([correction(0, :back, 9000), correction(0, :back, 2110)])) == 8
  expect closing_error(measured([
    correction(1, :fore, 1),
    signature,
    order(1),
    setup(1, 600, 2475),
  ])) == 3
}

test "a leg counts every setup of its latest run, and none of an earlier one" {
  found = report_on(measured([
    signature,
    order(1),
    to_change_point(1, 100, 1100),
    to_change_point(1, 200, 700),
    setup(1, 300, 670),
    correction(1, :fore, 701, at_setup: 1),
    signature,
    order(1),
    to_change_point(1, 400, 1400),
    setup(1, 500, 1377),
    signature,
  ]))
  expect found.legs.map(leg => leg.measured_rise) == [1252, -1877, 626]
  expect (found.back_total, found.fore_total, found.closing_error) == (4726, 4725, 1)
  expect found.first_error == -2 and found.signed_errors == [-2, 7, 1]
}

test "an error that equals its allowance is within it" {
  expect report_on(measured([correction(0, :back, each(2096, 2108))])).closes
  expect not report_on(measured([correction(0, :back, each(2095, 2109))])).closes
  expect report_on(measured([correction(0, :back, each(2095, 2101))])).legs[0].is_within
  expect not report_on(measured([correction(0, :back, each(2094, 2102))])).legs[0].is_within
}

test "a leg's allowance grows with the square root of its setups, rounded down" {
  expect [1, 2, 3, 4, 5, 9, 20].map(count => leg_allowance(3, count)) == [3, 4, 5, 6, 6, 9, 13]
  expect leg_allowance(0, 20) == 0 and leg_allowance(999, 20) == 4467
}

test "a leg of four setups is allowed twice as much, and the whole loop no more" {
  (fore, difference) = each((843, 7), (844, 6), (856, -6), (857, -7))
  found = report_on(
    book_with(
      List.filled(3, to_change_point(0, 1500, 1500))
        + [setup(0, 2100, Reading(fore)), setup(1, 530, 2405), setup(2, 1725, 1100)]
    )
  )
  expect found.legs.map(leg => (leg.setup_count, leg.allowance)) == [(4, 6), (1, 3), (1, 3)]
  expect found.legs[0].difference == difference and found.closing_error == difference
  expect found.legs[0].is_within == (difference.abs() == 6)
    and found.closes == (difference.abs() == 6)
}

test "the closing error is also given as it was first written, and at each signature" {
  found = report_on(measured([
    correction(0, :back, 2110),
    signature,
    order(1),
    setup(1, 600, 2475),
    signature,
  ]))
  expect found.first_error == -2 and found.signed_errors == [8, 13]
}

test "as first written takes a leg's first run that reached the mark, and no earlier or later one" {
  found = report_on(book_with([
    setup(0, 2100, 848),
    to_change_point(1, 9000, 1),
    fresh_start(1),
    to_change_point(1, 200, 1000),
    fresh_start(0),
    setup(0, 2130, 850),
    correction(1, :back, 300),
    setup(1, 330, 1410),
    fresh_start(1),
    setup(1, 600, 2475),
    setup(2, 1726, 1100),
  ]))
  expect found.first_error == -2 and found.closing_error == 31
}
