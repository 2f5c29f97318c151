import ../share/measures { Reading }
import ./book {
  book_with, correction, fresh_start, measured, order, setup, signature, to_change_point,
}

// Each leg's rises and heights, from a first point at 10 m.
fn reduced(written: Book) -> List<List<(Int, Int?)>> {
  Levels(written, 10.000).legs.map(levels => levels.map(level => (level.rise, level.height)))
}

test "a blank book has its starting height, and no levels" {
  expect Levels(book_with([]), -0.005) == Levels { start: -5, legs: [[], [], []] }
}

test "heights carry on from leg to leg, and end at the closing error" {
  expect reduced(measured()) == [[(1252, 11_252)], [(-1880, 9372)], [(626, 9998)]]
}

test "a correction moves its own rise, and every height from there on" {
  written = measured([correction(1, :fore, 9000), correction(1, :fore, 2400)])
  expect reduced(written) == [[(1252, 11_252)], [(-1870, 9382)], [(626, 10_008)]]
}

test "the legs after an unfinished one have no heights, even if they're finished" {
  written = measured([fresh_start(0), to_change_point(0, 700, 200)])
  expect reduced(written) == [[(500, 10_500)], [(-1880, none)], [(626, none)]]
}

test "an ordered leg counts its old run until the first new setup" {
  expect reduced(measured([signature, order(1)])) == reduced(measured())
  expect reduced(measured([signature, order(1), to_change_point(1, 100, 1100)]))
    == [[(1252, 11_252)], [(-1000, 10_252)], [(626, none)]]
}

test "a height may be beyond the limits for a reference height" {
  (start, back, fore, height): (Height, Reading, Reading, Int) =
    each((9000.000, 9999, 0, 9_009_999), (-1000.000, 0, 9999, -1_009_999))
  expect Levels(book_with([setup(0, back, fore)]), start).legs[0][0].height == height
}
