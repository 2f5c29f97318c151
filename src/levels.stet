// A book's readings, reduced to a rise and a height for each current setup. Every figure is in
// millimeters.
import ../share/measures { Height, Side }
import ../share/runs { Run }
import ./book { Book, Entry, shape }
import ./report { backward_less_forward, last_written }

// `height` is that of the point where the forward staff stood. There's none while an earlier leg is
// unfinished.
pub data Level { rise: Int, height: Int? }

// `start` is the height of the loop's first point. Each leg has the levels of its current run.
pub data Levels { start: Int, legs: List<List<Level>> }

// A setup's rise, as the rules define it. Only the last reading in each place of the leg's latest
// run counts, so no crossed-out one does.
spec fn rise_at(entries: [Entry], leg: Int, setup: Int) -> Int {
  last_written(entries, leg, setup, :back) - last_written(entries, leg, setup, :fore)
}

// The sum of the current rises of the legs before this one, and of its own first `setup_count`.
spec fn climb(entries: [Entry], leg: Int, setup_count: Int) -> Int {
  range_list(0, leg)
      .sum(earlier => rise_over(entries, earlier, shape(entries, earlier).current.setups))
    + rise_over(entries, leg, setup_count)
}

spec fn rise_over(entries: [Entry], leg: Int, setup_count: Int) -> Int {
  range_list(0, setup_count).sum(setup => rise_at(entries, leg, setup))
}

spec fn are_finished(entries: [Entry], leg_count: Int) -> Bool {
  every leg in 0..leg_count { shape(entries, leg).current.is_finished }
}

spec fn is_level(found: Level, entries: [Entry], start: Int, leg: Int, setup: Int) -> Bool {
  found.rise == rise_at(entries, leg, setup)
    and if are_finished(entries, leg) {
      found.height == start + climb(entries, leg, setup + 1)
    } else {
      found.height is none
    }
}

// Whether each setup of the leg's current run has its level, and nothing else has one.
spec fn are_levels(found: [Level], entries: [Entry], start: Int, leg: Int) -> Bool {
  found.size == shape(entries, leg).current.setups
    and every setup, level in found { is_level(level, entries, start, leg, setup) }
}

pub fn Levels.new(written: Book, start: Height) -> Levels {
  claim result.start == start.units and result.legs.size == written.leg_count
  claim every leg, levels in result.legs { are_levels(levels, written.entries, start.units, leg) }

  // In a whole loop, the heights never disagree with the closing error.
  claim if are_finished(written.entries, written.leg_count) {
    result.legs.last()?.last()?.height
      == result.start + backward_less_forward(written.entries, written.leg_count)
  }

  var legs = List<List<Level>>(), height = start.units, has_gap = false
  for leg in 0..written.leg_count {
    invariant legs.size == leg and has_gap == not are_finished(written.entries, leg)
    invariant every done, found in legs { are_levels(found, written.entries, start.units, done) }
    invariant height == start.units + climb(written.entries, leg, 0)
    invariant height == start.units + backward_less_forward(written.entries, leg)
    invariant leg == 0 or has_gap or legs.last()?.last()?.height == height

    run = written.runs(leg).current
    var levels = List<Level>()
    for setup in 0..run.lines.size {
      invariant levels.size == setup
      invariant every done, found in levels {
        is_level(found, written.entries, start.units, leg, done)
      }

      invariant height == start.units + climb(written.entries, leg, setup)

      rise = current(run, setup, :back) - current(run, setup, :fore)
      height += rise
      levels.push(Level { rise, height: if has_gap { none } else { height } })
    }

    legs.push(levels)
    if not run.is_finished { has_gap = true }
  }

  Levels { start: start.units, legs }
}

fn current(run: Run, setup: Int, side: Side) -> Int {
  run.reading(setup, side) else panic("a setup has both readings")
}
