// A book's readings, reduced to a rise and a height for each current setup. Every figure is in
// millimeters.
import ../share/measures { Height, Side }
import ../share/runs { Run }
import ./book { Book }

// `height` is that of the point where the forward staff stood. There's none while an earlier leg is
// unfinished.
pub data Level { rise: Int, height: Int? }

// `start` is the height of the loop's first point. Each leg has the levels of its current run.
pub data Levels { start: Int, legs: List<List<Level>> }

pub fn Levels.new(written: Book, start: Height) -> Levels {
  var legs = List<List<Level>>(), height = start.units, has_gap = false
  for leg in 0..written.leg_count {
    run = written.runs(leg).current
    var levels = List<Level>()
    for setup in 0..run.lines.size {
      rise = current(run, setup, :back) - current(run, setup, :fore)
      height += rise
      levels.push(Level { rise, height: if has_gap { none } else { height } })
    }

    legs.push(levels)
    if not run.is_finished { has_gap = true }
  }

  Levels { start: start.units, legs }
}

fn current(run: Run, setup: Int, side: Side) -> Int {
  run.reading(setup, side) else panic("a setup has both readings")
}
