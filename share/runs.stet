// A leg as it stands on the page of readings. It's measured by a run of setups, from its first mark
// to its last through any change points. None of this is saved, since a book's entries say it all.
import ./measures { max_setups, Reading, Side }

// A reading as it stands on the page. One that's a correction has a `reason`.
pub data Ink { reading: Reading, at: Moment, reason: Text? }

// One setup. Each side lists its readings oldest first, so all but the last are crossed out.
pub data Line { back: List<Ink>, fore: List<Ink> }

pub fn Line.inks(self, side: Side) -> [Ink] {
  if side is :back { @back } else { @fore }
}

// Each setup goes to a change point, apart from the last one of a finished run.
pub data Run {
  lines: List<Line> = [],
  is_finished: Bool = false,
  reason: Text? = none,  // if its trainee crossed it out by starting the leg again
}

// The reading that stands in one place, if the run has such a setup.
pub fn Run.reading(self, setup: Int, side: Side) -> Reading? {
  line = try @lines.get(setup)
  line.inks(side).last()?.reading
}

// All of one leg's runs, oldest first. The current one may have no setups yet.
pub data Runs { crossed_out: List<Run> = [], current: Run = Run {} }

// The next setup's place in its run, from 0. After a finished run, it begins a new one.
pub fn Runs.next_setup(self) -> Int {
  if @current.is_finished { 0 } else { @current.lines.size }
}

// Whether the next setup may stop short of the mark.
pub fn Runs.has_room_for_change_point(self) -> Bool { @next_setup() + 1 < max_setups }
