// What a book's entries mean for each leg, as the rules define it. The claims about the page of
// readings and about the result go by this, and none of it calls the code that they check.
part of book

pub spec data RunShape { setups: Int, is_finished: Bool, reason: Text? = none }

// A leg's runs, without their readings.
pub spec data Shape { crossed_out: [RunShape], current: RunShape }

// A setup carries on the current run, unless that has reached the mark. A fresh start ends the run.
pub spec fn shape(entries: [Entry], leg: Int) -> Shape {
  claim result.current.setups >= if result.current.is_finished { 1 } else { 0 }

  newest = entries.last()
    else return Shape { crossed_out: [], current: RunShape { setups: 0, is_finished: false } }
  was = shape(entries[..entries.size - 1], leg)
  match newest.mark {
    :setup(setup) if setup.leg == leg and was.current.is_finished => Shape {
      crossed_out: was.crossed_out + [was.current],
      current: RunShape { setups: 1, is_finished: setup.to is :mark },
    }
    :setup(setup) if setup.leg == leg => Shape {
      crossed_out: was.crossed_out,
      current: RunShape { setups: was.current.setups + 1, is_finished: setup.to is :mark },
    }
    :fresh_start(start) if start.leg == leg => Shape {
      crossed_out: was.crossed_out + [RunShape { ..was.current, reason: start.reason }],
      current: RunShape { setups: 0, is_finished: false },
    }
    else => was
  }
}

// The reading that the newest of these entries writes at one setup of the leg's current run, if
// any.
pub spec fn newest_ink(entries: [Entry], leg: Int, setup: Int, side: Side) -> Ink? {
  newest = try entries.last()
  setups = shape(entries, leg).current.setups
  match newest.mark {
    :setup(written) if written.leg == leg and setup == setups - 1 => Ink {
      reading: if side is :back { written.back } else { written.fore },
      at: newest.at,
      reason: none,
    }
    :correction(fix)
      if (fix.leg, fix.setup, fix.side) == (leg, setup, side) and 0 <= setup < setups => Ink {
        reading: fix.reading,
        at: newest.at,
        reason: fix.reason,
      }
    else => none
  }
}

// Every reading that has been written in one place, oldest first. A leg's first run is number 0.
pub spec fn inks_written(entries: [Entry], leg: Int, run: Int, setup: Int, side: Side) -> [Ink] {
  spec now = shape(entries, leg)
  claim result.is_empty()
    or run < now.crossed_out.size
    or (run == now.crossed_out.size and setup < now.current.setups)

  if entries.is_empty() { return [] }
  earlier = inks_written(entries[..entries.size - 1], leg, run, setup, side)
  if run != shape(entries, leg).crossed_out.size { return earlier }
  ink = newest_ink(entries, leg, setup, side) else return earlier
  earlier + [ink]
}

spec fn is_run(shown: Run, expected: RunShape, entries: [Entry], leg: Int, run: Int) -> Bool {
  shown.lines.size == expected.setups
    and (shown.is_finished, shown.reason) == (expected.is_finished, expected.reason)
    and every setup, line in shown.lines {
      line.back == inks_written(entries, leg, run, setup, :back)
        and line.fore == inks_written(entries, leg, run, setup, :fore)
    }
}

// Whether each of the leg's runs is there, whole and in order, with each reading in its own place.
pub spec fn are_runs_of(shown: Runs, entries: [Entry], leg: Int) -> Bool {
  expected = shape(entries, leg)
  shown.crossed_out.size == expected.crossed_out.size
    and is_run(shown.current, expected.current, entries, leg, shown.crossed_out.size)
    and every run, crossed in shown.crossed_out {
      is_run(crossed, expected.crossed_out[run], entries, leg, run)
    }
}
