// What each figure of a report has to be, as the rules define it. The claims in report.stet go by
// this, and none of it calls the code that they check.
part of report

// The current reading, as the rules define it: the last one that was written in that place of the
// leg's latest run.
pub spec fn last_written(entries: [Entry], leg: Int, setup: Int, side: Side) -> Int {
  latest = shape(entries, leg).crossed_out.size
  inks_written(entries, leg, latest, setup, side).last()?.reading else 0
}

spec fn leg_sum(entries: [Entry], leg: Int, side: Side) -> Int {
  range_list(0, shape(entries, leg).current.setups)
    .sum(setup => last_written(entries, leg, setup, side))
}

spec fn column_sum(entries: [Entry], leg_count: Int, side: Side) -> Int {
  range_list(0, leg_count).sum(leg => leg_sum(entries, leg, side))
}

// Nothing from an earlier run stays in a leg's sums, and no setup of the latest is left out.
pub proof fn runs_are_never_mixed(before: Book, entry: Entry, after: Book, leg: Int, side: Side) {
  require after.entries == before.entries + [entry]

  spec (was, now) = (leg_sum(before.entries, leg, side), leg_sum(after.entries, leg, side))
  claim if entry.mark is :fresh_start(start) and start.leg == leg { now == 0 }
  claim if entry.mark is :setup(setup) and setup.leg == leg {
    now
      == (if side is :back { setup.back } else { setup.fore })
        + if before.is_finished(leg) { 0 } else { was }
  }
}

// The closing error, as the rules define it.
pub spec fn backward_less_forward(entries: [Entry], leg_count: Int) -> Int {
  column_sum(entries, leg_count, :back) - column_sum(entries, leg_count, :fore)
}

spec fn error_as_first_written(written: Book) -> Int {
  range_list(0, written.leg_count).sum(leg => rise_as_first_written(written.entries, leg))
}

// The rise of the leg's first run that reached the mark, before its corrections.
spec fn rise_as_first_written(entries: [Entry], leg: Int) -> Int {
  end = entries.find_where(entry => finishes(entry, leg)) else return 0
  rise_since_fresh_start(entries[..end + 1], leg)
}

spec fn finishes(entry: Entry, leg: Int) -> Bool {
  entry.mark is :setup(setup) and (setup.leg, setup.to) == (leg, :mark)
}

spec fn rise_since_fresh_start(entries: [Entry], leg: Int) -> Int {
  newest = entries.last() else return 0
  if newest.mark is :fresh_start(start) and start.leg == leg { return 0 }
  rise_since_fresh_start(entries[..entries.size - 1], leg) + rise_written(newest, leg)
}

spec fn rise_written(entry: Entry, leg: Int) -> Int {
  if entry.mark is :setup(setup) and setup.leg == leg { setup.back - setup.fore } else { 0 }
}

spec fn signature_count(entries: [Entry]) -> Int {
  entries.count(entry => entry.mark is :signature(_))
}

// Whether each signature has the closing error of what had been written before it.
spec fn are_signed_errors(errors: [Int], entries: [Entry], leg_count: Int) -> Bool {
  errors.size == signature_count(entries) and every i, entry in entries {
    if entry.mark is :signature(_) {
      errors.get(signature_count(entries[..i])) == backward_less_forward(entries[..i], leg_count)
    }
  }
}

// Whether this compares a leg's current readings with the heights of its two ends.
spec fn is_comparison(
  found: LegResult,
  written: Book,
  shown: Course,
  heights: [Height],
  leg: Int,
) -> Bool {
  found.measured_rise == leg_sum(written.entries, leg, :back) - leg_sum(written.entries, leg, :fore)
    and found.reference_height == heights[(leg + 1) % heights.size].units
    and found.reference_rise == found.reference_height - heights[leg].units
    and found.difference == found.measured_rise - found.reference_rise
    and found.setup_count == shape(written.entries, leg).current.setups
    and is_grown_allowance(found.allowance, shown.leg_allowance, found.setup_count)
    and found.is_within == (-found.allowance <= found.difference <= found.allowance)
}

// Whether this is the allowance for one setup times the square root of their number, rounded down.
spec fn is_grown_allowance(grown: Int, for_one: Int, setup_count: Int) -> Bool {
  grown >= 0 and grown * grown <= for_one * for_one * setup_count < (grown + 1) * (grown + 1)
}
