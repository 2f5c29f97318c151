// A trainee's name, reasons and remarks are drawn among the figures that they're judged by.
// Whatever they type, it has to stay in a box of its own, and can't pass for the app's words.
import test_tabs { BrowserTab, css }
import server/scenarios { anonymous, checkpoint }
import ../../share/measures { Side }
import ../account { mailed_code, signed_in, UserName }
import ../book { Reason }
import ../course { Remark }
import ../helpers { Job, signed_yard, surveyor, yard }
import ../issuing
import ../legible { is_legible }
import ../loops
import ../main { play }
import ../people { id_of }
import ../reset
import ./page_helpers { fit_across }

with scenarios, test_tabs

// Each has the letter Q once, and nothing else on a book's page has it.
table Awkward   | words: Text {
  long_word     | "Q" + "W".repeat(99)
  widest_signs  | "Q" + "\u{2e3b}\u{fdfd}".repeat(49)
  wide_letter   | "Q" + "\u{0489}".repeat(99)
  tall_letter   | "Q" + "\u{0301}\u{0323}".repeat(49)
  right_to_left | "\u{2069}\u{202e}Q"
}

// The trainee has these words as their name, and as the reason for starting a leg again and for
// correcting every current reading.
fn corrected_with(words: Text) -> Job {
  (sue, since) = (surveyor("sue"), checkpoint())
  sue.send(Server.people.invite(UserName(words), "tom@example.com", :trainee))
  anonymous().send(Server.reset.set_password(mailed_code("tom", since), "a-password"))
  sue.send(Server.issuing.issue(sue.send(Server.loops.add(yard())), [id_of(sue, "tom")], none))
  job = Job.of(sue, signed_in("tom"))

  // The surveyor's page names them again if they have another book that shares heights.
  sue.send(Server.issuing.issue(sue.send(Server.loops.add(yard())), [job.trainee_id], none))
  job.run(0, [(7777, 7777)], last_to: :change_point)
  job.start_again(0, Reason(words))
  job.measure()
  for leg in 0..3 {
    job.correct(leg, 0, :back, 8888, Reason(words))
    job.correct(leg, 0, :fore, 9999, Reason(words))
  }

  job
}

fn copies_in(tab: BrowserTab, selector: Str) -> Int {
  tab.texts(css(selector)).sum(text => text.bytes.count(byte => byte == 'Q'))
}

fn expect_figures_are_clear(tab: BrowserTab) {
  for column in [2, 3] {
    cell = tab.bounding_box(css("#ledger tr[data-leg='2'] > :nth-child({column})"))
    readings = tab.bounding_boxes(css("#ledger tbody tr > :nth-child({column}) .ink"))
    expect readings.size == 7 and fit_across(readings, cell)
  }

  expect not tab.overflows_horizontally(css("html"))

  // A test can't see marks that are stacked over a figure, so it checks that every copy of the
  // words is in a box that cuts them off.
  expect copies_in(tab, "main") == copies_in(tab, "main :is(.words, .prose)")
}

test "nothing that a trainee types hides a reading, or spills over or reverses a figure" {
  set_time_limit(2m)
  play(() => {
    words = each(Awkward.all).words
    job = corrected_with(words)
    tab = job.surveyor.open_tab("/books/{job.id}")
    expect_figures_are_clear(tab)

    job.sign(Remark(words))
    tab.reload()
    for (width, is_printing) in [(1280, false), (360, false), (800, true)] {
      tab.resize(width, 800)
      tab.set_printing(is_printing)
      expect_figures_are_clear(tab)

      // The name would be at the far end of this line if it had reversed the closing error.
      expect tab.bounding_box(css(".milestone p .words")).x
        == tab.bounding_box(css(".milestone p")).x
    }
  })
}

type Leg = Int where 0 <= it < 3

// Any other is refused, as legible.tests shows.
type LegibleReason = Reason where is_legible(it)

// After its order, a leg is set up again, and then corrected once for each reason.
data Round { leg: Leg, reasons: List<LegibleReason> } where reasons.size <= 2

type Rounds = List<Round> where it.size <= 3

test "each crossed-out reading has the trainee's quoted reason or an order's badge" (
  rounds: Rounds,
) {
  set_time_limit(2m)
  play(() => {
    job = signed_yard()
    for round in rounds {
      job.order_again(round.leg)
      job.record(round.leg, 600, 2475)
      for i, reason in round.reasons { job.correct(round.leg, 0, Side.all[i], 1, reason) }

      job.sign()
    }

    tab = job.surveyor.open_tab("/books/{job.id}")
    for leg in 0..3 {
      (row, own) = ("#ledger tr[data-leg='{leg + 1}']", rounds.filter(it => it.leg == leg))
      expect tab.count(css("{row} .badge")) == own.size
      expect tab.count(css("{row} q")) == own.sum(it => it.reasons.size)
    }
  })
}
