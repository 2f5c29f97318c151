// The history names each entry by the run that it was written in, which may since be crossed out.
import test_tabs { css }
import server/scenarios
import ../helpers { hill, issued }
import ../main { play }

with scenarios, test_tabs

test "the history follows a leg through corrections, fresh starts and an order" {
  play(() => {
    job = issued(hill())
    job.record(0, 2100, 840)
    job.record(1, 3600, 400, to: :change_point)
    job.correct(1, 0, :back, 3060, "Swapped")
    job.start_again(1, "Kicked the plate")
    job.record(1, 9000, 100)
    job.correct(1, 0, :back, 9900, "Misread")
    job.run(2, [(0, 6700), (0, 6700)])
    job.sign()
    job.order_again(1)
    job.record(1, 6075, 0, to: :change_point)
    job.start_again(1, "Wrong peg")
    job.run(1, [(6075, 0), (6075, 0)])
    job.sign()

    for tab in job.open_for_both() {
      expect tab.texts(css(".history p")) == [
        "Leg 1: back 2100, forward 840",
        "Leg 2, setup 1, to change point 1: back 3600, forward 400",
        "Leg 2, setup 1: backward 3600 corrected to 3060",
        "Leg 2 started again",
        "Leg 2: back 9000, forward 100",
        "Leg 2: backward 9000 corrected to 9900",
        "Leg 3, setup 1, to change point 1: back 0, forward 6700",
        "Leg 3, setup 2, to BM1: back 0, forward 6700",
        "tom signed, closing at −2340 mm",
        "sue ordered leg 2 again",
        "Leg 2 again, setup 1, to change point 1: back 6075, forward 0",
        "Leg 2 started again",
        "Leg 2, setup 1, to change point 1: back 6075, forward 0",
        "Leg 2, setup 2, to Tower: back 6075, forward 0",
        "tom signed, closing at +10 mm",
      ]
      expect tab.texts(css(".history .crossing_out p")) == [
        "Leg 2, setup 1: backward 3600 corrected to 3060",
        "Leg 2 started again",
        "Leg 2: backward 9000 corrected to 9900",
        "Leg 2 again, setup 1, to change point 1: back 6075, forward 0",
        "Leg 2 started again",
      ]
    }
  })
}
