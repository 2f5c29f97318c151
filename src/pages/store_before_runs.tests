// The files in src/store_before_runs were saved in a scene, by the last release in which a leg was
// one setup. Sue issued `helpers.yard` to Tom and Una, who both began with `Job.measure`. Tom
// corrected leg 2, signed, measured it again by order, corrected that, and was accepted. Una has
// signed, and Sue has ordered her leg 2 again.
import test_tabs { css }
import server/scenarios
import ../account { signed_in }
import ../helpers { Job }
import ../main { play_on }
import ./page_helpers { choose_and_write, heights, lines_of, rises, sign_by_form, start_line }

with scenarios, test_tabs

const saved = embed "../store_before_runs/"

test "a book that was accepted has the same readings, result and history, and gains its levels" {
  play_on(saved, () => {
    job = Job.of(signed_in("sue"), signed_in("tom"))
    for person in [copy job.trainee, copy job.surveyor] {
      tab = person.open_tab("/books/{job.id}")
      expect tab.texts(css("#ledger del")) == ["530", "2410", "2411", "2457"]
      expect tab.texts(css("#ledger .current")) == ["2100", "848", "600", "2471", "1726", "1100"]
      expect start_line(tab) == ["Starts at BM1 42.315"]
      expect rises(tab) == ["+1252", "", "−1871", "+626"]
      expect heights(tab) == ["43.567", "", "41.696", "42.322"]
      expect tab.texts(css(".sum dd")) == ["4426", "4419", "+7 mm"]
      expect tab.is_visible("Doesn't close within ±6 mm")
      expect tab.has_text(css(".verdict"), "it was −2 mm.")
      expect tab.texts(css("#comparison tbody tr")) == [
        "1 BM1 → Gate 1 setup 43.565 +1250 +1252 +2 within ±3",
        "2 Gate → Pump 1 setup 41.690 −1875 −1871 Out +4 outside ±3",
        "3 Pump → BM1 1 setup 42.315 +625 +626 +1 within ±3",
      ]
      expect tab.texts(css(".history p")) == [
        "Leg 1: back 2100, forward 848",
        "Leg 2: back 530, forward 2410",
        "Leg 3: back 1726, forward 1100",
        "Leg 2: forward 2410 corrected to 2411",
        "tom signed, closing at −3 mm",
        "sue ordered leg 2 again",
        "Leg 2 again: back 600, forward 2457",
        "Leg 2: forward 2457 corrected to 2471",
        "tom signed, closing at +7 mm",
        "sue accepted",
      ]
    }
  })
}

test "an order that was waiting can be answered with two setups, which cross out the old pair" {
  play_on(saved, () => {
    job = Job.of(signed_in("sue"), signed_in("una"))
    tab = job.trainee.open_tab("/books/{job.id}")
    choose_and_write(tab, "Gate", "200", "change point 1", "1075")
    choose_and_write(tab, "change point 1", "400", "Pump", "1400")
    sign_by_form(tab)
    expect tab.texts(css("#ledger del")) == ["530", "2410"]
    expect lines_of(tab, 2) == [
      "Gate → Pump 530 2410",
      "Measured again",
      "Gate → change point 1 200 1075",
      "change point 1 → Pump 400 1400",
    ]
    expect tab.texts(css(".sum dd")) == ["4426", "4423", "+3 mm"]
  })
}
