// A trainee may start a leg again, which crosses out its whole run.
import test_tabs { BrowserTab, css }
import server/scenarios { becomes_true }
import ../helpers { hill, hill_at_plus_1, issued, measured_yard, signed }
import ../main { play }
import ./page_helpers {
  choose_and_write, lines_of, ring, sign_by_form, start_again_by_form, write_setup,
}

with scenarios, test_tabs

test "a run that's started again stays whole above its successor, and counts as one correction" {
  play(() => {
    job = issued(hill())
    job.run(0, [(2100, 850)])
    job.run(1, [(3600, 400), (3500, 450)], last_to: :change_point)
    job.correct(1, 1, :back, 3050, "Swapped")
    tab = job.trainee.open_tab("/books/{job.id}")
    start_again_by_form(tab, 2, "Kicked the plate")
    expect tab.count(css("dialog, #notices button")) == 0 and tab.is_focused("Back to Gate (mm)")
    expect tab.is_visible("Leg 2 of 3, setup 1") and tab.is_checked("Tower")

    job.run(1, [(4500, 450), (4500, 450), (4500, 450)])
    job.correct(1, 1, :fore, 455, "Misread")
    tab.reload()
    write_setup(tab, "Tower", "0", "BM1", "9999")
    expect tab.count(css(".alert, .field-error, .form-error")) == 0
    sign_by_form(tab)

    for shown in [tab, job.surveyor.open_tab("/books/{job.id}")] {
      expect lines_of(shown, 2) == [
        "Gate → change point 1 3600 400",
        "change point 1 → change point 2 Swapped 3500 3050 450",
        "Started again: Kicked the plate",
        "Gate → change point 1 4500 450",
        "change point 1 → change point 2 4500 Misread 450 455",
        "change point 2 → Tower 4500 450",
      ]
      expect shown.texts(css("#ledger del")) == ["3600", "400", "3500", "3050", "450", "450"]
      expect shown.texts(css(".sum dd"))[2] == "+3396 mm"
      expect shown.has_text(css(".verdict"), "it was +3401 mm.")
      expect shown.texts(css("#comparison tbody tr"))[1]
        == "2 Gate → Tower 3 setups 23.400 +12150 +12145 −5 within ±5"
      expect shown.texts(css(".history p"))[3..6] == [
        "Leg 2, setup 2: backward 3500 corrected to 3050",
        "Leg 2 started again",
        "Leg 2, setup 1, to change point 1: back 4500, forward 450",
      ]
      expect shown.texts(css(".history q")) == ["Swapped", "Kicked the plate", "Misread"]
      expect shown.count(css("#ledger tbody button")) == 0
    }

    listed = job.surveyor.open_tab("/").texts(css("#books tbody tr"))
    expect listed[0].starts_with("tom Hill Awaiting review 3 of 3 3 +3396 mm")
  })
}

test "an earlier leg that's started again comes first, and a later one keeps its setups" {
  play(() => {
    job = issued(hill())
    job.run(0, [(2100, 848)])
    job.run(1, [(3600, 400)], last_to: :change_point)
    tab = job.trainee.open_tab("/books/{job.id}")
    expect tab.count(css("#ledger .leg-heading button")) == 2
    start_again_by_form(tab, 1, "Wrong peg")
    expect job.record(1, 3500, 450, to: :change_point) fails e
      and e.message == "Measure the legs in order."
    expect tab.texts(css("#ledger button.current")) == ["3600", "400"]

    write_setup(tab, "BM1", "2101", "Gate", "850")
    expect tab.is_visible("Leg 2 of 3, setup 2")
    choose_and_write(tab, "change point 1", "3500", "Tower", "450")
    expect lines_of(tab, 2) == ["Gate → change point 1 3600 400", "change point 1 → Tower 3500 450"]
    expect tab.texts(css("#ledger del")) == ["2100", "848"]
  })
}

test "a fresh start takes away the result and the signature, but not the other finished legs" {
  play(() => {
    job = measured_yard()
    tab = job.trainee.open_tab("/books/{job.id}")
    start_again_by_form(tab, 1, "Wrong peg")
    expect not tab.is_visible("Sign the book") and ring(tab) == ["next", "measured", "measured"]
    expect job.surveyor.open_tab("/books/{job.id}").count(css("#result")) == 0
    expect job.trainee.open_tab("/").texts(css(".covers .end")) == ["2 of 3 legs"]
  })
}

test "an ordered leg can be started again once it has a new setup, and no other can" {
  play(() => {
    job = signed(hill(), hill_at_plus_1)
    job.order_again(0)
    tab = job.trainee.open_tab("/books/{job.id}")
    expect tab.count(css("#ledger tbody button")) == 0
    write_setup(tab, "BM1", "1500", "Gate", "900")
    expect tab.count(css("#ledger .leg-heading button")) == 1

    // These words can't pass for the order's badge.
    start_again_by_form(tab, 1, "Measured again")
    expect not tab.is_visible("Sign the book")
    write_setup(tab, "BM1", "2100", "Gate", "850")
    expect lines_of(tab, 1) == [
      "BM1 → Gate 2100 848",
      "Measured again",
      "BM1 → Gate 1500 900",
      "Started again: Measured again",
      "BM1 → Gate 2100 850",
    ]
    expect tab.count(css("#ledger .badge")) == 1 and tab.count(css("#ledger q")) == 1
    sign_by_form(tab)
    expect tab.texts(css(".sum dd"))[2] == "−1 mm"
  })
}

test "an invisible reason for a fresh start is refused at its field" {
  play(() => {
    job = measured_yard()
    tab = job.trainee.open_tab("/books/{job.id}")
    start_again_by_form(tab, 1, ".")
    expect tab.texts(css(".field-error")) == ["Include at least one letter or digit."]
    expect tab.is_focused("Reason") and job.seen().value.entry_count == 3
  })
}

test "a dialog closes when another device crosses out the run that it was opened for" {
  play(() => {
    job = measured_yard()
    tab = job.trainee.open_tab("/books/{job.id}")
    tab.click(each("Correct the backward reading of leg 2, 530", "Start leg 2 again"))
    job.start_again(1, "Wrong peg")
    job.run(1, [(600, 2475)])
    expect becomes_true(15s, () => lines_of(tab, 2).last() == "Gate → Pump 600 2475")
    expect tab.count(css("dialog")) == 0
  })
}
