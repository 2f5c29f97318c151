// A leg may take several setups, through change points that the trainee chooses.
import test_tabs { BrowserTab, css }
import server/scenarios { wait }
import ../../share/measures { Reading }
import ../helpers { hill, hill_at_plus_1, issued, Job, signed }
import ../main { play }
import ./page_helpers { choose_and_write, lines_of, ring, sign_by_form, write_setup }

with scenarios, test_tabs

fn targets(tab: BrowserTab) -> List<Text> { tab.texts(css(".targets label")) }

fn chosen(tab: BrowserTab) -> List<Text> { tab.texts(css(".targets label:has(:checked)")) }

// All of `hill_at_plus_1` but its last setup, which is 600/3207.
fn nearly_measured_hill() -> Job {
  job = issued(hill())
  job.measure(hill_at_plus_1[..2])
  job.run(2, hill_at_plus_1[2][..4], last_to: :change_point)
  job
}

test "the mark is chosen for a run's first setup, and after a change point the trainee has to say" {
  play(() => {
    job = issued(hill())
    tab = job.trainee.open_tab("/books/{job.id}")
    write_setup(tab, "BM1", "2100", "Gate", "848")
    expect targets(tab) == ["Tower", "change point 1"] and chosen(tab) == ["Tower"]
    choose_and_write(tab, "Gate", "3600", "change point 1", "400")

    expect tab.texts(css(".task hgroup > *")) == ["Leg 2 of 3, setup 2", "Gate → Tower"]
    expect targets(tab) == ["Tower", "change point 2"] and chosen(tab).is_empty()
    expect tab.is_focused("Back to change point 1 (mm)") and tab.value("Forward (mm)") == ""
    tab.type("Back to change point 1 (mm)", "3500")
    tab.type("Forward (mm)", "450")
    tab.click("Write in ink")
    expect tab.count(css(".targets .field-error, .targets + .field-error")) == 1
    expect job.seen().value.entry_count == 2

    tab.click("change point 2")
    expect tab.value("Forward to change point 2 (mm)") == "450"
    tab.click("Write in ink")
    expect chosen(tab).is_empty()
    choose_and_write(tab, "change point 2", "3400", "change point 3", "500")
    choose_and_write(tab, "change point 3", "3300", "Tower", "294")
    expect lines_of(tab, 2) == [
      "Gate → change point 1 3600 400",
      "change point 1 → change point 2 3500 450",
      "change point 2 → change point 3 3400 500",
      "change point 3 → Tower 3300 294",
    ]
    expect tab.is_visible("Leg 3 of 3, setup 1") and chosen(tab) == ["BM1"]
    expect tab.texts(css(".history p")) == [
      "Leg 1: back 2100, forward 848",
      "Leg 2, setup 1, to change point 1: back 3600, forward 400",
      "Leg 2, setup 2, to change point 2: back 3500, forward 450",
      "Leg 2, setup 3, to change point 3: back 3400, forward 500",
      "Leg 2, setup 4, to Tower: back 3300, forward 294",
    ]
  })
}

test "a reload brings back the chosen change point with the readings that were typed" {
  play(() => {
    job = issued(hill())
    tab = job.trainee.open_tab("/books/{job.id}")
    tab.click("change point 1")
    tab.type("Forward to change point 1 (mm)", "400")
    wait(10s)
    tab.reload()
    expect chosen(tab) == ["change point 1"]
      and tab.value("Forward to change point 1 (mm)") == "400"
  })
}

test "a setup that arrives late isn't added to a run that another device has carried on" {
  play(() => {
    job = issued(hill())
    tab = job.trainee.open_tab("/books/{job.id}")
    tab.set_network(:late_request(2s))
    write_setup(tab, "BM1", "1111", "Gate", "2222")
    job.run(0, [(2100, 848)], last_to: :change_point)
    wait(10s)
    expect lines_of(tab, 1) == ["BM1 → change point 1 2100 848"]
    expect tab.value("Back to change point 1 (mm)") == "" and chosen(tab).is_empty()
  })
}

test "there's no signature or result until the last setup, and then every setup counts" {
  play(() => {
    job = nearly_measured_hill()
    (tab, desk) =
      (job.trainee.open_tab("/books/{job.id}"), job.surveyor.open_tab("/books/{job.id}"))
    expect not tab.is_visible("Sign the book") and desk.count(css("#result")) == 0
    expect job.sign() fails e and e.message == "Measure every leg before you sign."
    expect desk.texts(css(".loop-map .progress")) == ["2 of 3"]

    choose_and_write(tab, "change point 4", "600", "BM1", "3207")
    sign_by_form(tab)
    expect tab.texts(css(".sum dd")) == ["18400", "18399", "+1 mm"]
  })
}

test "each leg is judged by its own allowance, in the comparison, the drawings and the lists" {
  play(() => {
    job = signed(hill(), hill_at_plus_1)
    for person in [copy job.trainee, copy job.surveyor] {
      tab = person.open_tab("/books/{job.id}")
      expect tab.texts(css("#comparison tbody tr")) == [
        "1 BM1 → Gate 1 setup 11.250 +1250 +1252 +2 within ±3",
        "2 Gate → Tower 4 setups 23.400 +12150 +12156 +6 within ±6",
        "3 Tower → BM1 5 setups 10.000 −13400 −13407 Out −7 outside ±6",
      ]
      expect tab.is_visible("Closes within ±8 mm")
      expect tab.has_text(css(".verdict"), "But 1 leg is outside its allowance.")
      expect ring(tab) == ["within", "within", "outside"] and tab.count(css("figure .outside")) == 1
    }

    desk = job.surveyor.open_tab("/")
    expect desk.texts(css("#books tbody tr"))[0]
      .starts_with("tom Hill Awaiting review 3 of 3 0 +1 mm 1 ")
    desk.visit("/loops/{job.loop_id}")
    expect desk.texts(css("#points tbody td:last-child")) == ["0 of 1", "0 of 1", "1 of 1"]
  })
}

test "an order suggests the leg that's out, and not a longer one with a larger error" {
  play(() => {
    job = nearly_measured_hill()
    job.run(2, [(600, 3205)])
    job.correct(0, 0, :fore, 846, "Misread")
    job.sign()
    desk = job.surveyor.open_tab("/books/{job.id}")
    desk.click("Order a leg again")
    expect desk.texts(css("dialog option")) == [
      "1. BM1 → Gate (+4 mm, outside ±3)",
      "2. Gate → Tower (+6 mm, within ±6)",
      "3. Tower → BM1 (−5 mm, within ±6)",
    ]
    desk.type("Reason", "Again")
    desk.click("Send the order")
    expect job.trainee.open_tab("/books/{job.id}").is_visible("Leg 1 of 3, setup 1")
  })
}

test "any setup of a run can be corrected, before or after the run is finished" {
  play(() => {
    job = nearly_measured_hill()
    tab = job.trainee.open_tab("/books/{job.id}")
    places = [
      ("backward", "leg 3, setup 2", "change point 1", 450),
      ("forward", "leg 3, setup 4", "change point 4", 3250),
      ("forward", "leg 2, setup 4", "Tower", 294),
    ]
    for (direction, place, point, reading) in places {
      tab.click("Correct the {direction} reading of {place}, {reading}")
      expect tab.has_text(
        css("dialog"),
        "On {place}, the {direction} reading to {point} is {reading}.",
      )
      tab.type("Correct reading (mm)", "{reading + 1}")
      tab.type("Reason", "Misread")
      tab.click("Cross out and correct")
    }

    expect lines_of(tab, 2)[3] == "change point 3 → Tower 3300 Misread 294 295"
    expect lines_of(tab, 3) == [
      "Tower → change point 1 400 3200",
      "change point 1 → change point 2 Misread 450 451 3150",
      "change point 2 → change point 3 500 3100",
      "change point 3 → change point 4 550 Misread 3250 3251",
    ]
    expect tab.texts(css(".history .crossing_out p")) == [
      "Leg 3, setup 2: backward 450 corrected to 451",
      "Leg 3, setup 4: forward 3250 corrected to 3251",
      "Leg 2, setup 4: forward 294 corrected to 295",
    ]
  })
}

test "an ordered leg keeps its old run until the first new setup crosses all of it out" {
  play(() => {
    job = signed(hill(), hill_at_plus_1)
    job.order_again(2)
    (tab, desk) =
      (job.trainee.open_tab("/books/{job.id}"), job.surveyor.open_tab("/books/{job.id}"))
    expect desk.texts(css(".sum dd"))[2] == "+1 mm" and desk.count(css("#ledger del")) == 0
    expect tab.is_visible("Leg 3 of 3, setup 1") and chosen(tab) == ["BM1"]

    choose_and_write(tab, "Tower", "300", "change point 1", "3700")
    desk.reload()
    for shown in [tab, desk] {
      expect lines_of(shown, 3) == [
        "Tower → change point 1 400 3200",
        "change point 1 → change point 2 450 3150",
        "change point 2 → change point 3 500 3100",
        "change point 3 → change point 4 550 3250",
        "change point 4 → BM1 600 3207",
        "Measured again",
        "Tower → change point 1 300 3700",
      ]
      expect shown.count(css("#ledger del")) == 10 and shown.count(css("#result")) == 0
    }

    expect tab.texts(css("#ledger button.current")) == ["300", "3700"]
    expect job.sign() fails _
    expect job.correct(1, 0, :back, 1, "Misread") fails e
      and e.message.starts_with("Only the leg that the surveyor named")

    choose_and_write(tab, "change point 1", "350", "change point 2", "3700")
    choose_and_write(tab, "change point 2", "400", "change point 3", "3700")
    choose_and_write(tab, "change point 3", "450", "BM1", "3801")
    sign_by_form(tab)
    expect tab.texts(css(".sum dd")) == ["17400", "17393", "+7 mm"]
    expect tab.texts(css("#comparison tbody tr"))[2]
      == "3 Tower → BM1 4 setups 10.000 −13400 −13401 −1 within ±6"
    expect tab.has_text(css(".verdict"), "it was +1 mm.")
    expect tab.texts(css(".history p"))[10..] == [
      "tom signed, closing at +1 mm",
      "sue ordered leg 3 again",
      "Leg 3 again, setup 1, to change point 1: back 300, forward 3700",
      "Leg 3, setup 2, to change point 2: back 350, forward 3700",
      "Leg 3, setup 3, to change point 3: back 400, forward 3700",
      "Leg 3, setup 4, to BM1: back 450, forward 3801",
      "tom signed, closing at +7 mm",
    ]
  })
}

test "after 19 change points only the mark is offered, and only the mark is taken" {
  play(() => {
    job = issued(hill())
    job.run(0, List.filled(18, (Reading(1500), Reading(1500))), last_to: :change_point)
    tab = job.trainee.open_tab("/books/{job.id}")
    choose_and_write(tab, "change point 18", "1500", "change point 19", "1500")
    expect targets(tab) == ["Gate"]
    expect job.record(0, 1, 1, to: :change_point) fails e
      and e.message == "A leg takes up to 20 setups, so this one has to go to the mark."

    choose_and_write(tab, "change point 19", "2100", "Gate", "848")
    expect lines_of(tab, 1).size == 20 and tab.is_visible("Leg 2 of 3, setup 1")
    for leg in [1, 2] { job.run(leg, [(0, 0)]) }
    expect job.surveyor.open_tab("/books/{job.id}").texts(css("#comparison tbody tr"))[0]
      == "1 BM1 → Gate 20 setups 11.250 +1250 +1252 +2 within ±13"
  })
}
