// The page of readings has each current setup's rise and height, for whoever may see them.
import test_tabs { BrowserTab, css }
import server/scenarios { becomes_true }
import ../helpers { hill, hill_at_minus_1, issued, point, signed }
import ../main { play }
import ../plan { Plan }
import ./page_helpers { heights, rises, sign_by_form, start_line }

with scenarios, test_tabs

test "a signed book has a rise and a height for each setup, which end at the closing error" {
  play(() => {
    job = signed(hill(), hill_at_minus_1)
    for tab in job.open_for_both() {
      expect tab.texts(css("#ledger thead th"))
        == ["Setup", "Back (mm)", "Forward (mm)", "Rise (mm)", "Height (m)"]
      expect start_line(tab) == ["Starts at BM1 10.000"] and tab.count(css("#ledger .start")) == 1
      expect rises(tab) == ["+1252", "+3200", "+3050", "+2900", "+3006", "−4500", "−4400", "−4509"]
      expect heights(tab)
        == ["11.252", "14.452", "17.502", "20.402", "23.408", "18.908", "14.508", "9.999"]
      expect tab.texts(css(".sum dd"))[2] == "−1 mm"
    }
  })
}

test "a leg that's measured again has figures for its new run, and none for its old one" {
  play(() => {
    job = signed(hill(), hill_at_minus_1)
    job.order_again(2)
    job.run(2, [(300, 3700), (350, 3700), (400, 3700), (450, 3801)])
    job.sign()
    for tab in job.open_for_both() {
      expect rises(tab)[..5] == ["+1252", "+3200", "+3050", "+2900", "+3006"]
      expect heights(tab)[..5] == ["11.252", "14.452", "17.502", "20.402", "23.408"]
      expect rises(tab)[5..] == ["", "", "", "−3400", "−3350", "−3300", "−3351"]
      expect heights(tab)[5..] == ["", "", "", "20.008", "16.658", "13.358", "10.007"]
      expect tab.texts(css(".sum dd"))[2] == "+7 mm"
    }
  })
}

test "a corrected setup has one rise and one height, and a run that was started again has none" {
  play(() => {
    job = issued(hill())
    job.run(0, [(2100, 850)])
    job.run(1, [(3600, 400)], last_to: :change_point)
    job.start_again(1, "Kicked the plate")
    job.run(1, [(4500, 450), (4500, 450), (4500, 450)])
    job.run(2, [(0, 9999), (1000, 4401)])
    job.correct(0, 0, :fore, 840, "Misread")
    job.sign()
    job.accept()
    for tab in job.open_for_both() {
      expect tab.texts(css("#ledger .setup")) == [
        "BM1 → Gate 2100 Misread 850 840 +1260 11.260",
        "Gate → change point 1 3600 400",
        "Gate → change point 1 4500 450 +4050 15.310",
        "change point 1 → change point 2 4500 450 +4050 19.360",
        "change point 2 → Tower 4500 450 +4050 23.410",
        "Tower → change point 1 0 9999 −9999 13.411",
        "change point 1 → BM1 1000 4401 −3401 10.010",
      ]
      expect tab.texts(css(".sum dd"))[2] == "+10 mm"
    }
  })
}

fn expect_without_result(tab: BrowserTab, expected_rises: [Text], expected_heights: [Text]) {
  expect becomes_true(15s, () => rises(tab) == expected_rises)
  expect heights(tab) == expected_heights and tab.count(css("#result")) == 0
}

test "the surveyor watches the figures arrive, with no heights after an unfinished leg" {
  play(() => {
    job = issued(hill())
    desk = job.surveyor.open_tab("/books/{job.id}")
    expect start_line(desk) == ["Starts at BM1 10.000"]
    job.run(0, [(2100, 850)])
    job.run(1, [(3600, 400)], last_to: :change_point)
    expect_without_result(desk, ["+1250", "+3200"], ["11.250", "14.450"])
    job.start_again(0, "Wrong peg")
    expect_without_result(desk, ["", "+3200"], ["", ""])
    job.run(0, [(2000, 748)])
    expect_without_result(desk, ["", "+1252", "+3200"], ["", "11.252", "14.452"])
  })
}

test "a rise or a height of zero has no sign, and a height may be negative" {
  play(() => {
    points = [point(1, "Quay", 0.250), point(2, "Slip", -0.005)].list()
    job = issued(Plan { ..hill(), title: "Dock", points })
    job.run(0, [(1000, 1000), (1000, 1250), (1000, 1005)])
    job.run(1, [(1255, 1000)])
    job.sign()
    for tab in job.open_for_both() {
      expect start_line(tab) == ["Starts at Quay 0.250"]
      expect rises(tab) == ["0", "−250", "−5", "+255"]
      expect heights(tab) == ["0.250", "0.000", "−0.005", "0.250"]
    }
  })
}

fn expect_only_readings(tab: BrowserTab) {
  expect tab.texts(css("#ledger thead th")) == ["Setup", "Back (mm)", "Forward (mm)"]
  expect tab.count(css("#ledger :is(.start, .level)")) == 0 and not tab.screen().contains("10.000")
  expect tab.is_visible("Each setup's rise and height are added when you sign.")
}

test "a trainee has no rises or heights until they sign, and an order takes them away again" {
  play(() => {
    job = issued(hill())
    job.measure(hill_at_minus_1)
    tab = job.trainee.open_tab("/books/{job.id}")
    expect_only_readings(tab)
    sign_by_form(tab)
    expect heights(tab).last() == "9.999"
    expect not tab.is_visible("Each setup's rise and height are added when you sign.")

    job.order_again(0)
    expect becomes_true(15s, () => tab.is_visible("Leg 1 of 3, setup 1"))
    expect_only_readings(tab)
    job.run(0, [(2100, 850)])
    expect becomes_true(15s, () => tab.is_visible("Sign the book"))
    expect_only_readings(tab)
    sign_by_form(tab)
    expect heights(tab).last() == "9.997"
  })
}
