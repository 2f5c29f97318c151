import test_tabs { BrowserTab, css }
import server/scenarios { kill, start, wait }
import ../helpers { measured_yard }
import ../main { play }
import ./page_helpers { sign_by_form }

with scenarios, test_tabs

test "signing reveals the closing error and each leg, and closes the readings" {
  play(() => {
    job = measured_yard()
    tab = job.trainee.open_tab("/books/{job.id}")
    expect tab.count(css("#result")) == 0 and not tab.screen().contains("43.565")
    sign_by_form(tab)

    expect tab.texts(css(".sum dd")) == ["4356", "4358", "−2 mm"]
    expect tab.is_visible("Closes within ±6 mm")
    expect tab.has_text(css(".verdict"), "But 1 leg is outside its allowance.")
    expect tab.texts(css("#comparison tbody tr")) == [
      "1 BM1 → Gate 1 setup 43.565 +1250 +1252 +2 within ±3",
      "2 Gate → Pump 1 setup 41.690 −1875 −1880 Out −5 outside ±3",
      "3 Pump → BM1 1 setup 42.315 +625 +626 +1 within ±3",
    ]
    expect tab.count(css("#ledger tbody button")) == 0 and tab.count(css("dialog")) == 0
  })
}

test "the remark that's given at signing is kept for both people, even after a restart" {
  play(() => {
    job = measured_yard()
    tab = job.trainee.open_tab("/books/{job.id}")
    tab.click("Sign the book")
    tab.type("Remarks (optional)", "Gusty. Una held the staff.")
    tab.click("Sign and see the result")
    kill()
    start([])

    for person in [copy job.trainee, copy job.surveyor] {
      expect person.open_tab("/books/{job.id}").texts(css(".history q"))
        == ["Gusty. Una held the staff."]
    }
  })
}

test "the sums use a corrected reading, and a loop that's too far out is said to be" {
  play(() => {
    job = measured_yard()
    job.correct(0, 0, :back, 2200, "Misread")
    watching = job.surveyor.open_tab("/books/{job.id}")
    expect watching.has_text(css("#result"), "tom can't see it until they sign")
    expect not watching.is_visible("Sign the book")

    tab = job.trainee.open_tab("/books/{job.id}")
    sign_by_form(tab)
    expect tab.texts(css(".sum dd")) == ["4456", "4358", "+98 mm"]
    expect tab.is_visible("Doesn't close within ±6 mm")
  })
}

test "a trainee is stopped once if a reading changed while they were about to sign" {
  play(() => {
    job = measured_yard()
    tab = job.trainee.open_tab("/books/{job.id}")
    tab.click("Sign the book")
    job.correct(0, 0, :back, 2101, "From my phone")
    wait(15s)
    tab.click("Sign and see the result")
    expect tab.has_text(css("body"), "has changed since") and tab.count(css("#result")) == 0
    tab.click("Sign and see the result")
    expect tab.texts(css(".sum dd"))[2] == "−1 mm"
  })
}

test "a trainee who goes back to correct a reading keeps the remark that they've typed" {
  play(() => {
    job = measured_yard()
    tab = job.trainee.open_tab("/books/{job.id}")
    tab.click("Sign the book")
    tab.type("Remarks (optional)", "Gusty")
    tab.click("Not yet")
    tab.click("Correct the backward reading of leg 1, 2100")
    tab.type("Correct reading (mm)", "2101")
    tab.type("Reason", "Misread")
    tab.click("Cross out and correct")

    sign_by_form(tab)
    expect tab.texts(css(".history q")) == ["Misread", "Gusty"]
    expect not tab.screen().contains("may not have been saved")
  })
}
