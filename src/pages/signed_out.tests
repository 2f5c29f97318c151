// A session ends under an open screen. test/signed_out.py checks what's left hidden in the page.
import test_tabs { BrowserTab, css }
import server/scenarios { becomes_true }
import ../account { sign_in_by_form, signed_in }
import ../books
import ../helpers { hill, issued, issued_yard, signed_yard, surveyor, yard }
import ../loops
import ../main { play }

with scenarios, test_tabs

fn sign_out_from_elsewhere(tab: BrowserTab, name: Str) {
  signed_in(name).send(Server.account.change_password("a-password", "another-password"))
  expect becomes_true(1m, () => tab.is_visible("Your session has ended."))
}

fn sign_in_again(tab: BrowserTab, name: Str) {
  sign_in_by_form(tab, name, "another-password")
  expect not tab.is_visible("Your session has ended.")
}

test "a trainee's half-typed setup is still there when they've signed in again" {
  play(() => {
    job = issued_yard()
    tab = job.trainee.open_tab("/books/{job.id}")
    tab.type("Back to BM1 (mm)", "2100")
    tab.click("change point 1")
    sign_out_from_elsewhere(tab, "tom")
    sign_in_again(tab, "tom")
    expect tab.value("Back to BM1 (mm)") == "2100"

    tab.type("Forward to change point 1 (mm)", "840")
    tab.click("Write in ink")
    expect tab.texts(css("#ledger .setup")) == ["BM1 → change point 1 2100 840"]
  })
}

test "a surveyor's half-written order keeps its leg and its reason, and the result comes back" {
  play(() => {
    job = signed_yard()
    tab = job.surveyor.open_tab("/books/{job.id}")
    tab.click("Order a leg again")
    is_chosen = each(true, false)
    if is_chosen { tab.type("Leg", "3. Pump → BM1 (+1 mm, within ±3)") }
    tab.type("Reason", "Staff not upright")
    sign_out_from_elsewhere(tab, "sue")
    sign_in_again(tab, "sue")
    expect tab.texts(css(".sum dd")) == ["4356", "4358", "−2 mm"]

    // Leg 2 is the one that's suggested.
    tab.click("Send the order")
    order = job.trainee.send(Server.books.one(job.id)).order
    expect order?.leg == (if is_chosen { 2 } else { 1 }) and order?.reason == "Staff not upright"
  })
}

test "the loop editor has its heights again after a sign-in, with all that was typed" {
  play(() => {
    sue = surveyor("sue")
    id = sue.send(Server.loops.add(yard()))
    tab = sue.open_tab(each("/loops/{id}/edit", "/loops/{id}/copy"))
    tab.type("Title", "Quay")
    tab.type("Height of point 2 (m)", "47.777")
    sign_out_from_elsewhere(tab, "sue")
    sign_in_again(tab, "sue")
    expect tab.value("Height of point 2 (m)") == "47.777"
    expect not tab.screen().contains("may not have been saved")

    tab.click("Save the loop")
    expect tab.texts(css("h1")) == ["Quay"]
    expect tab.texts(css("#points td:nth-child(3)")) == ["42.315", "47.777", "41.690"]
  })
}

test "Escape doesn't uncover a loop, and nor does a trainee's signing in over it" {
  play(() => {
    job = issued(hill())
    tab = job.surveyor.open_tab("/loops/{job.loop_id}")
    expect tab.count(css("#points")) == 1
    sign_out_from_elsewhere(tab, "sue")
    tab.press("escape")
    expect tab.is_visible("Your session has ended.")

    sign_in_by_form(tab, "tom", "a-password")
    expect tab.texts(css("h1")) == ["You don't have permission to do that."]
    expect tab.count(css("#points")) == 0
  })
}
