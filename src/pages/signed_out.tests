// A session ends under an open screen. test/signed_out.py checks what's left hidden in the page.
import test_tabs { BrowserTab, css }
import server/scenarios { becomes_true }
import ../account { sign_in_by_form, signed_in }
import ../books
import ../helpers { issued_yard }
import ../main { play }

with scenarios, test_tabs

fn sign_out_from_elsewhere(tab: BrowserTab, name: Str) {
  signed_in(name).send(Server.account.change_password("a-password", "another-password"))
  expect becomes_true(1m, () => tab.is_visible("Your session has ended."))
}

fn sign_in_again(tab: BrowserTab, name: Str) {
  sign_in_by_form(tab, name, "another-password")
  expect not tab.is_visible("Your session has ended.")
}

test "a trainee's half-typed setup is still there when they've signed in again" {
  play(() => {
    job = issued_yard()
    tab = job.tom.open_tab("/books/{job.id}")
    tab.type("Back to BM1 (mm)", "2100")
    tab.click("change point 1")
    sign_out_from_elsewhere(tab, "tom")
    sign_in_again(tab, "tom")
    expect tab.value("Back to BM1 (mm)") == "2100"

    tab.type("Forward to change point 1 (mm)", "840")
    tab.click("Write in ink")
    expect tab.texts(css("#ledger .setup")) == ["BM1 → change point 1 2100 840"]
  })
}
