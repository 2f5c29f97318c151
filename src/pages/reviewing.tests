import test_tabs { BrowserTab, css }
import server/scenarios { becomes_true, wait }
import ../account { signed_in }
import ../helpers { hill, hill_at_plus_10, measured_yard, signed, signed_yard }
import ../main { play }
import ../people { id_of }
import ./page_helpers { lines_of, sign_by_form, write_setup }

with scenarios, test_tabs

test "a leg is ordered again, measured, signed for and accepted" {
  play(() => {
    job = signed_yard()
    (desk, field) =
      (job.surveyor.open_tab("/books/{job.id}"), job.trainee.open_tab("/books/{job.id}"))
    expect not field.is_visible("Accept")
    desk.click("Order a leg again")
    desk.type("Reason", "Check the bubble")
    desk.click("Send the order")

    // The leg that was furthest out was suggested.
    expect becomes_true(
      15s,
      () => field.is_visible("sue ordered leg 2, Gate → Pump, measured again."),
    )
    expect field.texts(css(".alert p")) == ["Check the bubble"]
    expect field.count(css("#result")) == 0 and not field.screen().contains("closing at")
    write_setup(field, "Gate", "600", "Pump", "2475")
    expect lines_of(field, 2) == ["Gate → Pump 530 2410", "Measured again", "Gate → Pump 600 2475"]
    expect field.texts(css("#ledger tbody button")) == ["Start again", "600", "2475"]
    sign_by_form(field)
    expect field.texts(css(".sum dd")) == ["4426", "4423", "+3 mm"]

    expect becomes_true(15s, () => desk.is_visible("Accept"))
    desk.click("Accept")
    desk.type("Remarks (optional)", "Well done")
    desk.click("Accept the book")
    expect becomes_true(15s, () => field.is_visible("sue accepted this book."))
    expect field.texts(css(".alert p")) == ["Well done"]
    expect not desk.is_visible("Order a leg again")
    expect field.texts(css(".history p"))[3..] == [
      "tom signed, closing at −2 mm",
      "sue ordered leg 2 again",
      "Leg 2 again: back 600, forward 2475",
      "tom signed, closing at +3 mm",
      "sue accepted",
    ]
    expect field.texts(css(".history q")) == ["Check the bubble", "Well done"]
  })
}

test "a surveyor can order a leg other than the one that's suggested" {
  play(() => {
    job = signed_yard()
    desk = job.surveyor.open_tab("/books/{job.id}")
    desk.click("Order a leg again")
    desk.type("Leg", "3. Pump → BM1 (+1 mm, within ±3)")
    desk.type("Reason", "For practice")
    desk.click("Send the order")
    expect job.trainee.open_tab("/books/{job.id}").is_visible("Leg 3 of 3, setup 1")
  })
}

test "the surveyor sees when each correction was made, and what they did to the closing error" {
  play(() => {
    job = measured_yard()
    wait(1h)
    job.correct(1, 0, :fore, 2401, "Swapped")
    job.correct(1, 0, :fore, 2408, "Misread")
    desk = job.surveyor.open_tab("/books/{job.id}")
    expect desk.texts(css(".history p"))[2..] == [
      "Leg 3: back 1726, forward 1100",
      "Leg 2: forward 2410 corrected to 2401",
      "Leg 2: forward 2401 corrected to 2408",
    ]
    times = desk.texts(css(".history small"))
    expect times[2].starts_with("Mar 1, 2027, 9:0") and times[3].starts_with("Mar 1, 2027, 10:0")
    expect desk.texts(css(".sum dd"))[2] == "0 mm"
    expect desk.is_visible(
      "As first written, by each leg's first finished run before any correction, it was −2 mm."
    )
  })
}

fn tap_outside_dialog(tab: BrowserTab) {
  tab.point_at(css("dialog"), -20.0, -20.0)
  tab.pointer_down()
  tab.pointer_up()
}

test "a stray tap beside the dialog doesn't lose a surveyor's remarks" {
  play(() => {
    job = signed_yard()
    desk = job.surveyor.open_tab("/books/{job.id}")
    desk.click("Accept")
    desk.type("Remarks (optional)", "Well done")
    tap_outside_dialog(desk)
    expect desk.count(css("dialog")) == 1 and desk.value("Remarks (optional)") == "Well done"
  })
}

test "of two legs that are equally near their allowances, an order suggests the earlier" {
  play(() => {
    job = signed(hill(), [[(2100, 849)], [(6075, 0), (6078, 0)], [(0, 6700), (0, 6703)]])
    desk = job.surveyor.open_tab("/books/{job.id}")
    expect desk.texts(css(".sum dd"))[2] == "+1 mm"
    desk.click("Order a leg again")
    expect desk.texts(css("dialog option")) == [
      "1. BM1 → Gate (+1 mm, within ±3)",
      "2. Gate → Tower (+3 mm, within ±4)",
      "3. Tower → BM1 (−3 mm, within ±4)",
    ]
    desk.type("Reason", "Again")
    desk.click("Send the order")
    expect job.trainee.open_tab("/books/{job.id}").is_visible("Leg 2 of 3, setup 1")
  })
}

test "a surveyor who is made a trainee has no such book, until they're a surveyor again" {
  play(() => {
    (job, admin) = (signed(hill(), hill_at_plus_10), signed_in("admin"))
    admin.send(Server.people.set_role(id_of(admin, "sue"), :trainee))
    desk = job.surveyor.open_tab("/books/{job.id}")
    expect desk.texts(css("h1")) == ["You have no such book. It may have been withdrawn."]

    admin.send(Server.people.set_role(id_of(admin, "sue"), :surveyor))
    desk.reload()
    expect desk.texts(css(".sum dd")) == ["14250", "14240", "+10 mm"]
    desk.click("Accept")
    desk.click("Accept the book")
    expect desk.is_visible("sue accepted this book.")
  })
}
