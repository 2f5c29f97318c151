import test_tabs { BrowserTab, css }
import server/scenarios { becomes_true, wait }
import ../account { joined }
import ../helpers { issued, issued_yard, measured_yard, yard }
import ../main { play }
import ../people { invited }
import ./page_helpers { ledger, lines_of, write_setup }

with scenarios, test_tabs

test "a trainee is led round the loop, and the surveyor sees each setup arrive" {
  play(() => {
    job = issued_yard()
    (tab, watching) = (job.trainee.open_tab("/"), job.surveyor.open_tab("/books/{job.id}"))
    tab.click("Yard")
    write_setup(tab, "BM1", "2100", "Gate", "0848")
    expect tab.is_visible("Leg 2 of 3, setup 1") and tab.is_focused("Back to Gate (mm)")
    expect tab.value("Back to Gate (mm)") == ""
    write_setup(tab, "Gate", "530", "Pump", "2410")
    write_setup(tab, "Pump", "1726", "BM1", "1100")

    expected: List<Text> = [
      "1 BM1 → Gate",
      "BM1 → Gate 2100 848",
      "2 Gate → Pump",
      "Gate → Pump 530 2410",
      "3 Pump → BM1",
      "Pump → BM1 1726 1100",
    ]
    expect ledger(tab) == expected and not tab.is_visible("Write in ink")
    expect becomes_true(15s, () => ledger(watching) == expected)
    expect watching.count(css("#ledger tbody button")) == 0
  })
}

test "a trainee is told the allowances, the instructions and where to find each point" {
  play(() => {
    var plan = yard()
    (plan.points[0].description, plan.points[2].description) = ("Brass bolt", "Top of the flange")
    job = issued(plan)

    tab = job.trainee.open_tab("/books/{job.id}")
    expect tab.is_visible("3 legs · close within ±6 mm · each leg within ±3 mm × √setups")
    expect tab.texts(css("aside .prose")) == ["Keep the sights equal."]
    expect tab.texts(css("dl.points > *")) == ["BM1", "Brass bolt", "Pump", "Top of the flange"]
  })
}

test "a reading in meters, or one that's too large, is explained and isn't written" {
  play(() => {
    job = issued_yard()
    tab = job.trainee.open_tab("/books/{job.id}")
    write_setup(tab, "BM1", each("2.105", "21000", "-5"), "Gate", "848")
    expect tab.count(css(".field-error")) == 1 and tab.value("Forward to Gate (mm)") == "848"
    expect job.seen().value.entry_count == 0
  })
}

test "a correction crosses out the old reading, for both people to see" {
  play(() => {
    job = measured_yard()
    tab = job.trainee.open_tab("/books/{job.id}")
    tab.click("Correct the forward reading of leg 2, 2410")
    tab.type("Correct reading (mm)", "2410")
    tab.type("Reason", "Swapped two digits")
    tab.click("Cross out and correct")
    expect tab.is_visible("That's the reading that the book already has.")
    tab.type("Correct reading (mm)", "2401")
    tab.click("Cross out and correct")

    for shown in [tab, job.surveyor.open_tab("/books/{job.id}")] {
      expect lines_of(shown, 2) == ["Gate → Pump 530 Swapped two digits 2410 2401"]
      expect shown.texts(css("#ledger del")) == ["2410"]
    }
  })
}

test "a correction along the way keeps what's typed for the next setup, and doesn't stop it" {
  play(() => {
    job = issued_yard()
    tab = job.trainee.open_tab("/books/{job.id}")
    write_setup(tab, "BM1", "2010", "Gate", "848")
    tab.type("Back to Gate (mm)", "530")
    tab.click("Correct the backward reading of leg 1, 2010")
    tab.type("Correct reading (mm)", "2100")
    tab.type("Reason", "Swapped")
    tab.click("Cross out and correct")
    tab.type("Forward to Pump (mm)", "2410")
    tab.click("Write in ink")
    expect lines_of(tab, 1) == ["BM1 → Gate Swapped 2010 2100 848"]
    expect lines_of(tab, 2) == ["Gate → Pump 530 2410"]
  })
}

test "a setup is written once, whatever the network does" {
  play(() => {
    job = issued_yard()
    tab = job.trainee.open_tab("/books/{job.id}")
    tab.set_network(each(:lost_request(1), :lost_reply(1), :repeat(5s)))
    write_setup(tab, "BM1", "2100", "Gate", "848")
    wait(45s)
    expect job.seen().value.entry_count == 1 and tab.is_visible("Leg 2 of 3, setup 1")
  })
}

test "readings that are typed with no signal stay in the form until they can be written" {
  play(() => {
    job = issued_yard()
    tab = job.trainee.open_tab("/books/{job.id}")
    tab.set_network(:offline)
    write_setup(tab, "BM1", "2100", "Gate", "848")
    wait(1m)
    expect tab.value("Back to BM1 (mm)") == "2100"
    tab.set_network(:ok)
    tab.click("Write in ink")
    expect lines_of(tab, 1) == ["BM1 → Gate 2100 848"]
  })
}

test "a setup that arrives late doesn't replace one from another device, or land on the next leg" {
  play(() => {
    job = issued_yard()
    tab = job.trainee.open_tab("/books/{job.id}")
    tab.set_network(:late_request(2s))
    write_setup(tab, "BM1", "1111", "Gate", "2222")
    job.record(0, 2100, 848)
    wait(10s)
    expect tab.has_text(css("body"), "That leg already has its readings.")
    expect lines_of(tab, 1) == ["BM1 → Gate 2100 848"] and lines_of(tab, 2).is_empty()
  })
}

test "a surveyor withdraws a blank book, and a stranger is told that there's none" {
  play(() => {
    job = issued_yard()
    expect joined("una").open_tab("/books/{job.id}").has_text(css("h1"), "You have no such book.")
    tab = job.surveyor.open_tab("/books/{job.id}")
    tab.click("Withdraw")
    tab.click("Withdraw the book")
    expect tab.address() == "/loops/{job.loop_id}" and tab.is_visible("Edit")
  })
}
