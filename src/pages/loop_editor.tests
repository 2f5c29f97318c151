import test_tabs { BrowserTab, css, TabStorageArea }
import server/scenarios { wait }
import ../helpers { issued_yard, surveyor, yard }
import ../loops
import ../main { play }
import ./page_helpers { type_point }

with scenarios, test_tabs

test "a surveyor sets out a loop, and reads back its heights and rises" {
  play(() => {
    tab = surveyor("sue").open_tab("/loops")
    tab.click("Set out a loop")
    tab.type("Title", "Yard")
    type_point(tab, 1, "BM1", "42.315")
    type_point(tab, 2, "Spare", "40")
    type_point(tab, 3, "Gate", "43.5")
    tab.click("Add a point")
    type_point(tab, 4, "Pump", "41.69")
    tab.click("Remove point 2")
    tab.click("Save the loop")

    expect tab.is_visible("3 legs · close within ±10 mm · each leg within ±4 mm × √setups")
    expect tab.texts(css("#points tbody tr"))
      == ["BM1 42.315 +1185", "Gate 43.500 −1810", "Pump 41.690 +625"]
    tab.click("Loops")
    expect tab.is_visible("BM1 → Gate → Pump → BM1")
  })
}

test "a slipped decimal point is explained, and what was typed stays" {
  play(() => {
    sue = surveyor("sue")
    tab = sue.open_tab("/loops/{sue.send(Server.loops.add(yard()))}/edit")
    tab.type("Height of point 2 (m)", "435.65")
    tab.click("Save the loop")
    expect tab.has_text(css(".field-error"), "One leg can't reach here from BM1")
    expect tab.value("Height of point 2 (m)") == "435.65"
  })
}

// All that the browser has stored, wherever it has put it.
fn kept_on_device(tab: BrowserTab) -> Text {
  TabStorageArea.all
    .flat_map(area => tab.stored_keys(area).filter_map(key => tab.stored(area, key)))
    .join("\n")
}

test "a height that's typed isn't kept on the device, which a trainee may use next" {
  play(() => {
    sue = surveyor("sue")
    id = sue.send(Server.loops.add(yard()))
    tab = sue.open_tab(each("/loops/new", "/loops/{id}/edit", "/loops/{id}/copy"))
    type_point(tab, 2, "Culvert", "47.777")
    wait(10s)
    tab.hide()

    kept = kept_on_device(tab)
    expect kept.contains("Culvert")
    for height in ["47.777", "47777", "42.315", "42315"] { expect not kept.contains(height) }
  })
}

type Edit = height | new_point | removed_point

// The heights aren't stored, so nothing could bring them back.
test "the editor asks before a link or a reload loses any kind of edit" {
  play(() => {
    sue = surveyor("sue")
    id = sue.send(Server.loops.add(yard()))
    address: Text = each("/loops/new", "/loops/{id}/edit", "/loops/{id}/copy")
    tab = sue.open_tab(address)
    match each(Edit.all) {
      :height => tab.type("Height of point 2 (m)", "47.777")
      :new_point => tab.click("Add a point")
      :removed_point => tab.click("Remove point 1")
    }

    tab.click("People")
    expect tab.address() == address
    tab.reload()
    expect tab.browser_messages() == ["Leave without saving this loop?", "Leave site?"]
  })
}

test "the editor doesn't ask if nothing has changed, or at Save or Cancel" {
  play(() => {
    sue = surveyor("sue")
    id = sue.send(Server.loops.add(yard()))
    tab = sue.open_tab(each("/loops/new", "/loops/{id}/edit", "/loops/{id}/copy"))
    tab.reload()
    tab.type("Title", "Quay")
    for n in 1..=3 { type_point(tab, n, "P{n}", "{n}") }
    tab.click(each("Save the loop", "Cancel"))
    tab.click("People")
    expect tab.address() == "/people" and tab.browser_messages().is_empty()
  })
}

test "a point keeps its height when it's moved" {
  play(() => {
    sue = surveyor("sue")
    id = sue.send(Server.loops.add(yard()))
    tab = sue.open_tab("/loops/{id}/edit")
    tab.press_in("Move Point 1", "space")
    tab.press("down")
    tab.press("space")
    tab.click("Save the loop")
    points = yard().points
    expect sue.send(Server.loops.one(id)).plan.points == [points[1], points[0], points[2]]
  })
}

test "deleting a loop asks first" {
  play(() => {
    sue = surveyor("sue")
    tab = sue.open_tab("/loops/{sue.send(Server.loops.add(yard()))}")
    tab.click("Delete")
    expect sue.send(Server.loops.list()).size == 1
    tab.click("Delete the loop")
    expect tab.address() == "/loops" and tab.count(css(".covers li")) == 0
  })
}

test "a loop that has books is copied to mend a height, and the original stays as it was" {
  play(() => {
    job = issued_yard()
    tab = job.surveyor.open_tab("/loops/{job.loop_id}")
    tab.click("Copy")
    tab.type("Title", "Yard, mended")
    tab.type("Height of point 2 (m)", "43.560")
    tab.click("Save the loop")
    expect tab.texts(css("#points tbody tr"))[..2] == ["BM1 42.315 +1245", "Gate 43.560 −1870"]
    expect job.surveyor.send(Server.loops.one(job.loop_id)).plan == yard()
    tab.click("Loops")
    expect tab.texts(css(".covers .badge")) == ["3 legs", "0 books", "3 legs", "1 book"]
  })
}
