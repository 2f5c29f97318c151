// A reason, a person's name, a title and a point's name each need a visible letter or digit.
import test_tabs { css }
import server/scenarios { checkpoint, wait }
import ../book { Reason }
import ../books
import ../helpers { measured_yard, signed_yard, surveyor, yard }
import ../loops
import ../main { play }
import ../people

with scenarios, test_tabs

const refusal = "Include at least one letter or digit."

test "a correction's reason needs a visible letter or digit, in any script" {
  play(() => {
    job = measured_yard()
    before = job.surveyor.send(Server.books.one(job.id))
    invisible: [Reason] = ["\u{200e}", "\u{2800}", "\u{3164}", "\u{ad}", "\u{301}", "."]
    for reason in invisible {
      expect job.correct(0, 0, :back, 1, reason) fails e and e.field == "reason"
    }

    expect job.surveyor.send(Server.books.one(job.id)) == before

    visible: [Reason] = ["7", "誤読", "Misread."]
    for i, reason in visible {
      job.correct(i, 0, :back, 1, reason)
      expect job.surveyor.send(
        Server.books.one(job.id)
      ).legs[i].runs.current.lines[0].back[1].reason == Text(reason)
    }
  })
}

test "an invisible reason for a correction is refused at its field" {
  play(() => {
    job = measured_yard()
    tab = job.trainee.open_tab("/books/{job.id}")
    tab.click("Correct the backward reading of leg 1, 2100")
    tab.type("Correct reading (mm)", "2101")
    tab.type("Reason", "\u{200e}")
    tab.click("Cross out and correct")
    expect tab.texts(css(".field-error")) == [refusal] and tab.is_focused("Reason")
    expect job.seen().value.entry_count == 3
  })
}

test "an invisible reason for an order is refused at its field" {
  play(() => {
    job = signed_yard()
    tab = job.surveyor.open_tab("/books/{job.id}")
    tab.click("Order a leg again")
    tab.type("Reason", "\u{200e}")
    tab.click("Send the order")
    expect tab.texts(css(".field-error")) == [refusal] and tab.is_focused("Reason")
    expect job.seen().value.entry_count == 4
  })
}

test "an invitee's invisible name is refused at its field, and they aren't mailed" {
  play(() => {
    sue = surveyor("sue")
    (tab, since) = (sue.open_tab("/people"), checkpoint())
    tab.click("Invite someone")
    tab.type("Their name", "\u{200e}")
    tab.type("Their email", "tom@example.com")
    tab.click("Invite")
    expect tab.texts(css(".field-error")) == [refusal] and tab.is_focused("Their name")
    wait(1m)
    expect since.outgoing_calls("MAIL").is_empty() and sue.send(Server.people.list()).size == 2
  })
}

test "an invisible title or point's name is refused at its field, in a copy or an edit" {
  play(() => {
    sue = surveyor("sue")
    id = sue.send(Server.loops.add(yard()))
    tab = sue.open_tab(each("/loops/{id}/copy", "/loops/{id}/edit"))
    label = each("Title", "Point 1", "Point 3")
    tab.type(label, "\u{200e}")
    tab.click("Save the loop")
    expect tab.texts(css(".field-error")) == [refusal] and tab.is_focused(label)
    expect sue.send(Server.loops.list()).size == 1 and sue.send(Server.loops.one(id)).plan == yard()
  })
}

test "remarks, instructions and descriptions may be anything" {
  play(() => {
    job = measured_yard()
    job.sign("\u{200e}")
    job.accept(".")

    var plan = yard()
    (plan.instructions, plan.points[0].description) = ("\u{200e}", "→")
    expect job.surveyor.send(Server.loops.one(job.surveyor.send(Server.loops.add(plan)))).plan
      == plan
  })
}
