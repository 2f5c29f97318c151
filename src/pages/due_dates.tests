// A due date goes by the calendar of whoever is looking at it.
import test_tabs { BrowserTab, css, open_blank_tab }
import time
import server/scenarios { wait }
import ../covers
import ../helpers { hill, hill_at_plus_10, issued, surveyor, yard }
import ../loops
import ../main { play }
import ../people { invited }

with scenarios, test_tabs

fn issue_to_all(tab: BrowserTab, due: Str) {
  tab.click("Issue books")
  tab.click("Choose all who have no book (1)")
  tab.type("Due (optional)", due)
  tab.click("Issue")
}

test "a book isn't issued overdue" {
  play(() => {
    (sue, (tom, _)) = (surveyor("sue"), invited("tom"))
    tab = sue.open_tab("/loops/{sue.send(Server.loops.add(yard()))}")
    issue_to_all(tab, "2027-02-28")
    expect tom.send(Server.covers.mine()).is_empty() and tab.count(css(".field-error")) == 1
  })
}

test "a due date in another year says so" {
  play(() => {
    job = issued(yard(), due: time.Date.parse("2072-03-02"))
    expect job.trainee.open_tab("/").is_visible("Due Mar 2, 2072")
  })
}

test "a desk that's left open overnight shows what has become overdue" {
  play(() => {
    job = issued(yard(), due: time.Date.parse("2027-03-01"))
    wait(14h + 50m)
    desk = job.surveyor.open_tab("/")
    expect desk.is_visible("Due Mar 1")
    wait(12m)
    expect desk.is_visible("Overdue since Mar 1")
  })
}

// A scene starts at 09:00 UTC on March 1.
table Place | zone: Str            | today: Str {
  samoa     | "Pacific/Pago_Pago"  | "2027-02-28"
  london    | "Europe/London"      | "2027-03-01"
  kiribati  | "Pacific/Kiritimati" | "2027-03-01"
}

test "wherever a surveyor is, just the dates from their today are taken, and read back in full" {
  set_time_limit(2m)
  play(() => {
    (place, days) = (each(Place.all), each(-1, 0, 1, 300, 366, 3653))
    due = time.Date.parse(place.today)?.plus_days(days) else panic("that's a date")
    (sue, (tom, _)) = (surveyor("sue"), invited("tom"))

    sue.open_tab("/", browser: "desk").close()  // This signs that browser in.
    tab = open_blank_tab(browser: "desk")
    tab.set_time_zone(place.zone)
    tab.visit("/loops/{sue.send(Server.loops.add(yard()))}")
    issue_to_all(tab, "{due}")

    if days < 0 {
      expect tom.send(Server.covers.mine()).is_empty()
      return
    }

    shown = tab.texts(css(".status-cell small"))[0]
    expect shown.starts_with("Due ")
      and shown.ends_with(if due.year == 2027 { " {due.day}" } else { " {due.day}, {due.year}" })
  })
}

test "an order doesn't make a late book overdue again" {
  play(() => {
    job = issued(hill(), due: time.Date.parse("2027-03-01"))
    wait(48h)
    expect job.trainee.open_tab("/").is_visible("Overdue since Mar 1")

    job.measure(hill_at_plus_10)
    job.sign()
    job.order_again(0)
    for list in [job.trainee.open_tab("/"), job.surveyor.open_tab("/")] {
      expect list.is_visible("Due Mar 1") and not list.screen().contains("Overdue")
    }
  })
}
