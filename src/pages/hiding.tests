// The page has the readings, so it could add them up even though the server never does.
import test_tabs { BrowserTab, css }
import server/scenarios { becomes_true }
import ../helpers { issued_yard, Job, signed_yard }
import ../issuing
import ../main { play }
import ../people { invited }
import ./page_helpers { choose_and_write, sign_by_form, start_again_by_form }

with scenarios, test_tabs

// `shelf` stays on the list of books. `readings` has three setups, a correction, a setup again and
// two through change points.
data Trainee { job: Job, tab: BrowserTab, shelf: BrowserTab, readings: List<Text> }

fn Trainee.new(job: Job, readings: List<Text>) -> Trainee {
  (tab, shelf) = (job.trainee.open_tab("/books/{job.id}"), job.trainee.open_tab("/"))
  Trainee { job, tab, shelf, readings }
}

// Writes the two readings that begin at `first`.
fn Trainee.write(self, from: Str, to: Str, first: Int) {
  choose_and_write(@tab, from, @readings[first], to, @readings[first + 1])
}

// All that they can see, with their name, their book's id and each of their readings blotted out.
fn Trainee.blotted_screens(self) -> Text {
  @shelf.reload()
  var seen = "{@tab.title()}\n{@tab.screen()}\n{@shelf.screen()}".replace(@job.id, "ID")
  for i, reading in @readings { seen = seen.replace(reading, "reading {i}") }
  seen.replace("tim", "tom")
}

// Both take the same step, and then see just the same.
fn expect_alike_after(pair: [Trainee], step: fn(Trainee)) {
  for trainee in pair { step(trainee) }
  expect pair[0].blotted_screens() == pair[1].blotted_screens()
}

test "a good loop and a bad one look alike until they're signed, and again after an order" {
  set_time_limit(2m)
  play(() => {
    (toms, (tim, tim_id)) = (issued_yard(), invited("tim"))
    toms.surveyor.send(Server.issuing.issue(toms.loop_id, [tim_id], none))

    // Tom's loop closes at −2, −1 and then +2 mm, and Tim's at +998, +1075 and then −1920 mm.
    pair = [
      Trainee(toms, [
        "2311", "1059", "1530", "3410", "1726", "1100", "2312", "1600", "3475", "1234", "1235",
        "1357", "1359",
      ]),
      Trainee(Job.of(toms.surveyor, tim), [
        "4100", "4848", "7530", "5410", "7726", "8100", "4177", "9600", "5475", "8642", "2468",
        "1199", "6199",
      ]),
    ]

    expect_alike_after(pair, it => it.write("BM1", "Gate", 0))
    expect_alike_after(pair, it => it.write("Gate", "Pump", 2))
    expect_alike_after(pair, it => it.write("Pump", "BM1", 4))
    expect_alike_after(
      pair,
      it => it.tab.click("Correct the backward reading of leg 1, {it.readings[0]}"),
    )
    expect_alike_after(pair, it => it.tab.type("Correct reading (mm)", it.readings[6]))
    expect_alike_after(pair, it => {
      it.tab.type("Reason", "Misread")
      it.tab.click("Cross out and correct")
    })

    expect_alike_after(pair, it => it.tab.click("Sign the book"))

    for trainee in pair { trainee.tab.click("Sign and see the result") }
    expect pair.map(it => it.tab.texts(css(".sum dd"))[2]) == ["−1 mm", "+1075 mm"]

    expect_alike_after(pair, it => {
      it.job.order_again(1)
      expect becomes_true(15s, () => it.tab.is_visible("Leg 2 of 3, setup 1"))
    })

    expect_alike_after(pair, it => it.write("Gate", "change point 1", 9))
    expect_alike_after(pair, it => start_again_by_form(it.tab, 2, "Kicked the plate"))
    expect_alike_after(pair, it => it.write("Gate", "change point 1", 11))
    expect_alike_after(pair, it => it.write("change point 1", "Pump", 7))

    for trainee in pair { sign_by_form(trainee.tab) }
    expect pair.map(it => it.tab.texts(css(".sum dd"))[2]) == ["+2 mm", "−1920 mm"]
  })
}

// Back draws a screen's old answers until it has new ones, which with no signal may be a long time.
test "Back doesn't bring a result back once the page has heard of an order" {
  play(() => {
    job = signed_yard()
    is_in_book = each(true, false)
    tab = job.trainee.open_tab(if is_in_book { "/" } else { "/books/{job.id}" })
    tab.click(if is_in_book { "Yard" } else { "Books" })
    job.order_again(1)
    expect becomes_true(15s, () => tab.is_visible("Measuring again"))

    tab.set_network(:offline)
    tab.back()
    expect tab.is_visible("Yard")
    for figure in ["−2 mm", "43.565", "+1252"] { expect not tab.screen().contains(figure) }

    tab.set_network(:ok)
    job.run(1, [(530, 2407)])
    job.sign()
    expect becomes_true(1m, () => tab.screen().contains("+1 mm"))
  })
}
