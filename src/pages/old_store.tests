// The files in src/old_store were saved in a scene, by a release that let anyone join, and took any
// text that wasn't blank. Tom joined as "?". Sue issued him `helpers.yard` with the title ".", and
// with U+200E as its third point's name. He has written leg 1, and corrected it with U+200E as his
// reason.
import test_tabs { css, open_tab }
import server/scenarios
import ../account { sign_in_by_form, signed_in }
import ../books
import ../helpers { Job }
import ../main { play_on }
import ./page_helpers { sign_by_form }

with scenarios, test_tabs

const saved = embed "../old_store/"

test "a trainee who joined by themselves can still sign in" {
  play_on(saved, () => {
    tab = open_tab("/")
    sign_in_by_form(tab, "tom", "a-password")
    expect tab.texts(css(".covers h2")) == ["."]
  })
}

test "an old book with an invisible reason opens, and can be finished, signed and accepted" {
  play_on(saved, () => {
    job = Job.of(signed_in("sue"), signed_in("tom"))
    (toms, sues) =
      (job.trainee.open_tab("/books/{job.id}"), job.surveyor.open_tab("/books/{job.id}"))
    for tab in [toms, sues] { expect tab.texts(css("#ledger del")) == ["2010"] }
    expect job.surveyor.send(Server.books.one(job.id)).legs[0].runs.current.lines[0].back[1].reason
      == "\u{200e}"

    job.record(1, 530, 2410)
    job.record(2, 1726, 1100)
    toms.reload()
    sign_by_form(toms)
    expect toms.texts(css(".sum dd"))[2] == "−2 mm"

    job.accept()
    toms.reload()
    expect toms.is_visible("Sue accepted this book.") and toms.texts(css("#ledger del")) == ["2010"]
  })
}
