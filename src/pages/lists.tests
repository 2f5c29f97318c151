import test_tabs { css }
import time
import server/scenarios { becomes_true, wait }
import ../account { joined, signed_in }
import ../helpers { issued, issued_yard, Job, signed_yard, surveyor, yard }
import ../issuing
import ../loops
import ../main { play }
import ../people { invited }

with scenarios, test_tabs

test "a surveyor issues a book, and it appears on the trainee's open screen" {
  play(() => {
    (sue, shelf) = (surveyor("sue"), joined("tom").open_tab("/"))
    _ = joined("una")
    expect shelf.has_text(css(".empty"), "You have no books yet.")
    tab = sue.open_tab("/loops/{sue.send(Server.loops.add(yard()))}")
    tab.click("Issue books")
    tab.click("Issue")
    expect tab.is_visible("Choose at least one trainee.")
    tab.type("Trainees", "to")
    tab.click("tom (tom@example.com)")
    tab.type("Due (optional)", "2027-03-02")
    tab.click("Issue")

    expect tab.texts(css("#books .row-link")) == ["tom"]
    expect not tab.is_visible("Edit") and not tab.is_visible("Delete")
    expect becomes_true(15s, () => shelf.is_visible("0 of 3 legs"))
    expect shelf.is_visible("Due Mar 2")

    tab.click("Issue books")
    tab.click("Choose all who have no book (1)")
    tab.click("Issue")
    expect tab.texts(css("#books .row-link")) == ["una", "tom"]
  })
}

test "a late book is marked overdue, and can still be signed" {
  play(() => {
    job = issued(yard(), due: time.Date.parse("2027-03-01"))
    tom = copy job.trainee
    expect tom.open_tab("/").is_visible("Due Mar 1")
    wait(24h)
    expect tom.open_tab("/").is_visible("Overdue since Mar 1")

    job.measure()
    expect tom.open_tab("/").is_visible("Ready to sign")
    job.sign()
    tab = tom.open_tab("/")
    expect tab.is_visible("−2 mm") and tab.is_visible("Due Mar 1")
  })
}

// Issues the same loop to one more trainee.
fn classmate(first: Job, name: Str) -> Job {
  (trainee, id) = invited(name)
  first.surveyor.send(Server.issuing.issue(first.loop_id, [id], none))
  Job.of(first.surveyor, trainee)
}

test "the surveyor's desk counts and lists each book as it stands" {
  play(() => {
    toms = signed_yard()
    (unas, vics) = (classmate(toms, "una"), classmate(toms, "vic"))
    _ = classmate(toms, "wes")
    wait(2m)
    vics.record(0, 2100, 848)
    wait(2m)
    unas.measure()
    unas.correct(2, 0, :back, 1737, "Misread")
    wait(2m)

    tab = toms.surveyor.open_tab("/")
    expect tab.texts(css(".stats dd")) == ["1", "2", "1", "0"]
    expect tab.texts(css("#books tbody tr")) == [
      "una Yard In the field 3 of 3 1 +9 mm, too far out 2 2 minutes ago",
      "vic Yard In the field 1 of 3 0 4 minutes ago",
      "wes Yard Not started 0 of 3 0 6 minutes ago",
      "tom Yard Awaiting review 3 of 3 0 −2 mm 1 6 minutes ago",
    ]

    // Tom and Una are both out on the second leg, and only Una on the third.
    tab.visit("/loops/{toms.loop_id}")
    expect tab.texts(css("#points tbody td:last-child")) == ["0 of 2", "2 of 2", "1 of 2"]

    toms.order_again(1)
    unas.sign()
    unas.accept()
    tab.visit("/")
    expect tab.texts(css(".stats dd")) == ["0", "2", "1", "1"]
    expect toms.trainee.open_tab("/").texts(css(".covers .end")) == ["One leg was sent back"]
    expect signed_in("admin").open_tab("/").has_text(css(".empty"), "You haven't issued any books.")
  })
}

test "closing errors are sorted by their size, whichever way they go" {
  play(() => {
    toms = signed_yard()
    for (name, back) in [("una", 2093), ("vic", 2107)] {
      job = classmate(toms, name)
      job.measure()
      job.correct(0, 0, :back, back, "Misread")
    }

    tab = toms.surveyor.open_tab("/")
    tab.click("Closing error")
    expect tab.texts(css("#books .closure")) == ["−2 mm", "+5 mm", "−9 mm, too far out"]
  })
}

test "a trainee's books that need work come before a newer one that's signed" {
  play(() => {
    older = issued_yard()
    quay_id = older.surveyor.send(Server.loops.add(yard("Quay")))
    older.surveyor.send(Server.issuing.issue(quay_id, [older.trainee_id], none))
    newer = Job.of(older.surveyor, older.trainee)
    newer.measure()
    newer.sign()
    expect older.trainee.open_tab("/").texts(css(".covers h2")) == ["Yard", "Quay"]
  })
}

test "only the trainees who can be issued a book are offered" {
  play(() => {
    (job, _, (_, vic_id)) = (issued_yard(), invited("una"), invited("vic"))
    job.surveyor.send(Server.people.set_disabled(vic_id, true))
    tab = job.surveyor.open_tab("/loops/{job.loop_id}")
    tab.click("Issue books")
    tab.type("Trainees", "example")
    expect tab.texts(css("[role=option]")) == ["una (una@example.com)"]
  })
}
