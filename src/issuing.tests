import calls { Edit, Seen }
import tasks
import server/scenarios
import ./account { signed_in }
import ./helpers { issued_yard, surveyor, yard }
import ./loops { OwnLoop }
import ./main { play }
import ./people { id_of, invited }
import ./covers

with scenarios

test "each trainee gets a blank book of their own" {
  play(() => {
    (sue, (tom, tom_id), (una, una_id)) = (surveyor("sue"), invited("tom"), invited("una"))
    (yard_id, quay_id) =
      (sue.send(Server.loops.add(yard())), sue.send(Server.loops.add(yard("Quay"))))
    sue.send(Server.issuing.issue(yard_id, [tom_id, una_id], none))
    sue.send(Server.issuing.issue(quay_id, [tom_id], none))

    expect tom.send(Server.covers.mine()).map(it => it.title) == ["Quay", "Yard"]
    expect una.send(Server.covers.mine()).map(it => (it.title, it.status)) == [("Yard", :blank)]
    expect sue.send(Server.covers.issued(yard_id)).map(it => it.trainee) == ["una", "tom"]
    expect sue.send(Server.covers.issued(none)).size == 3
    expect surveyor("sam").send(Server.covers.issued(each(none, some(yard_id)))).is_empty()
  })
}

test "a whole class is issued its books at once, and all of them are listed" {
  play(() => {
    sue = surveyor("sue")
    for i in 0..60 {
      sue.send(Server.people.invite("Trainee {i}", "t{i}@example.com", :trainee))
    }

    ids = sue.send(Server.people.list()).filter(it => it.role is :trainee).map(it => it.id)
    loop_id = sue.send(Server.loops.add(yard()))
    sue.send(Server.issuing.issue(loop_id, ids, none))

    expect sue.send(Server.covers.issued(loop_id)).map(it => it.trainee)
      == List.filled_by(60, i => "Trainee {59 - i}")
    expect sue.send(Server.loops.list())[0].book_count == 60
  })
}

test "a book isn't issued twice, or to anyone but a trainee, and then none of the batch is" {
  play(() => {
    (job, (_, una_id), (_, vic_id)) = (issued_yard(), invited("una"), invited("vic"))
    signed_in("admin").send(Server.people.set_disabled(vic_id, true))
    (sam_id, ann_id) = (invited("sam", :surveyor).1, invited("ann", :admin).1)
    for other in [
      job.trainee_id,
      una_id,
      vic_id,
      sam_id,
      ann_id,
      id_of(job.surveyor, "sue"),
      "nobody",
    ] {
      expect job.surveyor.send(Server.issuing.issue(job.loop_id, [una_id, other], none)) fails e
        and e.field == "trainee_ids"
    }

    expect job.surveyor.send(Server.covers.issued(none)).size == 1
  })
}

test "of several tabs that issue the same book at once, one succeeds" {
  play(() => {
    (job, (una, una_id)) = (issued_yard(), invited("una"))
    issuing = Server.issuing.issue(job.loop_id, [una_id], none)
    replies = tasks.map_index(3, _ => job.surveyor.post_call(issuing))
    expect replies.count(reply => reply.status() < 300) == 1
    expect una.send(Server.covers.mine()).size == 1
  })
}

test "a due date can't have passed everywhere" {
  play(() => {
    // It's 09:00 UTC on March 1, which is still February 28 in the Pacific.
    (job, (_, una_id)) = (issued_yard(), invited("una"))
    expect job.surveyor.send(
      Server.issuing.issue(job.loop_id, [una_id], time.Date.parse("2027-02-27"))
    ) fails e and e.message == "That date has already passed."
    job.surveyor.send(Server.issuing.issue(job.loop_id, [una_id], time.Date.parse("2027-02-28")))
  })
}

test "only the loop's surveyor issues or withdraws its books" {
  play(() => {
    (job, (_, una_id)) = (issued_yard(), invited("una"))
    for (other, kind) in [
      (surveyor("sam"), calls.CallErrorKind.not_found),
      (job.trainee, calls.CallErrorKind.forbidden),
    ] {
      expect other.send(Server.issuing.issue(job.loop_id, [una_id], none)) fails e
        and e.kind == kind
      expect other.send(Server.issuing.withdraw(job.id)) fails e and e.kind == kind
    }
  })
}

test "a surveyor who has been demoted or disabled can't issue books" {
  play(() => {
    (job, admin, (_, una_id)) = (issued_yard(), signed_in("admin"), invited("una"))
    issuing = Server.issuing.issue(job.loop_id, [una_id], none)
    admin.send(Server.people.set_role(id_of(admin, "sue"), :trainee))
    expect job.surveyor.send(issuing) fails e and e.kind is :forbidden
    admin.send(Server.people.set_disabled(id_of(admin, "sue"), true))
    expect job.surveyor.send(issuing) fails e and e.kind is :signed_out
  })
}

test "an invitee can be issued a book, which can still be withdrawn if their invitation is" {
  play(() => {
    job = issued_yard()
    job.surveyor.send(Server.people.invite("una", "una@example.com", :trainee))
    una_id = id_of(job.surveyor, "una")
    job.surveyor.send(Server.issuing.issue(job.loop_id, [una_id], none))
    job.surveyor.send(Server.people.withdraw(una_id))
    left = job.surveyor.send(Server.covers.issued(none))[0]
    expect left.trainee == "A former invitee"
    job.surveyor.send(Server.issuing.withdraw(left.id))
  })
}

test "a loop is fixed for as long as it has a book" {
  play(() => {
    job = issued_yard()
    editing = Server.loops.update(job.loop_id, Edit.of(yard(), yard("Quay")))
    deleting = Server.loops.delete(Seen.of(OwnLoop { id: job.loop_id, plan: yard() }))
    expect job.surveyor.send(editing) fails e and e.message.contains("can't change")
    expect job.surveyor.send(deleting) fails e and e.message.contains("can't change")

    job.surveyor.send(Server.issuing.withdraw(job.id))
    expect job.trainee.send(Server.covers.mine()).is_empty()
    _ = job.surveyor.send(editing)
  })
}
