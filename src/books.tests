import calls { Edit }
import server/scenarios { anonymous }
import server/two_worlds
import ../share/measures { Allowance, Height, Meters }
import ./account { signed_in }
import ./entries
import ./helpers { issued_yard, Job, measured_yard, signed_yard, surveyor, yard }
import ./issuing
import ./loops
import ./main { play }
import ./people { id_of, invited }
import ./plan { Plan }

with scenarios

// The closing error that Tom is sent with the open book, and with its cover.
fn shown_to_tom(job: Job) -> (Int?, Int?) {
  (
    job.tom.send(Server.books.one(job.id)).report?.closing_error,
    job.tom.send(Server.covers.mine())[0].outcome?.closing_error,
  )
}

test "a trainee gets the result only while their book is signed" {
  play(() => {
    job = measured_yard()
    expect shown_to_tom(job) == (none, none)
    job.tom.send(Server.entries.sign(job.seen(), ""))
    expect shown_to_tom(job) == (-2, -2)

    job.sue.send(Server.entries.order_again(job.seen(), 1, "Again"))
    expect shown_to_tom(job) == (none, none)
    job.tom.send(Server.entries.record(job.seen(), 1, 600, 2475))
    expect shown_to_tom(job) == (none, none)
    job.tom.send(Server.entries.sign(job.seen(), ""))
    expect shown_to_tom(job) == (3, 3)
  })
}

test "the surveyor gets the result once every leg is measured" {
  play(() => {
    job = issued_yard()
    expect job.sue.send(Server.books.one(job.id)).report is none
    job.measure()
    expect job.sue.send(Server.books.one(job.id)).report?.closing_error == -2
  })
}

// A loop with the yard's points, where the gate is `rise` mm higher.
fn raised_yard(rise: Int, allowance: Allowance) -> Plan {
  var raised = Plan { ..yard(), closing_allowance: allowance, leg_allowance: allowance }
  raised.points[1].height = Height.of(Meters.units(43_565 + rise)) else panic("that's in range")
  raised
}

test "each book is compared with its own loop, among others that are older and newer" {
  play(() => {
    (sue, sam, (tom, tom_id)) = (surveyor("sue"), surveyor("sam"), invited("tom"))
    var jobs = List<Job>()
    for (owner, plan) in [
      (copy sue, raised_yard(0, 1)),
      (copy sue, raised_yard(4, 2)),
      (copy sam, raised_yard(-20, 25)),
    ] {
      owner.send(Server.issuing.issue(owner.send(Server.loops.add(plan)), [tom_id], none))
      job = Job.of(owner, tom)
      job.measure()
      tom.send(Server.entries.sign(job.seen(), ""))
      jobs.push(job)
    }

    _ = sue.send(Server.loops.add(raised_yard(300, 0)))
    expected: List<(List<Int>, Bool, List<Int>)> = [
      ([2, -5, 1], false, [0, 1]),
      ([-2, -1, 1], true, []),
      ([22, -25, 1], true, []),
    ]
    for i, job in jobs {
      for person in [copy job.tom, copy job.sue] {
        open = person.send(Server.books.one(job.id))
        (some(found), some(outcome)) = (open.report, open.cover.outcome) else panic("it's signed")
        expect (found.legs.map(leg => leg.difference), found.closes, outcome.legs_outside)
          == expected[i]
      }
    }
  })
}

test "a promotion doesn't show a trainee the heights" {
  play(() => {
    job = measured_yard()
    signed_in("admin").send(Server.people.set_role(job.tom_id, :admin))
    expect shown_to_tom(job) == (none, none)
    expect job.tom.send(Server.loops.one(job.loop_id)) fails e and e.kind is :not_found
  })
}

test "a demoted surveyor can't open their books, which their trainees still can" {
  play(() => {
    (job, admin) = (signed_yard(), signed_in("admin"))
    admin.send(Server.people.set_role(id_of(admin, "sue"), :trainee))
    expect job.sue.send(Server.books.one(job.id)) fails e and e.kind is :not_found
    expect shown_to_tom(job) == (-2, -2)
  })
}

// This runs twice with different heights. At the end the outsiders make every call, including any
// that's added later, and the test fails if one of their replies differs.
test "nothing that a trainee does before signing tells them the heights, even if another has signed" {
  set_time_limit(5m)
  two_worlds.run(play, except: ["POST /_calls/entries/sign"], worlds => {
    (sue, sam, (tom, tom_id), (una, una_id)) =
      (surveyor("sue"), surveyor("sam"), invited("tom"), invited("una"))
    loop_id = sue.send(Server.loops.add(yard()))
    var (higher, lower) = (yard(), yard())
    (higher.points[1].height, lower.points[1].height) = (43.567, 43.001)
    _ = worlds.secretly_either(
      owner: sue,
      outsiders: [tom, sam, anonymous()],
      () => sue.post_call(Server.loops.update(loop_id, Edit.of(yard(), higher))),
      () => sue.post_call(Server.loops.update(loop_id, Edit.of(yard(), lower))),
    )

    // A right guess at the heights is refused just as a wrong one is.
    expect sam.send(Server.loops.update(loop_id, Edit.of(higher, yard()))) fails _

    sue.send(Server.issuing.issue(loop_id, [tom_id, una_id], none))
    (toms, unas) = (Job.of(sue, tom), Job.of(sue, una))
    toms.measure()
    tom.send(Server.entries.correct(toms.seen(), 0, :back, 2101, "Misread"))
    unas.measure()
    una.send(Server.entries.sign(unas.seen(), ""))
  })
}
