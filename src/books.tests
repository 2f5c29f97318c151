import calls { Edit, Seen }
import server/scenarios { anonymous, TestClient }
import server/two_worlds
import ../share/measures { Allowance, Height, Meters }
import ./account { signed_in }
import ./entries
import ./helpers { issued_yard, Job, measured_yard, signed_yard, surveyor, yard }
import ./issuing
import ./loops { OwnLoop }
import ./main { play }
import ./people { id_of, invited }
import ./plan { Plan }

with scenarios

// The closing error that Tom is sent with the open book, and with its cover.
fn shown_to_tom(job: Job) -> (Int?, Int?) {
  (
    job.trainee.send(Server.books.one(job.id)).report?.closing_error,
    job.trainee.send(Server.covers.mine())[0].outcome?.closing_error,
  )
}

test "a trainee gets the result only while their book is signed" {
  play(() => {
    job = measured_yard()
    expect shown_to_tom(job) == (none, none)
    job.sign()
    expect shown_to_tom(job) == (-2, -2)

    job.order_again(1)
    expect shown_to_tom(job) == (none, none)
    job.record(1, 600, 2475)
    expect shown_to_tom(job) == (none, none)
    job.sign()
    expect shown_to_tom(job) == (3, 3)
  })
}

test "the surveyor gets the result once every leg is measured" {
  play(() => {
    job = issued_yard()
    expect job.surveyor.send(Server.books.one(job.id)).report is none
    job.measure()
    expect job.surveyor.send(Server.books.one(job.id)).report?.closing_error == -2
  })
}

// The starting height and then each setup's, if the person is sent any levels.
fn heights_sent(person: TestClient, job: Job) -> List<Int?>? {
  levels = try person.send(Server.books.one(job.id)).levels
  [some(levels.start)].list() + levels.legs.flat_map(leg => leg.map(level => level.height))
}

test "a trainee gets the rises and heights only while signed, and the surveyor always" {
  play(() => {
    job = issued_yard()
    expect heights_sent(job.trainee, job) is none and heights_sent(job.surveyor, job) == [42_315]
    job.measure()
    first: List<Int?> = [42_315, 43_567, 41_687, 42_313]
    expect heights_sent(job.trainee, job) is none and heights_sent(job.surveyor, job) == first
    job.sign()
    expect heights_sent(job.trainee, job) == first

    job.order_again(1)
    expect heights_sent(job.trainee, job) is none and heights_sent(job.surveyor, job) == first
    job.run(1, [(600, 2475)])
    second: List<Int?> = [42_315, 43_567, 41_692, 42_318]
    expect heights_sent(job.trainee, job) is none and heights_sent(job.surveyor, job) == second
    job.sign()
    expect heights_sent(job.trainee, job) == second
  })
}

// The yard, with its gate `rise` mm higher, and with `allowance` for closing and for each leg.
fn raised_yard(rise: Int, allowance: Allowance? = none) -> Plan {
  var raised = yard()
  if allowance is some(both) {
    (raised.closing_allowance, raised.leg_allowance) = (both, both)
  }

  raised.points[1].height = Height.of(Meters.units(43_565 + rise)) else panic("that's in range")
  raised
}

test "each book is compared with its own loop, among others that are older and newer" {
  play(() => {
    (sue, sam, (tom, tom_id)) = (surveyor("sue"), surveyor("sam"), invited("tom"))
    var jobs = List<Job>()
    for (owner, plan) in [
      (copy sue, raised_yard(0, 1)),
      (copy sue, raised_yard(4, 2)),
      (copy sam, raised_yard(-20, 25)),
    ] {
      owner.send(Server.issuing.issue(owner.send(Server.loops.add(plan)), [tom_id], none))
      job = Job.of(owner, tom)
      job.measure()
      job.sign()
      jobs.push(job)
    }

    _ = sue.send(Server.loops.add(raised_yard(300, 0)))
    expected: List<(List<Int>, Bool, List<Int>)> = [
      ([2, -5, 1], false, [0, 1]),
      ([-2, -1, 1], true, []),
      ([22, -25, 1], true, []),
    ]
    for i, job in jobs {
      for person in [copy job.trainee, copy job.surveyor] {
        open = person.send(Server.books.one(job.id))
        (some(found), some(outcome)) = (open.report, open.cover.outcome) else panic("it's signed")
        expect (found.legs.map(leg => leg.difference), found.closes, outcome.legs_outside)
          == expected[i]
      }
    }
  })
}

test "a promotion doesn't show a trainee the heights" {
  play(() => {
    job = measured_yard()
    signed_in("admin").send(Server.people.set_role(job.trainee_id, :admin))
    expect shown_to_tom(job) == (none, none) and heights_sent(job.trainee, job) is none
    expect job.trainee.send(Server.loops.one(job.loop_id)) fails e and e.kind is :not_found
  })
}

test "a demoted surveyor can't open their books, which their trainees still can" {
  play(() => {
    (job, admin) = (signed_yard(), signed_in("admin"))
    admin.send(Server.people.set_role(id_of(admin, "sue"), :trainee))
    expect job.surveyor.send(Server.books.one(job.id)) fails e and e.kind is :not_found
    expect shown_to_tom(job) == (-2, -2)
  })
}

// Adds the yard, with its first point and its gate at other heights in each world. Returns the
// loop's id.
fn add_secret_yard(
  edit worlds: two_worlds.Worlds,
  sue: TestClient,
  outsiders: [TestClient],
) -> Text {
  loop_id = sue.send(Server.loops.add(yard()))
  var lowered = raised_yard(-564)
  lowered.points[0].height = 42.207
  _ = worlds.secretly_either(
    owner: sue,
    outsiders: outsiders,
    () => sue.post_call(Server.loops.update(loop_id, Edit.of(yard(), raised_yard(2)))),
    () => sue.post_call(Server.loops.update(loop_id, Edit.of(yard(), lowered))),
  )

  loop_id
}

// These run twice with different heights. At the end the outsiders make every call, including any
// that's added later, and the test fails if one of their replies differs.
test "nothing that a trainee does before signing tells them the heights, even if another has signed" {
  set_time_limit(5m)
  two_worlds.run(play, except: ["POST /_calls/entries/sign"], worlds => {
    (sue, sam, (tom, tom_id), (una, una_id)) =
      (surveyor("sue"), surveyor("sam"), invited("tom"), invited("una"))
    loop_id = add_secret_yard(edit worlds, sue, [tom, sam, anonymous()])

    // A right guess at the heights is refused just as a wrong one is.
    expect sam.send(Server.loops.update(loop_id, Edit.of(raised_yard(2), yard()))) fails _

    sue.send(Server.issuing.issue(loop_id, [tom_id, una_id], none))
    (toms, unas) = (Job.of(sue, tom), Job.of(sue, una))
    toms.measure()
    toms.correct(0, 0, :back, 2101, "Misread")
    unas.measure()
    unas.sign()
    toms.start_again(1, "Kicked the plate")
    toms.run(1, [(200, 1100), (330, 1310)])
  })
}

// Signs, and has the second leg sent back. The trainee doesn't look at the result in between, so
// they have no right to anything that differs between the worlds.
fn sign_and_send_back(job: Job) {
  job.sign()
  signed = Seen.of(job.surveyor.send(Server.books.one(job.id)).edition)
  job.surveyor.send(Server.entries.order_again(signed, 1, "Again"))
}

test "an order hides the heights again, both before and after the leg is measured" {
  set_time_limit(5m)
  two_worlds.run(play, except: ["POST /_calls/entries/sign"], worlds => {
    (sue, (tom, tom_id), (una, una_id)) = (surveyor("sue"), invited("tom"), invited("una"))
    loop_id = add_secret_yard(edit worlds, sue, [tom, una])
    sue.send(Server.issuing.issue(loop_id, [tom_id, una_id], none))
    (toms, unas) = (Job.of(sue, tom), Job.of(sue, una))

    // Tom has just had a second order, and can't sign yet.
    toms.measure()
    sign_and_send_back(toms)
    toms.record(1, 600, 2475)
    sign_and_send_back(toms)
    expect toms.sign() fails e and e.message == "Measure that leg again before you sign."
    expect toms.start_again(1, "Kicked the plate") fails e
      and e.message == "Measure that leg first."

    // Una has started her leg again, measured it and corrected it, and only has to sign.
    unas.measure()
    sign_and_send_back(unas)
    unas.run(1, [(200, 1100)], last_to: :change_point)
    unas.start_again(1, "Kicked the plate")
    unas.record(1, 600, 2475)
    unas.correct(1, 0, :fore, 2477, "Misread")
    expect una.send(Server.books.one(unas.id)).may_sign

    // The test can't make up these calls. The second has a guess that's right in one world.
    guess = Seen.of(OwnLoop { id: loop_id, plan: raised_yard(2) })
    for job in [toms, unas] {
      expect job.trainee.send(Server.entries.accept(job.seen(), "")) fails e
        and e.kind is :forbidden
      expect job.trainee.send(Server.loops.delete(guess)) fails e and e.kind is :forbidden
    }
  })
}

// The second loop shares heights with the first in one world, and is 5 mm higher in the other.
test "a trainee and another surveyor can't tell whether loops share heights" {
  set_time_limit(5m)
  two_worlds.run(play, except: ["POST /_calls/entries/sign"], worlds => {
    (first, sam) = (signed_yard(), surveyor("sam"))
    (sue, tom) = (copy first.surveyor, copy first.trainee)
    sam.send(Server.issuing.issue(sam.send(Server.loops.add(yard())), [first.trainee_id], none))

    var shifted = yard()
    for i in 0..3 {
      shifted.points[i].height = Height(shifted.points[i].height + 0.005)
    }

    loop_id = sue.send(Server.loops.add(yard()))
    _ = worlds.secretly_either(
      owner: sue,
      outsiders: [tom, sam, anonymous()],
      () => sue.post_call(Server.loops.update(loop_id, Edit.of(yard(), raised_yard(2)))),
      () => sue.post_call(Server.loops.update(loop_id, Edit.of(yard(), shifted))),
    )

    sue.send(Server.issuing.issue(loop_id, [first.trainee_id], none))
    second = Job.of(sue, tom)
    second.run(0, [(200, 1100)], last_to: :change_point)
    second.start_again(0, "Kicked the plate")
    second.measure()
    second.correct(0, 0, :back, 2101, "Misread")
  })
}

test "a promotion doesn't show a trainee which of their books share heights" {
  play(() => {
    job = issued_yard()
    job.surveyor.send(
      Server.issuing.issue(job.surveyor.send(Server.loops.add(yard())), [job.trainee_id], none)
    )
    signed_in("admin").send(Server.people.set_role(job.trainee_id, :admin))
    expect job.surveyor.send(Server.books.one(job.id)).related.size == 1
    expect job.trainee.send(Server.books.one(job.id)).related.is_empty()
    expect job.trainee.send(Server.issuing.related(job.loop_id)).is_empty()
  })
}
