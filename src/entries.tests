import tasks
import server/scenarios { kill, start, wait }
import ./account { joined, signed_in }
import ./book { Reason }
import ./books
import ./helpers { issued_yard, Job, measured_yard, signed_yard, surveyor }
import ./issuing
import ./main { play }
import ./people

with scenarios

fn backsights(job: Job, leg: Int) -> List<Int> {
  book.readings(job.surveyor.send(Server.books.one(job.id)).legs[leg].runs, :back)
}

test "the surveyor sees a crossed-out reading, with when and why, even after a restart" {
  play(() => {
    job = measured_yard()
    wait(10m)
    job.correct(1, 0, :back, 503, "Swapped two digits")
    kill()
    start([])
    inks = job.surveyor.send(Server.books.one(job.id)).legs[1].runs.current.lines[0].back
    expect backsights(job, 1) == [530, 503]
    expect inks[1].reason == "Swapped two digits" and inks[1].at - inks[0].at >= 10m
  })
}

test "nobody but its owner enters readings in a book, or signs it" {
  play(() => {
    job = issued_yard()
    others = [copy job.surveyor, joined("una"), surveyor("sam"), signed_in("admin")]
    for other in others {
      expect other.send(Server.entries.record(job.seen(), 0, 1, 1, :mark)) fails _
    }

    job.measure()
    for i, other in others {
      kind: calls.CallErrorKind = if i == 0 { :forbidden } else { :not_found }
      expect other.send(Server.entries.correct(job.seen(), 0, 0, :back, 1, "Why not")) fails e
        and e.kind == kind
      expect other.send(Server.entries.start_again(job.seen(), 0, "Why not")) fails e
        and e.kind == kind
      expect other.send(Server.entries.sign(job.seen(), "")) fails e and e.kind == kind
      if i > 0 {
        expect other.send(Server.books.one(job.id)) fails e and e.kind is :not_found
      }
    }

    expect job.seen().value.entry_count == 3
  })
}

test "nobody but its surveyor orders a leg again, or accepts a book" {
  play(() => {
    job = signed_yard()
    for other in [copy job.trainee, surveyor("sam"), signed_in("admin")] {
      expect other.send(Server.entries.order_again(job.seen(), 1, "Again")) fails _
      expect other.send(Server.entries.accept(job.seen(), "")) fails _
    }

    // Being made a surveyor doesn't let Tom review his own book.
    signed_in("admin").send(Server.people.set_role(job.trainee_id, :surveyor))
    expect job.trainee.send(Server.entries.accept(job.seen(), "")) fails e
      and e.message == "Only the book's surveyor can review it."
  })
}

test "a leg that's measured again keeps its old readings, and the others stay closed" {
  play(() => {
    job = signed_yard()
    expect job.correct(1, 0, :back, 535, "To close") fails e
      and e.message == "This book is signed, so its readings can't change."
    job.order_again(1, "Check the bubble")
    expect job.correct(0, 0, :back, 2102, "To close") fails e
      and e.message.starts_with("Only the leg that the surveyor named")
    expect job.sign() fails e and e.message == "Measure that leg again before you sign."

    job.record(1, 600, 2475)
    job.sign()
    job.accept("Good")
    expect backsights(job, 1) == [530, 600]
  })
}

// Tom asks to start the leg again. This returns why he can't, and checks that nothing has changed.
fn refusal_to_start(job: Job, leg: Int, reason: Reason = "Kicked the plate") -> Text {
  before = job.surveyor.send(Server.books.one(job.id))
  job.start_again(leg, reason) catch e {
    expect job.surveyor.send(Server.books.one(job.id)) == before
    return e.message
  }

  panic("it was taken")
}

test "a leg is only started again with a legible reason, when its readings could be corrected" {
  play(() => {
    job = issued_yard()
    expect refusal_to_start(job, each(-1, 0, 3)) == "Measure that leg first."
    job.measure()
    expect refusal_to_start(job, 0, ".") == "Include at least one letter or digit."
    job.sign()
    expect refusal_to_start(job, 0) == "This book is signed, so its readings can't change."

    job.order_again(2)
    expect refusal_to_start(job, 2) == "Measure that leg first."
    job.run(2, [(300, 3700)], last_to: :change_point)
    expect refusal_to_start(job, 1).starts_with("Only the leg that the surveyor named")
    job.start_again(2, "Kicked the plate")
    expect refusal_to_start(job, 2) == "Measure that leg first."
  })
}

test "when a fresh start races a setup, a correction or a signature, exactly one of them happens" {
  play(() => {
    rival = each("setup", "correction", "signature")
    simulate(only: [], () => {
      job = measured_yard()
      if rival == "setup" { job.start_again(2, "Kicked") }

      seen = job.seen()
      calls_made = [
        Server.entries.start_again(seen, 0, "Kicked"),
        match rival {
          "setup" => Server.entries.record(seen, 2, 1, 1, :change_point)
          "correction" => Server.entries.correct(seen, 0, 0, :back, 1, "Misread")
          else => Server.entries.sign(seen, "")
        },
      ]
      replies = tasks.map_index(2, i => job.trainee.post_call(calls_made[i]))
      expect replies.count(reply => reply.status() < 300) == 1
      expect job.seen().value.entry_count == seen.value.entry_count + 1
    })
  })
}

test "nobody signs or accepts readings that they haven't seen" {
  play(() => {
    job = measured_yard()
    before_correction = job.seen()
    job.correct(0, 0, :back, 2101, "Misread")
    expect job.trainee.send(Server.entries.sign(before_correction, "")) fails e
      and e.code == "changed_elsewhere"

    job.sign()
    first_signing = job.seen()
    job.order_again(1)
    job.record(1, 600, 2475)
    job.sign()
    expect job.surveyor.send(Server.entries.accept(first_signing, "")) fails e
      and e.code == "changed_elsewhere"
  })
}

test "when a first reading races a withdrawal, exactly one of them happens" {
  play(() => {
    simulate(only: [], () => {
      job = issued_yard()
      calls_made = [
        Server.entries.record(job.seen(), 0, 2100, 848, :mark),
        Server.issuing.withdraw(job.id),
      ]
      people = [copy job.trainee, copy job.surveyor]
      is_done = tasks.map_index(2, i => people[i].post_call(calls_made[i]).status() < 300)
      expect is_done[0] != is_done[1]
      expect is_done[0] == not (job.trainee.send(Server.books.one(job.id)) fails _)
    })
  })
}

test "when a correction races a signature, exactly one of them happens" {
  play(() => {
    simulate(only: [], () => {
      job = measured_yard()
      calls_made = [
        Server.entries.correct(job.seen(), 0, 0, :back, 1, "Misread"),
        Server.entries.sign(job.seen(), ""),
      ]
      replies = tasks.map_index(2, i => job.trainee.post_call(calls_made[i]))
      expect replies.count(reply => reply.status() < 300) == 1
      expect job.seen().value.entry_count == 4
    })
  })
}

test "a setup is saved once, even if the server crashes or its disk fails" {
  play(() => {
    job = issued_yard()
    same_call = job.trainee.with_header("idempotency-key", "first-setup")
    recording = Server.entries.record(job.seen(), 0, 2100, 848, :mark)
    _ = simulate(() => same_call.post_call(recording))
    same_call.send(recording)
    expect backsights(job, 0) == [2100]
  })
}

test "a book that's been written in can't be withdrawn" {
  play(() => {
    job = measured_yard()
    expect job.surveyor.send(Server.issuing.withdraw(job.id)) fails e
      and e.message == "This book has been written in, so it can't be withdrawn."
  })
}
