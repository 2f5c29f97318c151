import server/access_test { Customer }
import server/scenarios { anonymous, TestClient }
import server/two_worlds
import ./account { joined, signed_in }
import ./course { Title }
import ./helpers { Job, yard }
import ./issuing
import ./loops
import ./main { play }
import ./people { id_of, invited }

// This fails if a user can see or change what's another's, or use what's only for staff. It finds
// each export by itself.
test "each route keeps users apart" with scenarios {
  set_time_limit(5m)
  access_test.run(play, set_up_users, [
    :shared("/_calls/account/join"),
    :shared("/_calls/reset/*"),
  ])
}

// The test above lets a `:shared` route send anything. This one plays a scene twice, changing only
// a secret, and fails if any route then sends an outsider something different. books.tests does
// the same for the reference heights.
test "only surveyors can tell what someone's email address is" with scenarios {
  set_time_limit(5m)
  two_worlds.run(play, worlds => {
    (admin, (bo, bo_id)) = (signed_in("admin"), invited("bo"))
    _ = worlds.secretly_either(
      owner: admin,
      outsiders: [bo, anonymous()],
      () => admin.post_call(Server.people.invite("Ann", "ann@example.com", :trainee)),
      () => admin.post_call(Server.people.invite("Ann", "amy@example.com", :trainee)),
    )

    for outsider in [bo, anonymous()] {
      expect outsider.send(Server.issuing.issue("any", [bo_id], none)) fails _
    }
  })
}

// List what a lower role may use after `except`, so that a route that's added later is refused too.
const only_for_admins = """
  /_calls/people/* except /_calls/people/list /_calls/people/invite /_calls/people/withdraw
  /_calls/people/set_disabled
  """

// A new call could add up a trainee's readings for them. Prove that it doesn't, as secrecy.stet
// does for opening a book, before you list it here.
const closed_to_trainees = """
  /_calls/* except /_calls/books/one /_calls/covers/mine
  /_calls/entries/record /_calls/entries/correct /_calls/entries/start_again /_calls/entries/sign
  /_calls/account/my_name /_calls/account/is_surveyor /_calls/account/is_admin
  /_calls/account/join /_calls/account/sign_in /_calls/account/change_password
  /_calls/reset/send_link /_calls/reset/set_password /_calls/session /_calls/sign_out /_calls/live
  """

// This is called for each of two users, on one server. If the test can't make an export work, it
// prints a line to add here, and a release waits for that.
fn set_up_users(name: Str) -> Customer {
  (user, signed_out, admin) = (joined(name), joined("old-{name}"), signed_in("admin"))
  expect signed_out.post("/_calls/sign_out", "").status() == 204
  ((surveyor, _), (leaver, leaver_id)) =
    (invited("surveyor-{name}", :surveyor), invited("left-{name}"))
  issue_books(name, surveyor, user, leaver_id)
  admin.send(Server.people.set_role(leaver_id, :surveyor))

  // This invitation is left for the test to withdraw.
  admin.send(Server.people.invite("Newcomer", "new-{name}@example.com", :trainee))
  Customer {
    people: [copy user],
    staff: [copy admin, copy surveyor],  // They may use the routes below.
    staff_only: [
      "/_calls/people/*", "/_calls/loops/*", "/_calls/issuing/*", "/_calls/covers/issued",
      "/_calls/entries/order_again", "/_calls/entries/accept",
    ],
    refused: [
      (signed_out, "/_calls/account/my_name"),
      (surveyor, only_for_admins),
      (user, closed_to_trainees),
    ],
    leavers: [(leaver, admin.new_call(Server.people.set_disabled(leaver_id, true)))],
  }
}

// Gives the trainee a book at each stage, so that every kind of entry has somewhere to go.
fn issue_books(name: Str, surveyor: TestClient, trainee: TestClient, classmate_id: Text) {
  for stage in ["blank", "measured", "signed"] {
    plan = yard(Title.of("{name}'s {stage} loop") else panic("that's short enough"))
    loop_id = surveyor.send(Server.loops.add(plan))
    surveyor.send(Server.issuing.issue(loop_id, [id_of(surveyor, name), classmate_id], none))
    job = Job.of(surveyor, trainee)
    if stage == "blank" { continue }
    job.measure()
    job.correct(0, 0, :back, 2101, "Misread")
    if stage == "signed" { job.sign("Signed by {name}") }
  }
}
