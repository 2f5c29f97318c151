import test_tabs { css }
import server/scenarios { TestClient, anonymous, checkpoint, kill, start }
import ./account { mailed_code, signed_in }
import ./covers
import ./helpers { signed_yard }
import ./issuing
import ./main { play }
import ./people
import ./reset
import ./roles { Role }

// Returns someone whom the admin has invited, and their account's id.
pub fn invited(name: Str, role: Role = :trainee) -> (TestClient, Text) {
  (admin, since) = (signed_in("admin"), checkpoint())
  admin.send(Server.people.invite(name, "{name}@example.com", role))
  anonymous().send(Server.reset.set_password(mailed_code(name, since), "a-password"))
  (signed_in(name), id_of(admin, name))
}

pub fn id_of(staff: TestClient, name: Str) -> Text {
  everyone = staff.send(Server.people.list())
  copy (everyone.first_where(it => it.email == "{name}@example.com") else panic("not listed")).id
}

test "an admin invites a surveyor, demotes them, and disables them" with scenarios, test_tabs {
  play(() => {
    (office, since) = (signed_in("admin").open_tab("/account"), checkpoint())
    office.click("People")
    office.click("Invite someone")
    office.type("Their name", "ann")
    office.type("Their email", "ann@example.com")
    office.type("Their role", "surveyor")
    office.click("Invite")
    anonymous().send(Server.reset.set_password(mailed_code("ann", since), "a-password"))

    ann = signed_in("ann")
    expect ann.send(Server.people.list()).size == 2
    expect office.texts(css("#people tbody td"))[5..8] == ["ann", "ann@example.com", "surveyor"]
    office.click("Make ann@example.com trainee")
    expect ann.send(Server.people.list()) fails e and e.kind is :forbidden
    office.click("Disable ann@example.com")
    expect ann.send(Server.people.list()) fails e and e.kind is :signed_out
  })
}

test "a surveyor can't give a role, or change their equals or an admin" with scenarios {
  play(() => {
    ((ann, _), _) = (invited("ann", :surveyor), invited("bo", :surveyor))
    inviting = Server.people.invite("cy", "cy@example.com", each(Role.surveyor, Role.admin))
    expect ann.send(inviting) fails e and e.kind is :forbidden
    for person in ann.send(Server.people.list()) {
      expect ann.send(Server.people.set_disabled(person.id, true)) fails e and e.kind is :forbidden
    }
  })
}

test "an admin can disable another, even the first, but not themselves" with scenarios {
  play(() => {
    ((ann, ann_id), first) = (invited("ann", :admin), signed_in("admin"))
    ann.send(Server.people.set_disabled(id_of(ann, "admin"), true))
    expect first.send(Server.people.list()) fails e and e.kind is :signed_out
    expect ann.send(Server.people.set_disabled(ann_id, true)) fails e and e.kind is :forbidden
  })
}

test "the first admin has the name that the settings give" with scenarios {
  play(() => {
    expect signed_in("admin").send(Server.account.my_name()) == "Ada"
  })
}

test "an invisible ADMIN_NAME adds no admin, and doesn't stop one who's there" with scenarios {
  play(() => {
    kill()
    start(["ADMIN_NAME=."])
    expect signed_in("admin").send(Server.account.my_name()) == "Ada"

    kill()
    since = checkpoint()
    start(["ADMIN_NAME=.", "ADMIN_EMAIL=ann@example.com"])
    expect since.was_logged("ADMIN_NAME: include a letter or a digit")
    expect signed_in("admin").send(Server.people.list()).map(it => it.name) == ["Ada"]
  })
}

test "inviting someone again changes their name only until they've accepted" with scenarios {
  play(() => {
    job = signed_yard()
    job.surveyor.send(Server.people.invite("Oona", "una@example.com", :trainee))
    job.surveyor.send(Server.issuing.issue(job.loop_id, [id_of(job.surveyor, "una")], none))
    job.surveyor.send(Server.people.invite("Una", "una@example.com", :trainee))

    expect job.surveyor.send(Server.people.invite("Una", "tom@example.com", :trainee)) fails _
    expect job.surveyor.send(Server.people.withdraw(job.trainee_id)) fails _
    expect job.surveyor.send(Server.covers.issued(none)).map(it => it.trainee) == ["Una", "tom"]
  })
}
