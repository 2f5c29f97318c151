import server/scenarios { anonymous }
import ./account { joined, signed_in }
import ./helpers { surveyor, yard }
import ./main { play }

with scenarios

test "only surveyors have loops" {
  play(() => {
    expect signed_in("admin").send(Server.loops.list()).is_empty()
    expect joined("tom").send(Server.loops.list()) fails e and e.kind is :forbidden
    expect anonymous().send(Server.loops.list()) fails e and e.kind is :signed_out
  })
}

test "a surveyor adds, edits and deletes a loop" {
  play(() => {
    sue = surveyor("sue")
    id = sue.send(Server.loops.add(yard()))
    _ = sue.send(Server.loops.add(yard("Quay")))
    expect sue.send(Server.loops.one(id)).plan == yard()
    expect sue.send(Server.loops.list()).map(it => Text(it.title)) == ["Quay", "Yard"]

    var edited = yard("North yard")
    edited.points[1].height = 43.001
    _ = sue.send(Server.loops.update(id, Edit.of(yard(), edited)))
    expect sue.send(Server.loops.one(id)).plan == edited

    // These come from a screen that hasn't seen the edit.
    expect sue.send(Server.loops.update(id, Edit.of(yard(), yard("Mine")))) fails _
    expect sue.send(Server.loops.delete(Seen.of(OwnLoop { id, plan: yard() }))) fails e
      and e.code == "changed_elsewhere"

    sue.send(Server.loops.delete(Seen.of(OwnLoop { id, plan: edited })))
    expect sue.send(Server.loops.one(id)) fails e and e.kind is :not_found
  })
}

test "another surveyor can't read or change a loop, even if they're an admin" {
  play(() => {
    id = surveyor("sue").send(Server.loops.add(yard()))
    for other in [surveyor("sam"), signed_in("admin")] {
      expect other.send(Server.loops.list()).is_empty()
      expect other.send(Server.loops.one(id)) fails e and e.kind is :not_found
      expect other.send(Server.loops.update(id, Edit.of(yard(), yard("Mine")))) fails e
        and e.kind is :not_found
      expect other.send(Server.loops.delete(Seen.of(OwnLoop { id, plan: yard() }))) fails e
        and e.kind is :not_found
    }
  })
}
