import server/scenarios { anonymous }
import ./account { joined, signed_in }
import ./main { play }

with scenarios

test "only surveyors have loops" {
  play(() => {
    expect signed_in("admin").send(Server.loops.list()).is_empty()
    expect joined("tom").send(Server.loops.list()) fails e and e.kind is :forbidden
    expect anonymous().send(Server.loops.list()) fails e and e.kind is :signed_out
  })
}
