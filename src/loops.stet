// A surveyor's own loops.
import calls { Edit, Seen }
import server/backend { Staff, Tx }
import ./plan { Plan }
import ./state { State }

pub data ListedLoop { key id: Text, title: Text, point_names: List<Text>, book_count: Int }
pub data OwnLoop { id: Text, plan: Plan }

export query list(staff: Staff, db: State) -> List<ListedLoop> {
  db.own_loops(staff).map(((id, saved)) => ListedLoop {
    id,
    title: saved.course.title,
    point_names: saved.course.points.map(point => Text(point.name)),
    book_count: db.books_issued_by(staff, id).size,
  })
}

export query one(staff: Staff, db: State, id: Text) -> OwnLoop {
  claim if succeeds { db.has_plan(staff.id, id, result.plan) }

  OwnLoop { id, plan: db.own_plan(staff.id, id) }
}

// Returns the new loop's id.
export mutation add(_: Staff, edit db: State, edit tx: Tx, plan: Plan) -> Text {
  claim if succeeds { db.has_plan(tx.user_id, result, plan) }

  db.add_loop(edit tx, plan)
}

export mutation update(
  _: Staff,
  edit db: State,
  edit tx: Tx,
  id: Text,
  change: Edit<Plan>,
) -> Plan {
  claim if succeeds { db.has_plan(tx.user_id, id, result) }

  edited = change.over(db.own_plan(tx.user_id, id))
  db.replace_loop(tx, id, edited)
  edited
}

export mutation delete(_: Staff, edit db: State, edit tx: Tx, seen: Seen<OwnLoop>) {
  id = seen.value.id
  seen.check_unchanged(OwnLoop { id, plan: db.own_plan(tx.user_id, id) })
  db.remove_loop(tx, id)
}
