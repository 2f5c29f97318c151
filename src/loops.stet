// A surveyor's own loops.
import server/backend { Staff }
import ./state { State }

pub data ListedLoop { key id: Text, title: Text, point_names: List<Text> }

export query list(staff: Staff, db: State) -> List<ListedLoop> {
  db.own_loops(staff).map(((id, saved)) => ListedLoop {
    id,
    title: saved.course.title,
    point_names: saved.course.points.map(point => Text(point.name)),
  })
}
