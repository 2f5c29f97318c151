// One loop, as its surveyor sees it.
import calls
import fields
import icons { Icon }
import router
import extra/data_table
import widgets/dialog
import ../../share/measures { end_of }
import ../../src/loops { OwnLoop }
import ../../src/plan { Plan }
import ./figures
import ./layout { Shell }

view LoopScreen(id: Text) at "/loops/{id}" in Shell {
  live saved = await Server.loops.one(id)
  live shown = @saved.plan

  <title>{@shown.title}</title>
  <header>
    <hgroup>
      <h1>{@shown.title}</h1>
      <p>{figures.terms(@shown.points.size, @shown.closing_allowance, @shown.leg_allowance)}</p>
    </hgroup>
    <LoopButtons saved={@saved}/>
  </header>
  if not @shown.instructions.is_blank() { <p class="prose">{@shown.instructions}</p> }
  <section>
    <h2>"Points and private heights"</h2>
    <PointTable shown={@shown}/>
  </section>
}

view LoopButtons(saved: OwnLoop) {
  live decision = calls.deciding_on(saved)

  <div class="row">
    <a class="button" href="/loops/{saved.id}/edit"><Icon name={icons.pencil}/>"Edit"</a>
    <button
      on.click={
        if await dialog.confirm(
          "Delete {saved.plan.title}?",
          accept: "Delete the loop",
          is_destructive: true,
        ) {
          await Server.loops.delete(@decision.seen)
          router.push("/loops")
        }
      }
    >
      <Icon name={icons.trash}/>"Delete"
    </button>
  </div>
}

data PointRow { name: Text, description: Text, height: Text, rise: Text }

PointRow is fields.Fields

fn point_rows(shown: Plan) -> List<PointRow> {
  points = shown.points
  List.filled_by(points.size, i => PointRow {
    name: points[i].name,
    description: points[i].description,
    height: figures.meters(points[i].height.units),
    rise: figures.signed(points[end_of(i, points.size)].height.units - points[i].height.units),
  })
}

view PointTable(shown: Plan) {
  live columns = [
    data_table.column("name", "Point", sortable: false),
    data_table.column("description", "Where to find it", sortable: false, cell_class: "wrap"),
    data_table.column("height", "Height (m)", sortable: false, numeric: true),
    data_table.column("rise", "Rise to the next (mm)", sortable: false, numeric: true),
  ]
  live table = data_table.table(point_rows(shown), row => row.name, @columns, in_order)

  <data_table.Table id="points" table={@table} label="Points"/>
}

const in_order = data_table.Query { page_size: 50 }
