// One loop, as its surveyor sees it.
import calls
import fields
import icons { Icon }
import router
import extra/data_table
import widgets/dialog
import ../../share/measures { end_of }
import ../../src/covers { Outcome }
import ../../src/loops { OwnLoop }
import ../../src/plan { Plan }
import ./book_table { BookTable }
import ./figures
import ./issue_dialog { IssueDialog }
import ./layout { Shell }
import ./tables
import ./withheld

view LoopScreen(id: Text) at "/loops/{id}" in Shell {
  live saved = await Server.loops.one(id)
  live sent = await Server.covers.issued(id)
  live filtered = withheld.issued_covers(@sent)
  live issued = @filtered.shown
  live shown = @saved.plan
  var is_issuing = false

  <title>{@shown.title}</title>
  <header>
    <hgroup>
      <h1>{@shown.title}</h1>
      <p>{figures.terms(@shown.points.size, @shown.closing_allowance, @shown.leg_allowance)}</p>
    </hgroup>
    <div class="row">
      if @issued.is_empty() { <EditButtons saved={@saved}/> }
      <a class="button" href="/loops/{id}/copy"><Icon name={icons.files}/>"Copy"</a>
      <button class="primary" on.click={@is_issuing = true}>
        <Icon name={icons.book_plus}/>"Issue books"
      </button>
    </div>
  </header>
  if @is_issuing {
    <IssueDialog
      loop_id={id}
      holder_ids={@issued.map(it => it.trainee_id)}
      on.close={@is_issuing = false}
    />
  }
  if not @shown.instructions.is_blank() { <p class="prose">{@shown.instructions}</p> }
  if not @issued.is_empty() {
    <section>
      <h2>"Field books"</h2>
      <BookTable covers={@issued} shows_loop={false}/>
    </section>
  }
  <withheld.Heights>
    <section>
      <h2>"Points and private heights"</h2>
      <PointTable shown={@shown} outcomes={@issued.filter_map(cover => cover.outcome)}/>
    </section>
  </withheld.Heights>
}

view EditButtons(saved: OwnLoop) {
  live decision = calls.deciding_on(saved)

  <a class="button" href="/loops/{saved.id}/edit"><Icon name={icons.pencil}/>"Edit"</a>
  <button
    on.click={
      if await dialog.confirm(
        "Delete {saved.plan.title}?",
        accept: "Delete the loop",
        is_destructive: true,
      ) {
        await Server.loops.delete(@decision.seen)
        router.push("/loops")
      }
    }
  >
    <Icon name={icons.trash}/>"Delete"
  </button>
}

data PointRow { name: Text, description: Text, height: Text, rise: Text, misses: Text }

PointRow is fields.Fields

// If most books are out on the same leg, the reference may be what's wrong.
fn misses(outcomes: [Outcome], leg: Int) -> Text {
  "{outcomes.count(outcome => outcome.legs_outside.has(leg))} of {outcomes.size}"
}

fn point_rows(shown: Plan, outcomes: [Outcome]) -> List<PointRow> {
  points = shown.points
  List.filled_by(points.size, i => PointRow {
    name: points[i].name,
    description: points[i].description,
    height: figures.meters(points[i].height.units),
    rise: figures.signed(points[end_of(i, points.size)].height.units - points[i].height.units),
    misses: misses(outcomes, i),
  })
}

view PointTable(shown: Plan, outcomes: List<Outcome>) {
  live columns = [
    data_table.column("name", "Point", sortable: false, cell_class: "wrap"),
    data_table.column("description", "Where to find it", sortable: false, cell_class: "wrap"),
    data_table.column("height", "Height (m)", sortable: false, numeric: true),
    data_table.column("rise", "Rise to the next (mm)", sortable: false, numeric: true),
    data_table.column(
      "misses",
      "Books out on that leg",
      sortable: false,
      hidden: outcomes.is_empty(),
      numeric: true,
    ),
  ]
  live table =
    data_table.table(point_rows(shown, outcomes), row => row.name, @columns, tables.whole_loop)

  <data_table.Table id="points" table={@table} label="Points"/>
}
