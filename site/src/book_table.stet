// A surveyor's table of the books that they've issued.
import fields
import extra/data_table { DataTable, FilterOption }
import widgets/relative_time { RelativeTime }
import ../../src/covers { Cover }
import ./badges { Closure, DueDate, StatusBadge }

// The closing error is sorted by its size, since its direction doesn't make it better or worse.
data BookRow {
  id: Text,
  trainee: Text,
  title: Text,
  status: Text,
  legs_measured: Int,
  correction_count: Int,
  error_size: Int?,
  legs_outside: Int?,
  last_written: Moment,
}

BookRow is fields.Fields

fn BookRow.new(cover: Cover) -> BookRow {
  BookRow {
    id: cover.id,
    trainee: cover.trainee,
    title: cover.title,
    status: cover.status.label,
    legs_measured: cover.legs_measured,
    correction_count: cover.correction_count,
    error_size: cover.outcome?.closing_error.abs(),
    legs_outside: cover.outcome?.legs_outside.size,
    last_written: cover.last_written,
  }
}

pub view BookTable(covers: List<Cover>, shows_loop: Bool) {
  live by_id = Map.of(covers, cover => (cover.id, cover))
  live columns = [
    data_table.column("trainee", "Trainee", cell_class: "wrap"),
    data_table.column(
      "title",
      "Loop",
      filter: shows_loop,
      hidden: not shows_loop,
      cell_class: "wrap",
    ),
    data_table.column("status", "Status", filter: true),
    data_table.column("legs_measured", "Measured"),
    data_table.column("correction_count", "Corrections"),
    data_table.column("error_size", "Closing error"),
    data_table.column("legs_outside", "Legs out"),
    data_table.column("last_written", "Last activity", searchable: false),
  ]
  live table = data_table.table(
    covers.map(cover => BookRow(cover)),
    row => row.id,
    @columns,
    default_sort: "-last_written",
  )

  <DataTable
    id="books"
    class="in-pane"
    table={@table}
    label="Field books"
    empty="No books have been issued yet."
  >
    view cell(row, field) {
      cover = @by_id.get(row.id) else return
      match field {
        "trainee" => <a class="row-link" href="/books/{row.id}">{row.trainee}</a>
        "status" => <span class="status-cell">
          <StatusBadge status={cover.status}/><small><DueDate cover={cover}/></small>
        </span>
        "legs_measured" => "{cover.legs_measured} of {cover.leg_count}"
        "error_size" => if cover.outcome is some(outcome) { <Closure outcome={outcome}/> }
        "last_written" => <RelativeTime at={row.last_written} is_past={true}/>
        else => "{@table.cell_text(row, field)}"
      }
    }
  </DataTable>
}
