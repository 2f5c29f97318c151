// The small labels that say where a book stands.
import locale
import ../../share/status { Status }
import ../../src/covers { Cover, Outcome }
import ./calendar
import ./figures

pub view StatusBadge(status: Status) { <span class="badge {status.tone}">{status.label}</span> }

// The closing error, and whether it's within the allowance.
pub view Closure(outcome: Outcome) {
  <span class="closure" class.success={outcome.closes} class.danger={not outcome.closes}>
    "{figures.signed(outcome.closing_error)} mm"
    if not outcome.closes { ", too far out" }
  </span>
}

// A book is only overdue until its first signature. An order doesn't make it late again.
pub view DueDate(cover: Cover) {
  due = cover.due else return
  day = locale.date(due, if due.year == calendar.today?.year { :month_and_day } else { :medium })

  if cover.status is :blank | :measuring and calendar.today is some(today) and due < today {
    <span class="danger">"Overdue since {day}"</span>
  } else {
    <span>"Due {day}"</span>
  }
}
