// Everything that has been written in a book, in order and with its time. The entries give the
// order, and what each one did is read from the runs that the server has laid out.
import locale
import ../../../src/book { Correction, Mark, Setup }
import ../../../src/books { OpenBook }
import ../figures { signed }
import ../layout { Words }
import ./legs { Place, RunId }

type Kind = reading | crossing_out | milestone

// `who` is a name that `text` follows, and `remark` is in the writer's own words.
data Event { kind: Kind, who: Text? = none, text: Text, remark: Text = "" }

data SetupId { run: RunId, number: Int }

// How much of the book the history has told so far.
data Told {
  last_setups: Map<Int, SetupId> = Map(),  // by leg
  corrections: Map<Place, Int> = Map(),
  signatures: Int = 0,
}

// Gives one for each entry.
fn events(open: OpenBook) -> List<Event> {
  var told = Told {}
  open.entries.map(entry => told.tell(open, entry.mark))
}

fn Told.tell(edit self, open: OpenBook, mark: Mark) -> Event {
  match mark {
    :setup(setup) => @tell_setup(open, setup)
    :correction(fix) => @tell_correction(open, fix)
    :fresh_start(start) => {
      Event { kind: :crossing_out, text: "Leg {start.leg + 1} started again", remark: start.reason }
    }
    :signature(remark) => milestone(open.cover.trainee, @tell_signature(open), remark)
    :order(order) => {
      milestone(open.cover.surveyor, "ordered leg {order.leg + 1} again", order.reason)
    }
    :acceptance(remark) => milestone(open.cover.surveyor, "accepted", remark)
  }
}

fn milestone(who: Text, text: Text, remark: Text) -> Event {
  Event { kind: :milestone, who, text, remark }
}

// A leg's setups were written in the order that they stand in, one run after another.
fn Told.next_setup(self, open: OpenBook, leg: Int) -> SetupId {
  last = @last_setups.get(leg) else return SetupId { run: RunId { leg, number: 0 }, number: 0 }
  if last.number + 1 < last.run.find(open).lines.size {
    SetupId { run: last.run, number: last.number + 1 }
  } else {
    SetupId { run: RunId { leg, number: last.run.number + 1 }, number: 0 }
  }
}

// Whether this setup crossed out the run above it. If that has a reason, a fresh start did.
fn SetupId.answers_an_order(self, open: OpenBook) -> Bool {
  @number == 0
    and @run.number > 0
    and RunId { ..@run, number: @run.number - 1 }.find(open).reason is none
}

fn Told.tell_setup(edit self, open: OpenBook, setup: Setup) -> Event {
  id = @next_setup(open, setup.leg)
  @last_setups[setup.leg] = id

  is_again = id.answers_an_order(open)
  var name = "Leg {setup.leg + 1}"
  if is_again { name += " again" }
  if legs.numbers_its_setups(id.run.find(open)) {
    name += ", setup {id.number + 1}, to {legs.ahead(open.course, setup.leg, id.number, setup.to)}"
  }

  text = "{name}: back {setup.back}, forward {setup.fore}"
  Event { kind: if is_again { :crossing_out } else { :reading }, text }
}

fn Told.tell_correction(edit self, open: OpenBook, fix: Correction) -> Event {
  last = @last_setups.get(fix.leg) else panic("a correction follows a setup")
  run = last.run.find(open)
  edit earlier =
    @corrections.get_or_insert(Place { run: last.run, setup: fix.setup, side: fix.side }, 0)
  was = run.lines[fix.setup].inks(fix.side)[earlier].reading
  earlier += 1

  which = if legs.numbers_its_setups(run) { ", setup {fix.setup + 1}" } else { "" }
  change = "{legs.direction(fix.side)} {was} corrected to {fix.reading}"
  Event { kind: :crossing_out, text: "Leg {fix.leg + 1}{which}: {change}", remark: fix.reason }
}

fn Told.tell_signature(edit self, open: OpenBook) -> Text {
  @signatures += 1
  found = open.report else return "signed"
  "signed, closing at {signed(found.signed_errors[@signatures - 1])} mm"
}

pub view History(book: OpenBook) {
  if book.entries.is_empty() { return }

  <section>
    <h2>"History"</h2>
    <ol class="history">
      for i, happened in events(book) key i {
        <li class={happened.kind.name}>
          <p>
            if happened.who is some(name) { <Words text={name}/>" " }
            {happened.text}
          </p>
          if not happened.remark.is_blank() { <q class="prose">{happened.remark}</q> }
          <small class="muted">{locale.date_time(book.entries[i].at)}</small>
        </li>
      }
    </ol>
  </section>
}
