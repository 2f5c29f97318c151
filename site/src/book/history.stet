// Everything that has been written in a book, in order and with its time.
import locale
import ../../../share/measures { Side }
import ../../../src/book { Setup }
import ../../../src/books { OpenBook }
import ../figures { signed }
import ../layout { Words }
import ./legs

type Kind = reading | crossing_out | milestone

// `who` is a name that `text` follows, and `remark` is in the writer's own words.
data Event { at: Moment, kind: Kind, who: Text? = none, text: Text, remark: Text = "" }

// How far a leg had got. `setups` counts those of its current run.
data Progress { setups: Int = 0, is_finished: Bool = false }

// A leg that's measured from one setup is named by itself.
fn Progress.is_single(self) -> Bool { @is_finished and @setups == 1 }

fn events(open: OpenBook) -> List<Event> {
  (trainee, surveyor) = (open.cover.trainee, open.cover.surveyor)
  var found = List<Event>(), latest = Map<(Int, Int, Side), Int>(), signatures = 0
  var progress = List.filled(open.legs.size, Progress {})
  for entry in open.entries {
    at = entry.at
    match entry.mark {
      :setup(setup) => {
        is_again = progress[setup.leg].is_finished
        number = if is_again { 0 } else { progress[setup.leg].setups }
        progress[setup.leg] = Progress { setups: number + 1, is_finished: setup.to is :mark }
        latest[(setup.leg, number, :back)] = setup.back
        latest[(setup.leg, number, :fore)] = setup.fore
        name = if is_again { "Leg {setup.leg + 1} again" } else { "Leg {setup.leg + 1}" }
        which = if progress[setup.leg].is_single() { "" } else { setup_to(open, setup, number) }
        text = "{name}{which}: back {setup.back}, forward {setup.fore}"
        found.push(Event { at, kind: if is_again { :crossing_out } else { :reading }, text })
      }
      :correction(fix) => {
        was = latest.get((fix.leg, fix.setup, fix.side)) else panic("a correction follows a setup")
        which = if progress[fix.leg].is_single() { "" } else { ", setup {fix.setup + 1}" }
        change = "{legs.direction(fix.side)} {was} corrected to {fix.reading}"
        text = "Leg {fix.leg + 1}{which}: {change}"
        latest[(fix.leg, fix.setup, fix.side)] = fix.reading
        found.push(Event { at, kind: :crossing_out, text, remark: fix.reason })
      }
      :fresh_start(start) => {
        progress[start.leg] = Progress {}
        text = "Leg {start.leg + 1} started again"
        found.push(Event { at, kind: :crossing_out, text, remark: start.reason })
      }
      :signature(remark) => {
        text = signing(open, signatures)
        found.push(Event { at, kind: :milestone, who: trainee, text, remark })
        signatures += 1
      }
      :order(order) => {
        text = "ordered leg {order.leg + 1} again"
        found.push(Event { at, kind: :milestone, who: surveyor, text, remark: order.reason })
      }
      :acceptance(remark) => {
        found.push(Event { at, kind: :milestone, who: surveyor, text: "accepted", remark })
      }
    }
  }

  found
}

fn setup_to(open: OpenBook, setup: Setup, number: Int) -> Text {
  ", setup {number + 1}, to {legs.ahead(open.course, setup.leg, number, setup.to)}"
}

fn signing(open: OpenBook, earlier_signatures: Int) -> Text {
  found = open.report else return "signed"
  "signed, closing at {signed(found.signed_errors[earlier_signatures])} mm"
}

pub view History(book: OpenBook) {
  if book.entries.is_empty() { return }

  <section>
    <h2>"History"</h2>
    <ol class="history">
      for i, happened in events(book) key i {
        <li class={happened.kind.name}>
          <p>
            if happened.who is some(name) { <Words text={name}/>" " }
            {happened.text}
          </p>
          if not happened.remark.is_blank() { <q class="prose">{happened.remark}</q> }
          <small class="muted">{locale.date_time(happened.at)}</small>
        </li>
      }
    </ol>
  </section>
}
