// The two readings of one instrument setup, and where the forward staff stands.
import calls
import icons { Icon }
import ../../../share/measures { max_setups, Target }
import ../../../src/books { OpenBook }
import ../../../src/entries
import ../layout { Field }
import ../walks { Walk }
import ./legs

pub view SetupForm(book: OpenBook, leg: Int) {
  live runs = book.legs[leg].runs

  // Nothing that was typed or chosen for one setup carries over to another.
  <FormFor
    key={(leg, @runs.crossed_out.size, @runs.next_setup())}
    book={book}
    leg={leg}
    setup={@runs.next_setup()}
  />
}

view FormFor(book: OpenBook, leg: Int, setup: Int) {
  live decision = calls.deciding_on(book.edition)
  live runs = book.legs[leg].runs
  live start = legs.first_mark(book.course, leg)
  live end = legs.end_mark(book.course, leg)
  var chosen: Target? = if setup == 0 { :mark } else { none }

  fn name_of(target: Target) -> Text { legs.ahead(book.course, leg, setup, target) }

  <form
    class="card task"
    key={(leg, @runs.crossed_out.size, setup)}
    on.submit={await Server.entries.record(@decision.seen, leg, form)}
  >
    <hgroup>
      <p>"Leg {leg + 1} of {book.legs.size}, setup {setup + 1}"</p>
      <h2><Walk names={legs.ends(book.course, leg)}/></h2>
    </hgroup>
    // On a phone, the margin that has the instructions is far below.
    if book.entries.is_empty() and not book.course.instructions.is_blank() {
      <p class="prose narrow-only">{book.course.instructions}</p>
    }
    <fieldset class="targets" name="to">
      <legend>"The forward staff is on"</legend>
      for target in Target.all if target is :mark or @runs.has_room_for_change_point() {
        <label>
          <input
            type="radio"
            name="to"
            value={target.name}
            checked={setup == 0 and target is :mark}
            required
            on.change={@chosen = target}
          />
          {name_of(target)}
        </label>
      }
      if not @runs.has_room_for_change_point() {
        <small>"A leg takes up to {max_setups} setups, so this one has to reach the mark."</small>
      }
    </fieldset>
    <div class="sights">
      <ReadingField
        label="Back to {legs.behind(book.course, leg, setup)} (mm)"
        hint={if setup == 0 { @start.description } else { "" }}
        name="back"
        autofocus
      />
      <ReadingField
        label={
          if @chosen is some(target) { "Forward to {name_of(target)} (mm)" } else { "Forward (mm)" }
        }
        hint={if @chosen == :mark { @end.description } else { "" }}
        name="fore"
      />
    </div>
    <footer>
      <small class="muted">"A reading can be crossed out later, but never erased."</small>
      <button class="primary"><Icon name={icons.pen_tool}/>"Write in ink"</button>
    </footer>
  </form>
}

pub view ReadingField(label: Str, hint: Str = "", ...Field) {
  <Field
    label={label}
    hint={hint}
    class="reading-field"
    inputmode="numeric"
    autocomplete="off"
    required
    ...
  />
}
