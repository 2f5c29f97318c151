// The two readings of one instrument setup.
import calls
import icons { Icon }
import ../../../src/books { OpenBook }
import ../../../src/entries
import ../layout { Field }
import ./legs

pub view SetupForm(book: OpenBook, leg: Int) {
  live decision = calls.deciding_on(book.edition)
  live behind = legs.mark(book.course, leg, :back)
  live ahead = legs.mark(book.course, leg, :fore)

  <form
    class="card task"
    key={leg}
    on.submit={await Server.entries.record(@decision.seen, leg, form)}
  >
    <hgroup>
      <p>"Setup {leg + 1} of {book.legs.size}"</p>
      <h2>{legs.name(book.course, leg)}</h2>
    </hgroup>
    // On a phone, the margin that has the instructions is far below.
    if book.entries.is_empty() and not book.course.instructions.is_blank() {
      <p class="prose narrow-only">{book.course.instructions}</p>
    }
    <input type="hidden" name="to" value="mark"/>
    <div class="sights">
      <ReadingField
        label="Back to {@behind.name} (mm)"
        hint={@behind.description}
        name="back"
        autofocus
      />
      <ReadingField label="Forward to {@ahead.name} (mm)" hint={@ahead.description} name="fore"/>
    </div>
    <footer>
      <small class="muted">"A reading can be crossed out later, but never erased."</small>
      <button class="primary"><Icon name={icons.pen_tool}/>"Write in ink"</button>
    </footer>
  </form>
}

pub view ReadingField(label: Str, hint: Str = "", ...Field) {
  <Field
    label={label}
    hint={hint}
    class="reading-field"
    inputmode="numeric"
    autocomplete="off"
    required
    ...
  />
}
