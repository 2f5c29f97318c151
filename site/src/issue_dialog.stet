// The dialog in which a surveyor assigns a loop to trainees.
import icons { Icon }
import text_search
import widgets/combobox { MultiSelect, Option }
import widgets/dialog { AlertDialog }
import widgets/toasts
import ../../src/issuing
import ../../src/people
import ./calendar
import ./layout { DialogButtons, Field, Words }

// A chosen trainee, and the loops that they have books for which share heights with this one.
data Warning { key trainee_id: Text, trainee: Text, titles: List<Text> }

// `holder_ids` are the trainees who already have a book for this loop.
pub view IssueDialog(loop_id: Text, holder_ids: List<Text>, on.close) {
  live everyone = Server.people.list()
  live available = (@everyone else [])
    .filter(it => it.role is :trainee and not it.is_disabled and not holder_ids.has(it.id))
    .map(it => Option { value: it.id, label: "{it.name} ({it.email})" })
  var chosen: List<Option> = []
  var search = ""
  live related = Server.issuing.related(loop_id)
  live warnings = @chosen
    .map(option => Warning {
      trainee_id: option.value,
      trainee: option.label,
      titles: (@related else []).filter(it => it.trainee_id == option.value).map(it => it.title),
    })
    .filter(warning => not warning.titles.is_empty())

  <AlertDialog aria-label="Issue books" on.close={on.close()}>
    <h2>"Issue books"</h2>
    // allow(unchecked-edit): This only adds books, and shows nothing that it replaces.
    <form
      on.submit={
        await Server.issuing.issue(loop_id, form)
        toasts.show("Issued {@chosen.size.with_noun("book", "books")}.", kind: :success)
        on.close()
      }
    >
      <fieldset class="stack" name="trainee_ids" style.gap="0.4rem">
        <label for="trainees">"Trainees"</label>
        <MultiSelect
          id="trainees"
          name="trainee_ids"
          placeholder="Type a name"
          chosen={@chosen}
          options={@available.filter(option => text_search.contains(option.label, @search))}
          no_options="No trainee is left to choose. You can invite more under People."
          on.search={@search = value}
          on.change={@chosen = value}
        />
        if @chosen.size < @available.size {
          <div>
            <button type="button" class="link" on.click={@chosen = @available}>
              "Choose all who have no book ({@available.size})"
            </button>
          </div>
        }
      </fieldset>
      if not @warnings.is_empty() { <RelatedWarning warnings={@warnings}/> }
      <Field label="Due (optional)" name="due" type="date" min={calendar.today}/>
      <p class="muted">"Once a loop has a book, its points and heights can't be edited."</p>
      // This waits until it's known whether there's anything to warn of.
      <DialogButtons
        accept={if @warnings.is_empty() { "Issue" } else { "Issue anyway" }}
        is_disabled={@related is none}
        on.cancel={on.close()}
      />
    </form>
  </AlertDialog>
}

view RelatedWarning(warnings: List<Warning>) {
  <div class="alert warning shared-heights" role="status">
    <Icon name={icons.triangle_alert}/>
    <div>
      <strong>"These trainees have books for loops that share heights with this one."</strong>
      <p>"Signing one book shows them heights for the other."</p>
      <ul>
        for warning in warnings {
          <li>
            <Words text={warning.trainee}/>": "
            for i, title in warning.titles key i {
              if i > 0 { ", " }
              <bdi>{title}</bdi>
            }
          </li>
        }
      </ul>
    </div>
  </div>
}
