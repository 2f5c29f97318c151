// The screens on which a surveyor sets out, copies or edits a loop.
import editing { Draft }
import form_state
import icons { Icon }
import router
import extra/sortable { Sortable }
import ../../share/measures { max_points, min_points }
import ../../src/loops
import ../../src/plan { Plan, PlannedPoint }
import ./height_field { HeightField }
import ./layout { Field, Shell }

view NewLoop() at "/loops/new" in Shell {
  <title>"Set out a loop"</title>
  <h1>"Set out a loop"</h1>
  <NewLoopForm original={none}/>
}

// A loop that has books is fixed, so this is how a surveyor varies it, or mends a height.
view CopyLoop(id: Text) at "/loops/{id}/copy" in Shell {
  live saved = await Server.loops.one(id)

  <title>"Copy {@saved.plan.title}"</title>
  <h1>"Copy {@saved.plan.title}"</h1>
  <p class="muted">"Trainees who have signed for the original have seen its heights."</p>
  <NewLoopForm original={@saved.plan}/>
}

view NewLoopForm(original: Plan?) {
  var draft = Draft<Plan>.blank().preset((edit new) => {
    if original is some(copied) { return new.set(copied) }
    new.closing_allowance.set(10)
    new.leg_allowance.set(4)
    for id in 1..=3 { new.points.add().id.set(id) }
  })

  <form
    id="plan"
    class="plan"
    edits={edit @draft}
    key={1}
    on.submit={
      id = await Server.loops.add(form)
      router.push("/loops/{id}")
    }
  >
    <PlanFields plan={edit @draft} on.cancel={router.push("/loops")}/>
  </form>
}

view EditLoop(id: Text) at "/loops/{id}/edit" in Shell {
  live saved = await Server.loops.one(id)
  var draft = Draft.of(@saved.plan)

  <title>"Edit {@saved.plan.title}"</title>
  <h1>"Edit {@saved.plan.title}"</h1>
  <form
    id="plan"
    class="plan"
    edits={edit @draft}
    key={id}
    on.submit={
      await Server.loops.update(id, form)
      router.push("/loops/{id}")
    }
  >
    <PlanFields plan={edit @draft} on.cancel={router.push("/loops/{id}")}/>
  </form>
}

view PlanFields(edit plan: Draft<Plan>, on.cancel) {
  // The heights aren't stored on the device, so nothing could bring them back.
  task ask_before_leaving {
    run while form_state.is_dirty("plan")

    await router.ask_before_leaving("Leave without saving this loop?")
  }

  <div class="plan-heading">
    <Field label="Title" value={edit @plan.title} required/>
    <Field
      label="Closing allowance (± mm)"
      value={edit @plan.closing_allowance}
      inputmode="numeric"
      required
    />
    <Field
      label="Leg allowance (± mm)"
      hint="For 1 setup, and double for 4"
      value={edit @plan.leg_allowance}
      inputmode="numeric"
      required
    />
  </div>
  <label>"Instructions for trainees" <textarea value={edit @plan.instructions}></textarea></label>
  <hgroup>
    <h2>"Marked points"</h2>
    <p>
      "List them in walking order. Trainees choose their own change points between them. The last leg returns to the first point by itself. Trainees don't see the heights until they sign."
    </p>
  </hgroup>
  <PointList points={edit @plan.points}/>
  <footer>
    <button class="primary">"Save the loop"</button>
    <button type="button" on.click={on.cancel()}>"Cancel"</button>
  </footer>
}

view PointList(edit points: Draft<List<PlannedPoint>>) {
  live ids = @points.map(point => point.id.value() else 0)

  fn number_of(id: Int) -> Int { (@ids.find(id) else 0) + 1 }

  <Sortable
    class="plan-points"
    items={@ids}
    id={id => id}
    name={id => "Point {number_of(id)}"}
    label="Marked points"
    by_handle_only={true}
    on.move={@points.insert(value.to.index, @points.remove(value.from.index))}
  >
    view row(id) {
      i = @ids.find(id) else return
      <PointFields
        point={edit @points[i]}
        number={i + 1}
        may_remove={@points.size > min_points}
        on.remove={@points.retain(point => point.id.value() != id)}
      />
    }
  </Sortable>
  <div>
    <button
      type="button"
      disabled={@points.size >= max_points}
      on.click={@points.add().id.set(Random.below(1 << 50))}
    >
      <Icon name={icons.plus}/>"Add a point"
    </button>
  </div>
}

view PointFields(edit point: Draft<PlannedPoint>, number: Int, may_remove: Bool, on.remove) {
  <div class="plan-point">
    <Field label="Point {number}" value={edit @point.name} required autocomplete="off"/>
    <HeightField aria-label="Height of point {number} (m)" height={edit @point.height}/>
    <Field
      label="Where to find it"
      aria-label="Where to find it (point {number})"
      value={edit @point.description}
    />
    <button
      type="button"
      class="ghost icon"
      aria-label="Remove point {number}"
      disabled={not may_remove}
      on.click={on.remove()}
    >
      <Icon name={icons.trash}/>
    </button>
  </div>
}
