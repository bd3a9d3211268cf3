// The ways to put a curve in the catalog, and the screen that edits one.
import editing { Draft }
import router
import widgets/toasts
import ../../src/catalog
import ../../src/curve { Details }
import ../../src/curves
import ../../src/standard_curves
import ./asking { AskingButton }
import ./factor_views { JerkWarning, PlausibilityWarning }
import ./layout { Field, Shell, clear_errors }
import ./lost_typing
import ./work { Work, curve_texts }

view NewCurveScreen() at "/curves/new" in Shell {
  var draft = Draft<Details>.blank()

  <title>"Record a curve"</title>
  <header>
    <hgroup>
      <h1>"Record a curve"</h1>
      <p>"It joins the catalog at once, and can set others aside once a senior has checked it."</p>
    </hgroup>
  </header>
  <form
    class="card curve-form"
    edits={edit @draft}
    key={1}
    on.submit={
      saving = begin_saving(@draft)
      id = await Server.curves.record(form)
      saving.finish()
      form.reset()
      router.push("/curves/{id}")
    }
  >
    <CurveFields details={edit @draft}/>
    <footer>
      <button type="button" on.click={router.push("/curves")}>"Cancel"</button>
      <button class="primary">"Record"</button>
    </footer>
  </form>
  <lost_typing.Lookout place={:catalog}/>
}

view EditCurveScreen(id: Text) at "/curves/{id}/edit" in Shell {
  live page = await Server.catalog.page(id)
  live saved = @page.entry.details
  var draft = Draft.of(@saved)
  live removes_check = @page.status is :checked and @draft.factors.value() != @saved.factors

  <title>"Edit {@saved.name}"</title>
  <h1>"Edit {@saved.name}"</h1>
  <form
    class="card curve-form"
    edits={edit @draft}
    key={id}
    on.submit={
      saving = begin_saving(@draft)
      await Server.curves.update(id, form)
      saving.finish()
      router.push("/curves/{id}")
    }
  >
    <CurveFields details={edit @draft}/>
    if @removes_check {
      <p class="alert warning" role="status">
        "Saving a new factor or jerk removes the check, until a senior other than you renews it."
      </p>
    }
    <footer>
      <button type="button" on.click={router.push("/curves/{id}")}>"Cancel"</button>
      <button class="primary">"Save"</button>
    </footer>
  </form>
  <lost_typing.Lookout place={:saved(:curve(@saved))}/>
}

fn begin_saving(draft: Draft<Details>) -> lost_typing.Saving {
  lost_typing.begin(draft.value().map(it => Work.curve(it)), curve_texts(draft))
}

view CurveFields(edit details: Draft<Details>) {
  <Field label="Name" value={edit @details.name} required autocomplete="off"/>
  <div class="pair">
    <Field
      label="Speed factor"
      hint="Peak speed is this × distance ÷ time."
      inputmode="decimal"
      value={edit @details.factors.speed}
      required
    />
    <Field
      label="Acceleration factor"
      hint="Peak acceleration is this × distance ÷ time²."
      inputmode="decimal"
      value={edit @details.factors.acceleration}
      required
    />
  </div>
  if @details.factors.value() is some(factors) { <PlausibilityWarning factors={factors}/> }
  <div class="pair">
    <div class="field">
      <label>
        "Jerk"
        <select value={edit @details.factors.jerk} on.change={clear_errors("jerk.")}>
          <option value="not_stated">"Not stated"</option>
          <option value="infinite">"Infinite"</option>
          <option value="factor">"A jerk factor"</option>
        </select>
      </label>
      <small class="muted">
        "It's infinite if the acceleration jumps, counting a dwell at each end."
      </small>
    </div>

    // This is only hidden. The page would call a removed field's text lost.
    <div hidden={not @details.factors.jerk.factor.is_on()}>
      <Field
        label="Jerk factor"
        hint="Peak jerk is this × distance ÷ time³."
        inputmode="decimal"
        value={edit @details.factors.jerk.factor}
      />
    </div>
  </div>
  if @details.factors.jerk.value() is some(jerk) { <JerkWarning jerk={jerk}/> }
  <div class="field">
    <label>"Notes" <textarea value={edit @details.notes}></textarea></label>
    <small class="muted">"Say where the factors come from, and what the curve suits."</small>
  </div>
}

const standard_curves_detail = "Cycloidal, modified sine and the other textbook curves that the "
  + "catalog lacks will be recorded in your name. A senior other than you then has to check them."

pub view StandardCurvesButton(...button) {
  <AskingButton
    question="Add the standard curves?"
    detail={standard_curves_detail}
    accept="Add them"
    on.accept={
      await Server.standard_curves.record()
      toasts.show("The catalog now has all the standard curves.", kind: :success)
    }
    ...
  >
    "Add the standard curves"
  </AskingButton>
}
