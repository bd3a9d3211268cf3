// One curve's page in the handbook.
import calls
import icons { Icon }
import ../../share/comparison
import ../../share/job { unit_job }
import ../../src/catalog { CurvePage }
import ../../src/curve { Details, Remark }
import ../../src/curves
import ./asking { AskingButton }
import ./checking { CheckPanel }
import ./factor_views { FactorList, FactorWarnings }
import ./history { History }
import ./layout { Shell }
import ./lost_typing
import ./plot { Plot }
import ./standing { Standing }

view CurveScreen(id: Text) at "/curves/{id}" in Shell {
  live page = await Server.catalog.page(id)
  live listings = await Server.catalog.list()
  live details = @page.entry.details

  <title>{@details.name}</title>
  <header>
    <hgroup>
      <h1>{@details.name}</h1>
      <p>"Recorded by {@page.author}"</p>
    </hgroup>
    <Actions page={@page}/>
  </header>
  <CheckPanel page={@page}/>
  <div class="overview">
    <div class="stack">
      <Facts details={@details}/>
      if @page.status is not :retired {
        <Standing factors={@details.factors} status={@page.status} curves={@listings}/>
        <Plot
          heading="Its place where jerk doesn't count, moving 1 m in 1 s"
          outcomes={comparison.compare(@listings, unit_job)}
          job={unit_job}
          ringed={id}
        />
      }
    </div>
    <aside class="stack">
      <h2>"History"</h2>
      <RemarkForm page={@page}/>
      <History lines={@page.history}/>
    </aside>
  </div>
}

view Facts(details: Details) {
  <div class="card stack">
    <FactorList class="stats" factors={details.factors}/>
    <FactorWarnings factors={details.factors}/>
    if details.notes.is_blank() {
      <p class="muted">"There are no notes on this curve."</p>
    } else {
      <p class="written">{details.notes}</p>
    }
  </div>
}

view Actions(page: CurvePage) {
  live decision = calls.deciding_on(page.entry)

  <div class="row">
    if page.allowed.has(:retire) {
      <AskingButton
        class="ghost"
        question="Retire {page.entry.details.name}?"
        detail="It leaves every comparison and loses any check. It can be restored later."
        accept="Retire it"
        is_destructive
        on.accept={await Server.curves.retire(@decision.seen)}
      >
        <Icon name={icons.archive}/>"Retire"
      </AskingButton>
    }
    if page.allowed.has(:restore) {
      <button on.click={await Server.curves.restore(@decision.seen)}>"Restore"</button>
    }
    if page.allowed.has(:update) {
      <a class="button" href="/curves/{page.entry.id}/edit"><Icon name={icons.pencil}/>"Edit"</a>
    }
  </div>
}

view RemarkForm(page: CurvePage) {
  fn post(words: Remark) {
    saving = lost_typing.begin(:remark(page.entry.id, words), [words])
    await Server.curves.remark(page.entry.id, words)
    saving.finish()
  }

  <form
    class="row"
    key={page.entry.id}
    on.submit={
      await post(form)
      form.reset()
    }
  >
    <div>
      <input
        name="words"
        aria-label="Remark"
        placeholder="Ask, or add a remark"
        required
        autocomplete="off"
      />
    </div>
    <button>"Post"</button>
  </form>
  <lost_typing.Lookout place={:history(page)}/>
}
