// One curve's page in the handbook.
import icons { Icon }
import ../../src/catalog
import ./checking { CheckPanel }
import ./history { History }
import ./layout { Shell }

view CurveScreen(id: Text) at "/curves/{id}" in Shell {
  live page = await Server.catalog.page(id)
  live details = @page.entry.details

  <title>{@details.name}</title>
  <header>
    <hgroup>
      <h1>{@details.name}</h1>
      <p>"Recorded by {@page.author}"</p>
    </hgroup>
    if @page.allowed.has(:update) {
      <a class="button" href="/curves/{id}/edit"><Icon name={icons.pencil}/>"Edit"</a>
    }
  </header>
  <CheckPanel page={@page}/>
  <dl class="stats">
    <div><dt>"Speed factor"</dt><dd>"{@details.factors.speed}"</dd></div>
    <div><dt>"Acceleration factor"</dt><dd>"{@details.factors.acceleration}"</dd></div>
  </dl>
  <div class="columns">
    <section class="wide">
      <h2>"Notes"</h2>
      if @details.notes.is_blank() {
        <p class="muted">"There are no notes on this curve."</p>
      } else {
        <p class="written">{@details.notes}</p>
      }
    </section>
    <section>
      <h2>"History"</h2>
      <History lines={@page.history}/>
    </section>
  </div>
}
