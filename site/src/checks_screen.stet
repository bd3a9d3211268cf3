// A senior's queue of curves to check.
import icons { Icon }
import ../../share/listing { Listing }
import ../../src/catalog { Waiting }
import ./checking { CheckButton }
import ./layout { Shell }
import ./standing { JerkWarning, PlausibilityWarning, Standing }

view ChecksScreen() at "/checks" in Shell {
  live waiting = await Server.catalog.waiting()
  live curves = await Server.catalog.list()
  live hers_first = @waiting.sorted_by(it => it.refusal is not none)

  <title>"Curves to check"</title>
  <header>
    <hgroup>
      <h1>"Curves to check"</h1>
      <p>
        "Your check says that both factors and the jerk are right, and lets the curve set others aside."
      </p>
    </hgroup>
  </header>
  if @waiting.is_empty() {
    <div class="empty"><Icon name={icons.badge_check}/><h2>"No curve is awaiting a check"</h2></div>
  }
  <ul class="queue">
    for item in @hers_first key item.entry.id { <WaitingCurve item={item} curves={@curves}/> }
  </ul>
}

view WaitingCurve(item: Waiting, curves: [Listing]) {
  live details = item.entry.details

  <li class="card" tabindex="-1">
    <div class="about">
      <hgroup>
        <h2><a class="quiet" href="/curves/{item.entry.id}">{@details.name}</a></h2>
        <p>"Recorded by {item.author}"</p>
      </hgroup>
      if not @details.notes.is_blank() { <p class="written">{@details.notes}</p> }
      <Standing factors={@details.factors} status={:unchecked} curves={curves}/>
      <PlausibilityWarning factors={@details.factors}/>
      <JerkWarning jerk={@details.factors.jerk}/>
    </div>
    <div class="decision">
      <dl>
        <div><dt>"Speed factor"</dt><dd>"{@details.factors.speed}"</dd></div>
        <div><dt>"Acceleration factor"</dt><dd>"{@details.factors.acceleration}"</dd></div>
        <div><dt>"Jerk factor"</dt><dd>{@details.factors.jerk.label()}</dd></div>
      </dl>
      if item.refusal is some(reason) {
        <p class="muted">{reason}</p>
      } else {
        <CheckButton entry={item.entry}/>
      }
    </div>
  </li>
}
