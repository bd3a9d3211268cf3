// A senior's queue of curves to check. While it's open, nothing that a colleague does may move a
// card, or a press that she meant for one curve could check another. So open_queue.stet keeps the
// cards' order, and held_heights.stet keeps their heights.
import icons { Icon }
import ../../share/listing { Listing }
import ../../src/catalog { Waiting }
import ./checking { CheckButton }
import ./factor_views { FactorList, FactorWarnings }
import ./held_heights { HeldHeights }
import ./layout { Shell }
import ./open_queue { QueuedCurve, open_queue }
import ./standing { Standing }

view ChecksScreen() at "/checks" in Shell {
  live waiting = await Server.catalog.waiting()
  live curves = await Server.catalog.list()

  <title>"Curves to check"</title>
  <header>
    <hgroup>
      <h1>"Curves to check"</h1>
      <p>
        "Your check says that both factors and the jerk are right, and lets the curve set others aside."
      </p>
    </hgroup>
  </header>
  <Queue key={layout.queue_reopenings} waiting={@waiting} curves={@curves}/>
}

view Queue(waiting: [Waiting], curves: [Listing]) {
  live queue = open_queue(waiting, curves)

  if @queue.is_empty {
    <div class="empty"><Icon name={icons.badge_check}/><h2>"No curve is awaiting a check"</h2></div>
  }
  <ul class="queue">
    for curve in @queue.curves { <Card curve={curve} curves={curves}/> }
  </ul>
  <HeldHeights drawn_ids={@queue.curves.map(it => copy it.id)}/>
}

// If longer notes or a new rival don't fit the height that's held, they scroll.
view Card(curve: QueuedCurve, curves: [Listing]) {
  <li class="card" tabindex="-1">
    <div class="about" data-hold-height="">
      <hgroup>
        <h2><a class="quiet" href="/curves/{curve.id}">{curve.name}</a></h2>
        <p>"Recorded by {curve.author}"</p>
      </hgroup>

      // The warnings come first, so that a new one isn't scrolled out of sight.
      <FactorWarnings factors={curve.factors}/>
      if not curve.notes.is_blank() { <p class="written">{curve.notes}</p> }
      if curve.is_waiting() {
        <Standing factors={curve.factors} status={:unchecked} curves={curves}/>
      }
    </div>
    <div class="decision" data-hold-height="">
      <FactorList class="factors" factors={curve.factors}/>
      match curve.stage {
        :hers_to_check(entry) => <CheckButton entry={entry}/>
        :for_another(refusal) => <p class="muted">{refusal}</p>
        :checked(checker) => <p class="status success">"Checked by {checker}"</p>
        :retired => <p class="status">"Retired"</p>
        :unknown => {}
      }
    </div>
  </li>
}
