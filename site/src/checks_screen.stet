// A senior's queue of curves to check. While it's open, nothing that a colleague does may move a
// card, or a press that she meant for one curve could check another.
import browser
import icons { Icon }
import page
import ../../share/listing { Listing }
import ../../src/catalog { Waiting }
import ./checking { CheckButton }
import ./layout { Shell }
import ./standing { JerkWarning, PlausibilityWarning, Standing }

view ChecksScreen() at "/checks" in Shell {
  live waiting = await Server.catalog.waiting()
  live curves = await Server.catalog.list()

  // A link to the screen that's showing wouldn't start it over.
  var reopenings = 0

  task watch_menu {
    document.on_click(event => {
      link = event.target?.as<Element>()?.closest("a[href='/checks']")
      if link is not none { @reopenings += 1 }
    })

    await sleep(forever)
  }

  <title>"Curves to check"</title>
  <header>
    <hgroup>
      <h1>"Curves to check"</h1>
      <p>
        "Your check says that both factors and the jerk are right, and lets the curve set others aside."
      </p>
    </hgroup>
  </header>
  <Queue key={@reopenings} waiting={@waiting} curves={@curves}/>
}

view Queue(waiting: [Waiting], curves: [Listing]) {
  live items = Map.of(waiting, it => (copy it.entry.id, copy it))
  live listings = Map.of(curves, it => (copy it.id, copy it))
  var shown_ids = List<Text>()
  live ids = next_order(@shown_ids, @items, @listings)
  var window_width = Window.size().0

  task remember {
    restart on @ids

    @shown_ids = @ids
  }

  task follow_window {
    loop {
      await Window.wait_for(["resize"])
      @window_width = Window.size().0
    }
  }

  if @ids.is_empty() {
    <div class="empty"><Icon name={icons.badge_check}/><h2>"No curve is awaiting a check"</h2></div>
  }
  <ul class="queue">
    for id in @ids key id {
      curve = @listings.get(id) else continue
      <Card curve={curve} item={@items.get(id)} curves={curves} window_width={@window_width}/>
    }
  </ul>
}

// Only her own check takes a curve out. New ones go at the end, and those that she may check first.
fn next_order(
  shown_ids: [Text],
  items: Map<Text, Waiting>,
  listings: Map<Text, Listing>,
) -> List<Text> {
  kept = shown_ids.filter(id => items.has(id) or listings.get(id)?.is_own_check != true)
  shown = Set.of(shown_ids)
  arrivals = items.values().filter(it => not shown.has(it.entry.id))
  kept + arrivals.sorted_by(it => it.refusal is not none).map(it => copy it.entry.id)
}

// `item` is none if the curve no longer awaits a check. While it does, she's shown just the entry
// that her press would check.
view Card(curve: Listing, item: Waiting?, curves: [Listing], window_width: Int) {
  live name = item?.entry.details.name else curve.name
  live notes = item?.entry.details.notes else curve.notes
  live factors = item?.entry.details.factors else curve.factors

  <li class="card" tabindex="-1">
    <Steady class="about" window_width={window_width}>
      <hgroup>
        <h2><a class="quiet" href="/curves/{curve.id}">{@name}</a></h2>
        <p>"Recorded by {curve.author}"</p>
      </hgroup>

      // The warnings come first, so that a new one isn't scrolled out of sight.
      <PlausibilityWarning factors={@factors}/>
      <JerkWarning jerk={@factors.jerk}/>
      if not @notes.is_blank() { <p class="written">{@notes}</p> }
      if item is not none {
        <Standing factors={@factors} status={:unchecked} curves={curves}/>
      }
    </Steady>
    <Steady class="decision" window_width={window_width}>
      <dl>
        <div><dt>"Speed factor"</dt><dd>"{@factors.speed}"</dd></div>
        <div><dt>"Acceleration factor"</dt><dd>"{@factors.acceleration}"</dd></div>
        <div><dt>"Jerk factor"</dt><dd>{@factors.jerk.label()}</dd></div>
      </dl>
      if item is some(due) {
        if due.refusal is some(reason) {
          <p class="muted">{reason}</p>
        } else {
          <CheckButton entry={due.entry}/>
        }
      } else if curve.checker is some(checker) {
        <p class="status success">"Checked by {checker}"</p>
      } else if curve.status is :retired {
        <p class="status">"Retired"</p>
      }
    </Steady>
  </li>
}

// This stays as tall as what it first held, until the window's width changes. If longer notes or a
// new rival no longer fit, it scrolls.
view Steady(window_width: Int, children: view(), ...div) {
  var id = page.uuid()
  var height: F64? = none

  task measure {
    restart on window_width

    @height = none
    await next_draw()
    @height = document.get_element_by_id("part-{@id}")?.get_bounding_client_rect().height
  }

  <div
    id="part-{@id}"
    class="steady"
    style.height={if @height is some(pixels) { "{pixels}px" }}
    ...
  >
    children()
  </div>
}
