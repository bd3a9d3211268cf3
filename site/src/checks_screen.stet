// A senior's queue of curves to check. While it's open, nothing that a colleague does may move a
// card, or a press that she meant for one curve could check another.
import browser
import icons { Icon }
import ../../share/listing { Listing }
import ../../src/catalog { Waiting }
import ./checking { CheckButton }
import ./factor_views { FactorList, FactorWarnings }
import ./layout { Shell }
import ./standing { Standing }

view ChecksScreen() at "/checks" in Shell {
  live waiting = await Server.catalog.waiting()
  live curves = await Server.catalog.list()

  // A link to the screen that's showing wouldn't start it over.
  var reopenings = 0

  task watch_menu {
    document.on_click(event => {
      link = event.target?.as<Element>()?.closest("a[href='/checks']")
      if link is not none { @reopenings += 1 }
    })

    await sleep(forever)
  }

  <title>"Curves to check"</title>
  <header>
    <hgroup>
      <h1>"Curves to check"</h1>
      <p>
        "Your check says that both factors and the jerk are right, and lets the curve set others aside."
      </p>
    </hgroup>
  </header>
  <Queue key={@reopenings} waiting={@waiting} curves={@curves}/>
}

view Queue(waiting: [Waiting], curves: [Listing]) {
  live items = Map.of(waiting, it => (copy it.entry.id, copy it))
  live listings = Map.of(curves, it => (copy it.id, copy it))
  var shown_ids = List<Text>()
  live ids = next_order(@shown_ids, @items, @listings)

  task remember {
    restart on @ids

    @shown_ids = @ids
  }

  task hold_new_cards {
    restart on @ids, @listings.size

    await next_draw()
    hold_heights()
  }

  task follow_width {
    loop {
      width = Window.size().0
      await Window.wait_for(["resize"])
      if Window.size().0 != width {
        for part in card_parts() { part.style.set_property("height", "") }
        hold_heights()
      }
    }
  }

  if @ids.is_empty() {
    <div class="empty"><Icon name={icons.badge_check}/><h2>"No curve is awaiting a check"</h2></div>
  }
  <ul class="queue">
    for id in @ids key id {
      curve = @listings.get(id) else continue
      <Card curve={curve} item={@items.get(id)} curves={curves}/>
    }
  </ul>
}

// If longer notes or a new rival then don't fit, they scroll. This measures every part before it
// sets any, or the browser would lay the list out again for each.
fn hold_heights() {
  parts = card_parts()
  heights = parts.map(it => it.get_bounding_client_rect().height)
  for i, part in parts { part.style.set_property("height", "{heights[i]}px") }
}

fn card_parts() -> List<HTMLElement> {
  document.query_selector_all(".queue > li > div").list().filter_map(it => it.as<HTMLElement>())
}

// Only her own check takes a curve out. New ones go at the end, and those that she may check first.
fn next_order(
  shown_ids: [Text],
  items: Map<Text, Waiting>,
  listings: Map<Text, Listing>,
) -> List<Text> {
  kept = shown_ids.filter(id => items.has(id) or listings.get(id)?.is_own_check != true)
  shown = Set.of(shown_ids)
  arrivals = items.values().filter(it => not shown.has(it.entry.id))
  kept + arrivals.sorted_by(it => it.refusal is not none).map(it => copy it.entry.id)
}

// `item` is none if the curve no longer awaits a check. While it does, she's shown just the entry
// that her press would check.
view Card(curve: Listing, item: Waiting?, curves: [Listing]) {
  live name = item?.entry.details.name else curve.name
  live notes = item?.entry.details.notes else curve.notes
  live factors = item?.entry.details.factors else curve.factors

  <li class="card" tabindex="-1">
    <div class="about">
      <hgroup>
        <h2><a class="quiet" href="/curves/{curve.id}">{@name}</a></h2>
        <p>"Recorded by {curve.author}"</p>
      </hgroup>

      // The warnings come first, so that a new one isn't scrolled out of sight.
      <FactorWarnings factors={@factors}/>
      if not @notes.is_blank() { <p class="written">{@notes}</p> }
      if item is not none {
        <Standing factors={@factors} status={:unchecked} curves={curves}/>
      }
    </div>
    <div class="decision">
      <FactorList class="factors" factors={@factors}/>
      if item is some(due) {
        if due.refusal is some(reason) {
          <p class="muted">{reason}</p>
        } else {
          <CheckButton entry={due.entry}/>
        }
      } else if curve.checker is some(checker) {
        <p class="status success">"Checked by {checker}"</p>
      } else if curve.status is :retired {
        <p class="status">"Retired"</p>
      }
    </div>
  </li>
}
