// Holding elements at the heights that they were first drawn at, so that nothing below them moves.
import browser

// Holds each element that says `data-hold-height`, until the window's width changes. `drawn_ids`
// has to change whenever one is added.
pub view HeldHeights(drawn_ids: [Text]) {
  task hold_new_elements {
    restart on drawn_ids

    await next_draw()
    hold_heights()
  }

  task follow_width {
    loop {
      width = Window.size().0
      await Window.wait_for(["resize"])
      if Window.size().0 != width {
        for element in held_elements() { element.style.set_property("height", "") }
        hold_heights()
      }
    }
  }
}

// This measures every element before it sets any, or the browser would lay the page out for each.
fn hold_heights() {
  elements = held_elements()
  heights = elements.map(it => it.get_bounding_client_rect().height)
  for i, element in elements { element.style.set_property("height", "{heights[i]}px") }
}

fn held_elements() -> List<HTMLElement> {
  document.query_selector_all("[data-hold-height]").list().filter_map(it => it.as<HTMLElement>())
}
