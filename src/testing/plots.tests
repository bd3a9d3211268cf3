// Reading the plot as a person would, by holding each dot against the axes' numbers.
import test_tabs { BrowserTab, css }

pub fn coordinate(tab: BrowserTab, target: Str, name: Str) -> F64 {
  tab.attribute(target, name)?.to_float() else panic("it has no such coordinate")
}

// Returns the value that an axis gives to a pixel, going by its first two ticks.
fn read_axis(tab: BrowserTab, ticks: Str, direction: Str, pixel: F64) -> Text {
  labels = tab.texts(css(ticks))
  pixels = labels.map(label => coordinate(tab, css(ticks, text: label), direction))
  values = labels.map(label => label.to_float() else panic("a tick is a number"))
  (values[0] + (pixel - pixels[0]) / (pixels[1] - pixels[0]) * (values[1] - values[0])).to_fixed(3)
}

pub fn read_spot(tab: BrowserTab, x: F64, y: F64) -> Text {
  "{read_axis(tab, ".speed-tick", "x", x)} {read_axis(tab, ".acceleration-tick", "y", y)}"
}

pub fn read_dot(tab: BrowserTab, name: Str) -> Text {
  dot = css(".mark [aria-label^={name}] circle")
  read_spot(tab, coordinate(tab, dot, "cx"), coordinate(tab, dot, "cy"))
}

pub fn read_ring(tab: BrowserTab) -> Text {
  read_spot(tab, coordinate(tab, css(".ring"), "cx"), coordinate(tab, css(".ring"), "cy"))
}
