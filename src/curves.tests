import test_tabs { BrowserTab, css }
import server/scenarios { TestClient, kill, start, wait }
import ../share/factors { AccelerationFactor, Factors, SpeedFactor }
import ./account { joined }
import ./catalog { CurvePage }
import ./main { play }

with scenarios

pub fn details_of(name: Str, speed: SpeedFactor, acceleration: AccelerationFactor) -> Details {
  Details { name, factors: Factors { speed, acceleration } }
}

// Returns the new curve's id.
pub fn add_curve(
  author: TestClient,
  name: Str,
  speed: SpeedFactor,
  acceleration: AccelerationFactor,
) -> Text {
  author.send(Server.curves.record(details_of(name, speed, acceleration)))
}

pub fn page_of(reader: TestClient, id: Str) -> CurvePage { reader.send(Server.catalog.page(id)) }

fn fill_in(tab: BrowserTab, name: Str, speed: Str, acceleration: Str) {
  tab.type("Name", name)
  tab.type("Speed factor", speed)
  tab.type("Acceleration factor", acceleration)
}

test "a designer records a curve, and a colleague reads it" with test_tabs {
  play(() => {
    tab = joined("ann").open_tab("/curves")
    tab.click("Record a curve")
    fill_in(tab, " Modified sine ", "1.7596", "5.528")
    tab.type("Notes", "Suits indexing drives.")
    tab.click("Record")
    expect tab.title() == "Modified sine"

    colleague = joined("bo").open_tab("/curves")
    expect colleague.texts(css("tbody td"))[..4] == ["Modified sine", "1.7596", "5.5280", "ann"]
    colleague.click("Modified sine")
    expect colleague.texts(css(".stats dd"))[..2] == ["1.7596", "5.5280"]
    expect colleague.is_visible("Suits indexing drives.")
    expect colleague.texts(css(".history p")) == ["ann recorded it as 1.7596 and 5.5280"]
  })
}

test "a mistake in a new curve is explained, and nothing is saved" with test_tabs {
  play(() => {
    ann = joined("ann")
    _ = add_curve(ann, "Cubic", 1.5, 6)
    tab = ann.open_tab("/curves/new")
    for (name, speed, acceleration, message) in [
      ("Slow", "0.9999", "4", "Enter a speed factor from 1 to 1,000."),
      ("Backward", "2", "-4", "Enter an acceleration factor from 0 to 1,000."),
      (" ", "2", "4", "Enter a name of up to 60 characters."),
      ("CUBIC ", "2", "4", "The catalog already has a curve with that name."),
    ] {
      fill_in(tab, name, speed, acceleration)
      tab.click("Record")
      expect tab.is_visible(message) and tab.value("Speed factor") == speed
    }

    expect ann.send(Server.catalog.list()).size == 1
  })
}

test "a curve is recorded once whatever the network does, and outlasts a restart" with test_tabs {
  play(() => {
    ann = joined("ann")
    tab = ann.open_tab("/curves/new")
    fill_in(tab, "Cubic", "1.5", "6")
    tab.set_network(each(:lost_request(1), :lost_reply(1), :repeat(5s)))
    tab.click("Record")
    wait(45s)
    expect tab.title() == "Cubic"
    kill()
    start([])
    expect ann.send(Server.catalog.list()).map(it => it.name) == ["Cubic"]
  })
}
