// Filling a scene's catalog, and changing its curves.
import calls { Edit, Seen }
import server/scenarios { TestClient }
import ../../share/factors { AccelerationFactor, Factors, Jerk, SpeedFactor }
import ../catalog { CurvePage, Entry }
import ../checks
import ../curve { Details }
import ../curves
import ../standard_curves
import ./accounts { joined, senior }

// Ann records five curves, and Sue checks all but Thirds, which would beat Harmonic. Returns them.
pub fn stock_catalog() -> (TestClient, TestClient) {
  (ann, sue) = (joined("ann"), senior("sue"))
  check_curve(sue, add_curve(ann, "Cycloidal", 2, 6.2832, :factor(39.4784)))
  check_curve(sue, add_curve(ann, "Parabolic", 2, 4, :infinite))
  check_curve(sue, add_curve(ann, "Harmonic", 1.5708, 4.9348))
  check_curve(sue, add_curve(ann, "Steady", 1.2753, 8.0127, :factor(201.3807)))
  _ = add_curve(ann, "Thirds", 1.5, 4.5)
  (ann, sue)
}

// Ann adds the standard curves, and Sue checks them. Returns those two.
pub fn standard_catalog() -> (TestClient, TestClient) {
  (ann, sue) = (joined("ann"), senior("sue"))
  ann.send(Server.standard_curves.record())
  for curve in ann.send(Server.catalog.list()) { check_curve(sue, curve.id) }
  (ann, sue)
}

// ## One curve

pub fn details_of(
  name: Str,
  speed: SpeedFactor,
  acceleration: AccelerationFactor,
  jerk: Jerk = :not_stated,
) -> Details {
  Details { name, factors: Factors { speed, acceleration, jerk } }
}

// Returns the new curve's id.
pub fn add_curve(
  author: TestClient,
  name: Str,
  speed: SpeedFactor,
  acceleration: AccelerationFactor,
  jerk: Jerk = :not_stated,
) -> Text {
  author.send(Server.curves.record(details_of(name, speed, acceleration, jerk)))
}

pub fn curve_id_of(reader: TestClient, name: Str) -> Text {
  curves = reader.send(Server.catalog.list())
  copy (curves.first_where(it => it.name == name) else panic("not listed")).id
}

pub fn page_of(reader: TestClient, id: Str) -> CurvePage { reader.send(Server.catalog.page(id)) }

pub fn as_seen(reader: TestClient, id: Str) -> Seen<Entry> { Seen.of(page_of(reader, id).entry) }

pub fn check_curve(checker: TestClient, id: Str) {
  checker.send(Server.checks.give(as_seen(checker, id)))
}

pub fn rewrite(editor: TestClient, id: Str, details: Details) {
  _ = editor.send(Server.curves.update(id, Edit.of(page_of(editor, id).entry.details, details)))
}

pub fn set_jerk(editor: TestClient, id: Str, jerk: Jerk) {
  var details = copy page_of(editor, id).entry.details
  details.factors.jerk = jerk
  rewrite(editor, id, details)
}

pub const name_is_taken = "The catalog already has a curve with that name."
