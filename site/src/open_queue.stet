// Which curves an open To check shows, and in what order.
import ../../share/factors { Factors }
import ../../share/listing { Listing }
import ../../src/catalog { Entry, Waiting }

pub type Stage =
  | hers_to_check(Entry)
  | for_another(refusal: Text)
  | checked(checker: Text)
  | retired
  | unknown  // The two queries disagree, until the other has caught up.

pub data QueuedCurve {
  key id: Text,
  name: Text,
  author: Text,
  notes: Text,
  factors: Factors,
  stage: Stage,
}

pub fn QueuedCurve.is_waiting(self) -> Bool { @stage is :hers_to_check(_) | :for_another(_) }

// `waiting` drops a curve once it's checked or retired, so such a curve comes from `catalog`.
pub helper open_queue(waiting: [Waiting], catalog: [Listing]) {
  live items = Map.of(waiting, it => (copy it.entry.id, copy it))
  live listings = Map.of(catalog, it => (copy it.id, copy it))
  var shown_ids = List<Text>()
  live ids = still_shown(@shown_ids, @items, @listings) + arrivals(@shown_ids, waiting)

  pub live is_empty = @ids.is_empty()

  // A card waits until the catalog has its curve too, since it's measured with its standing there.
  pub live curves = @ids.filter_map(id => {
    listing = try @listings.get(id)
    some(if @items.get(id) is some(item) { from_queue(item) } else { from_catalog(listing) })
  })

  task remember {
    restart on @ids

    @shown_ids = @ids
  }
}

// A curve keeps its place whatever a colleague does. It leaves only when she checks it herself.
fn still_shown(
  shown_ids: [Text],
  items: Map<Text, Waiting>,
  listings: Map<Text, Listing>,
) -> List<Text> {
  shown_ids.filter(id => items.has(id) or listings.get(id)?.is_own_check != true)
}

// Of the curves that arrive together, as all do when the list opens, hers to check come first.
fn arrivals(shown_ids: [Text], waiting: [Waiting]) -> List<Text> {
  shown = Set.of(shown_ids)
  waiting
    .filter(it => not shown.has(it.entry.id))
    .sorted_by(it => it.refusal is not none)
    .map(it => copy it.entry.id)
}

// She's shown just the entry that her press would check, even if the catalog has a newer one.
fn from_queue(item: Waiting) -> QueuedCurve {
  Waiting { entry, author, refusal } = item
  QueuedCurve {
    id: entry.id,
    name: entry.details.name,
    author,
    notes: entry.details.notes,
    factors: entry.details.factors,
    stage: if refusal is some(reason) { :for_another(reason) } else { :hers_to_check(entry) },
  }
}

fn from_catalog(listing: Listing) -> QueuedCurve {
  Listing { id, name, author, notes, factors, status, checker, .. } = listing
  stage: Stage = match (checker, status) {
    (some(senior), _) => :checked(senior)
    (none, :retired) => :retired
    (none, _) => :unknown
  }

  QueuedCurve { id, name, author, notes, factors, stage }
}
