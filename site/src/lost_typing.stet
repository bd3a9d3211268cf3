// When the page can't put typing back in its form, it quotes that in a notice, as perhaps unsaved.
// To have the notice taken back once her work is saved, a form does two things:
// 1. It calls `begin` just before its mutation, and the result's `finish` just after.
// 2. It draws a `Lookout`, outside any dialog, since a reload closes that.
//
// These can't be one function that's passed the mutation in a closure. After a reload, the page
// then wouldn't ask the server what became of the save.
import json { Json }
import notices
import page
import unicode
import ../../src/catalog
import ../../src/jobs
import ./work { Place, Work }

pub type Saving { typed: List<Text> }

// `typed` is the form's fields as she spelled them. `work` is none if there will be nothing to look
// for, as when a field isn't valid.
pub fn begin(work: Work?, typed: [Text]) -> Saving {
  if work is some(sent) {
    _ = Storage.set(:session, storage_key, json.encode(Sent { record: sent.texts(), typed }))
  }

  Saving { typed }
}

pub fn Saving.finish(self) { mark_saved(@typed) }

// Takes back each such notice whose words are all in the fields that have just been saved. Any
// other stays, since it may be the only copy.
fn mark_saved(fields: [Text]) {
  _ = Storage.set(:session, storage_key, none)
  saved = Set.of(fields.flat_map(text => words_of(text)))
  for notice in notices.all.filter(it => it.kind is :text_removed) {
    if words_of(notice.quote).all(word => saved.has(word)) { notice.choose(:dismiss) }
  }
}

// 2.50 and 2.5 count as the same word.
fn words_of(text: Str) -> List<Text> { text.words().list().map(it => it.without_trailing_zeros()) }

// ## A reload in the middle of a save

// The page then doubts the save and quotes its form. It ends the doubt if the server says that the
// save worked, but leaves the quote for us to take back. The doubt also ends if she dismisses it,
// so we look for ourselves whether the server has just what was sent.
live is_in_doubt: Bool = notices.all.any(it => it.kind is :unsaved_work)

// `record` is the texts of the work, and `typed` is its fields as she spelled them.
data Sent { record: List<Text>, typed: List<Text> }

Sent is Json

const storage_key = "sent"

fn last_sent() -> Sent? {
  json.try_decode<Sent>(try Storage.get(:session, storage_key))
}

// This outlasts the form's screen, since she may have moved on before the server answers.
var arrived: List<Text>? = none

// `place` is where the form's work goes. Nothing is fetched unless a save is in doubt.
pub view Lookout(place: Place) {
  if not @is_in_doubt { return }

  match place {
    :catalog => <InCatalog place={place}/>
    :newest_job | :duplicate_of(_) => <InMyJobs place={place}/>
    :saved(_) | :history(_) => <Among saved={place.contents()}/>
  }
}

view InCatalog(place: Place) {
  live curves = Server.catalog.list()

  if @curves is some(curves) { <Among saved={place.contents(curves: curves)}/> }
}

view InMyJobs(place: Place) {
  live my_jobs = Server.jobs.list()

  if @my_jobs is some(my_jobs) { <Among saved={place.contents(my_jobs: my_jobs)}/> }
}

view Among(saved: [Work]) {
  task look {
    restart on saved

    if last_sent() is some(sent) and saved.any(it => reads_alike(it.texts(), sent.record)) {
      @arrived = sent.typed
    }
  }
}

// The server tidies the spaces in a curve's name.
fn reads_alike(ours: [Text], theirs: [Text]) -> Bool {
  ours.map(it => unicode.words(it)) == theirs.map(it => unicode.words(it))
}

task end_doubt {
  run while not @is_in_doubt

  if @arrived is some(typed) { mark_saved(typed) }
  @arrived = none
}
