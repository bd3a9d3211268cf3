// When the page can't put typing back in its form, it quotes that in a notice, as perhaps unsaved.
import json { Json }
import notices
import page
import unicode

// Takes back each such notice whose words are all in the fields that have just been saved. Any
// other stays, since it may be the only copy.
pub fn mark_saved(fields: [Text]) {
  _ = Storage.set(:session, storage_key, none)
  saved = Set.of(fields.flat_map(text => words_of(text)))
  for notice in notices.all.filter(it => it.kind is :text_removed) {
    if words_of(notice.quote).all(word => saved.has(word)) { notice.choose(:dismiss) }
  }
}

// 2.50 and 2.5 count as the same word.
fn words_of(text: Str) -> List<Text> { text.words().list().map(it => it.without_trailing_zeros()) }

// ## A reload in the middle of a save

// The page then doubts the save and quotes its form. It ends the doubt if the server says that the
// save worked, but leaves the quote for us to take back. The doubt also ends if she dismisses it,
// so we look for ourselves whether the server has just what was sent.
pub live is_in_doubt: Bool = notices.all.any(it => it.kind is :unsaved_work)

// `record` is the fields of what's being saved, and `typed` is those as she spelled them.
data Sent { record: List<Text>, typed: List<Text> }

Sent is Json

const storage_key = "sent"

// Call this just before a save, and `mark_saved` after it.
pub fn mark_sent(record: [Text], typed: [Text]) {
  _ = Storage.set(:session, storage_key, json.encode(Sent { record, typed }))
}

fn last_sent() -> Sent? {
  json.try_decode<Sent>(try Storage.get(:session, storage_key))
}

// This outlasts the form's screen, since she may have moved on before the server answers.
var arrived: List<Text>? = none

// Goes beside a form. `records` are those on the server that the form could have saved.
pub view OnServer(records: List<List<Text>>) {
  task look {
    run while @is_in_doubt
    restart on records

    if last_sent() is some(sent) and records.any(it => reads_alike(it, sent.record)) {
      @arrived = sent.typed
    }
  }
}

// The server tidies the spaces in a curve's name.
fn reads_alike(ours: [Text], theirs: [Text]) -> Bool {
  ours.map(it => unicode.words(it)) == theirs.map(it => unicode.words(it))
}

task end_doubt {
  run while not @is_in_doubt

  if @arrived is some(typed) { mark_saved(typed) }
  @arrived = none
}
