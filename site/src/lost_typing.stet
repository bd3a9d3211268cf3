// When the page can't put typing back in its form, it quotes that in a notice, as perhaps unsaved.
import notices

// Takes back each such notice whose words are all in the fields that have just been saved. Any
// other stays, since it may be the only copy.
pub fn mark_saved(fields: [Text]) {
  saved = Set.of(fields.flat_map(text => words_of(text)))
  for notice in notices.all.filter(it => it.kind is :text_removed) {
    if words_of(notice.quote).all(word => saved.has(word)) { notice.choose(:dismiss) }
  }
}

// 2.50 and 2.5 count as the same word.
fn words_of(text: Str) -> List<Text> { text.words().list().map(it => it.without_trailing_zeros()) }

// After a reload in the middle of a save, the page doubts the save and quotes its form. It ends the
// doubt if the server says that the save worked, but leaves the quote for us to take back.
pub live is_in_doubt: Bool = notices.all.any(it => it.kind is :unsaved_work)

// This outlasts the form's screen, since she may have moved on before the server answers.
var on_server: List<Text> = []

// Goes beside a form. `fields` are what the server has of the things that the form saves.
pub view OnServer(fields: List<Text>) {
  task remember {
    run while @is_in_doubt
    restart on fields

    @on_server = fields
  }
}

task end_doubt {
  run while not @is_in_doubt

  mark_saved(@on_server)
  @on_server = []
}
