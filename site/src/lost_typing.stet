// When the page can't put typing back in its form, it quotes that in a notice, as perhaps unsaved.
import notices { Notice }

pub live quoted: List<Notice> = notices.all.filter(it => it.kind is :text_removed)

// Takes back each such notice whose words are all in the fields that have just been saved. Any
// other stays, since it may be the only copy.
pub fn mark_saved(fields: [Text]) {
  saved = Set.of(fields.flat_map(text => words_of(text)))
  for notice in @quoted {
    if words_of(notice.quote).all(word => saved.has(word)) { notice.choose(:dismiss) }
  }
}

// 2.50 and 2.5 count as the same word.
fn words_of(text: Str) -> List<Text> { text.words().list().map(it => it.without_trailing_zeros()) }
