// Reading what a tab shows.
import test_tabs { BrowserTab, css }
import server/scenarios { becomes_true }

// Every error and notice that's showing, whatever it says.
pub fn warnings(tab: BrowserTab) -> List<Text> {
  tab.texts(css("#notices, .form-error, .field-error")).filter(it => not it.is_blank())
}

pub fn column(tab: BrowserTab, number: Int) -> List<Text> {
  tab.texts(css("tbody td:nth-child({number})"))
}

pub fn shortlist(tab: BrowserTab) -> List<Text> { tab.texts(css(".shortlist li a")) }

pub fn merits(tab: BrowserTab) -> List<Text> { tab.texts(css(".merit")) }

pub fn standing(tab: BrowserTab) -> List<Text> { tab.texts(css(".standing p")) }

pub fn comes_to_say(tab: BrowserTab, words: Str) -> Bool {
  becomes_true(2s, () => tab.has_text(css(".banner"), words))
}
