// Splits a heading into words, in lower case and without accents. The ways here agree on ordinary
// headings, but can't be merged without changing how odd ones are read. Each says how it differs
// from `words_in`, and words.tests shows them side by side.
import text_search
import ./cells { read_date }

const word_breaks = ascii_set_where(c => c is not ('a'..='z' | '0'..='9'))

// Any punctuation parts two words, so that no word in "DAP (ano-anterior)" is missed.
pub fn words_in(title: Str) -> List<Text> {
  folded = text_search.fold(title)
  folded.split_in(word_breaks).filter(word => word != "").map(word => Text(word))
}

// Only a space, an underscore or a round bracket parts two words. That keeps "12/03/2024" whole,
// and "CAP/DAP" from being taken for either of its halves.
pub fn spaced_words_in(title: Str) -> List<Text> {
  spaced = text_search.fold(title).replace("_", " ").replace("(", " ").replace(")", " ")
  spaced.words().list().map(word => Text(word))
}

// A sign that isn't ASCII parts two words too, which finds the "DAP" in "CAP (DAP×π)".
pub fn ascii_words_in(title: Str) -> List<Text> {
  ascii = text_search.fold(title).bytes.map(c => if c > 127 { u8(' ') } else { c })
  words_in(ascii.utf8_lossy())
}

// A power stays with its unit, so that "m²" and "m^2" are both "m2".
pub fn words_with_powers(title: Str) -> List<Text> {
  words_in(title.replace("²", "2").replace("³", "3").replace("^", ""))
}

// An "in" that ends the heading or a phrase is "inch", unlike that of "DBH in 2024". The date is
// "date", so that "2024-1-3 m" can't pass for 1.3 m.
pub fn words_with_inches(title: Str) -> List<Text> {
  var spelled = text_search.fold(title)
  if date_in(title) is some(date) { spelled = spelled.replace(date, " date ") }
  for mark in [".", ",", ")", "]"] {
    spelled = spelled.replace(" {mark}", mark).replace("in{mark}", "inch{mark}")
  }

  var words = words_in(spelled)
  if edit words.last() is some(last) and last == "in" { last = "inch" }
  words
}

// The word that a visit's date is read from.
pub fn date_in(title: Str) -> Text? {
  spaced_words_in(title).first_where(word => read_date(word) is not none)
}
