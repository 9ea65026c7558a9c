// Decides which column to read, where several headings could stand for the same thing.
import text_search
import time { Date }
import ./cells { Heading }
import ./paste { Edition }

const word_breaks = ascii_set_where(c => c is not ('a'..='z' | '0'..='9'))

// Any punctuation parts two words here, so that "DAP (ano-anterior)" can't slip through.
fn words_in(title: Str) -> List<Text> {
  folded = text_search.fold(title)
  folded.split_in(word_breaks).filter(word => word != "").map(word => Text(word))
}

pub fn mentions_planting(title: Str) -> Bool {
  words_in(title).any(word => word is "plantio" | "planting")
}

// Whether it's about something else, whatever known word it has, as "Altura da árvore" is.
// The editions before heights were read could take "Tree Ht" for the tree.
pub fn is_barred(title: Str, edition: Edition = :current) -> Bool {
  match edition {
    :first => false
    :second | :third => has_barred_word(title)
    :fourth => has_barred_word(title) or would_give_heights(title)
    :current => has_barred_word(title)
      or would_give_heights(title)
      or mentions_crown_or_class(title)
      or (mentions_age(title) and cells.read_heading(title) is not some(:diameter | :girth))
  }
}

fn mentions_age(title: Str) -> Bool { words_in(title).any(word => word is "idade" | "age") }

fn mentions_crown_or_class(title: Str) -> Bool {
  words_in(title).any(word => word is "copa" | "crown" | "classe" | "class")
}

// A "Linha de plantio" is still the row.
fn has_barred_word(title: Str) -> Bool {
  if mentions_planting(title) and cells.read_heading(title) is not some(:row) { return true }
  words_in(title)
    .any(word => word is "planted" | "area" | "altura" | "height" | "anterior" | "previous")
}

// This takes in the "em" of "DAP em cm".
fn is_unit(word: Str) -> Bool {
  word is "mm" | "cm" | "m" | "centimeters" | "centimetres" | "centimetros" | "in" | "em"
}

table Length | meters: F64 {
  millimeter | 0.001
  centimeter | 0.01
  decimeter  | 0.1
  meter      | 1.0
  kilometer  | 1000.0
  inch       | 0.0254
  foot       | 0.3048
  yard       | 0.9144
}

// Sizes, heights and areas all know these.
table length_named(word: Str) -> Length? {
  "mm" or "millimeters" or "millimetres" or "milimetros" => :millimeter
  "cm" or "centimeters" or "centimetres" or "centimetros" => :centimeter
  "dm" or "decimeters" or "decimetres" or "decimetros" => :decimeter
  "m" or "meter" or "meters" or "metre" or "metres" or "metro" or "metros" => :meter
  "km"                                       => :kilometer
  "inch" or "inches" or "pol" or "polegadas" => :inch
  "ft" or "foot" or "feet" or "pes"          => :foot
  "yd" or "yards"                            => :yard
  else                                       => none
}

// Whether it says that its sizes aren't in centimeters.
pub fn has_other_unit(title: Str) -> Bool {
  words = unit_words_in(title)
  for index, word in words {
    unit = length_named(word) else continue
    if unit is not :centimeter and not is_tape_height(words[..index], unit) { return true }
  }

  false
}

// The words of a heading, with "inch" for an "in" that ends it or a phrase, unlike that of "DBH in
// 2024". Its date is spelled "date", so that "2024-1-3 m" can't pass for 1.3 m.
fn unit_words_in(title: Str) -> List<Text> {
  var spelled = text_search.fold(title)
  if cells.date_in(title) is some(date) { spelled = spelled.replace(date, " date ") }
  for mark in [".", ",", ")", "]"] {
    spelled = spelled.replace(" {mark}", mark).replace("in{mark}", "inch{mark}")
  }

  var words = words_in(spelled)
  if edit words.last() is some(last) and last == "in" { last = "inch" }
  words
}

// Whether the words before a unit give the tape's height in it, as in "DAP a 1,30 m". Only the
// usual heights can do without an "at", since another number could be an age.
fn is_tape_height(before: [Text], unit: Length) -> Bool {
  number: Text = match before {
    [.., "1", "3" | "30" | "37"] => return unit is :meter
    [.., "4", "5"] | [.., "4", "1", "2"] | [.., "4½"] => return unit is :foot
    [.., "4", "ft" | "feet", "6"] => return unit is :inch
    [.., "at" | "a", whole] => whole
    [.., "at" | "a", whole, fraction] => "{whole}.{fraction}"
    else => return false
  }

  cells.read_decimal(number) is some(length) and 1.0 <= length * unit.meters <= 2.0
}

fn is_meters(word: Str) -> Bool { length_named(word) is some(:meter) }

fn is_square(word: Str) -> Bool { word is "square" | "sq" | "quadrados" }

fn is_other_unit(word: Str) -> Bool {
  (length_named(word) is some(unit) and unit is not :meter)
    or word is "sqft" | "ha" | "hectare" | "hectares" | "ac" | "acre" | "acres" | "alqueire"
      | "alqueires"
}

const powers = ascii_set("23")

// The words of a heading, with "m²" and "m^2" spelled as "m2".
fn plain_words_in(title: Str) -> List<Text> {
  words_in(title.replace("²", "2").replace("³", "3").replace("^", ""))
}

type Unit = meters | square_meters | other

fn units_in(title: Str) -> List<Unit> {
  words = plain_words_in(title)
  is_squared = words.any(word => is_square(word))
  var units = List<Unit>()
  for word in words {
    if is_meters(word) {
      units.push(if is_squared { :square_meters } else { :meters })
    }

    if word is "m2" | "sqm" { units.push(:square_meters) }
    if word == "m3" or is_other_unit(word.trim_end_chars(powers)) { units.push(:other) }
  }

  // The other ways to write "in" are left to `is_ruled_out`, since the fourth edition missed them.
  if words_in(title) is [.., "in"] or text_search.fold(title).contains("(in)") {
    units.push(:other)
  }

  // A share or a rate, such as "m/ano", is another unit too.
  if title.has('%') or title.contains("(m/") { units.push(:other) }
  units
}

pub fn gives_heights(title: Str, edition: Edition = :current) -> Bool {
  would_give_heights(title)
    and not is_lookalike(title)
    and (edition is :fourth or not is_ruled_out(title))
}

fn gives_area(title: Str, edition: Edition) -> Bool {
  would_give_area(title)
    and not is_lookalike(title)
    and (edition is :fourth or not (is_ruled_out(title) or mentions_age(title)))
}

// The fourth edition took heights and areas from "Altura da copa" or "Ht [in] 2024". Those before
// it read none, so today's rules do for them.
fn is_ruled_out(title: Str) -> Bool {
  mentions_crown_or_class(title) or unit_words_in(title).has("inch")
}

// "Altura do DAP" is the height of the tape, and "Área basal da parcela" is that of the trunks.
fn is_lookalike(title: Str) -> Bool {
  (would_give_heights(title)
      and (mentions(title, :diameter) or mentions(title, :girth) or mentions_planting(title)))
    or (would_give_area(title) and words_in(title).has("basal"))
}

fn would_give_heights(title: Str) -> Bool {
  words = words_in(title)
  words.any(word => word is "altura" | "height" | "ht")
    and units_in(title).all(unit => unit is :meters)
    and not words.any(word => {
      word is "dominante" | "dominant" | "comercial" | "commercial" | "anterior" | "previous"
    })
}

fn would_give_area(title: Str) -> Bool {
  words = words_in(title)
  words.has("area")
    and words.any(word => word is "parcela" | "plot")
    and units_in(title).all(unit => unit is :square_meters)
}

// A sign that isn't ASCII parts two words too, as in "CAP (DAP×π)".
pub fn mentions(title: Str, heading: Heading) -> Bool {
  plain = text_search.fold(title).bytes.map(c => if c > 127 { u8(' ') } else { c })
  words_in(plain.utf8_lossy()).any(word => cells.read_heading(word) == heading)
}

// Whether only a year is read from it, though it has further words that may be a month or a day.
pub fn is_roughly_dated(title: Str) -> Bool {
  is_year = cells.date_in(title)?.parse_digits(10) is not none
  is_year and words_in(title).count(word => not is_unit(word)) > 2
}

// The lowest is read: a date before a year, and then a word alone before one with further words.
fn rank(title: Str) -> Int {
  words = words_in(title).filter(word => not is_unit(word))
  is_year =
    cells.read_heading(title) is some(:date) and not words.any(word => word is "date" | "data")
  (if is_year { 2 } else { 0 }) + (if words.size > 1 { 1 } else { 0 })
}

fn stands_for(title: Str, heading: Heading, edition: Edition = :current) -> Bool {
  cells.read_heading(title) == heading and not is_barred(title, edition: edition)
}

spec fn is_best(title: Text, titles: [Text], heading: Heading) -> Bool {
  stands_for(title, heading)
    and every other in titles { not stands_for(other, heading) or rank(title) <= rank(other) }
}

// The titles that stand for `heading`, and that no other outranks. Two or more are a tie.
pub fn best_for(titles: [Text], heading: Heading, edition: Edition = :current) -> List<Text> {
  claim if edition is :current {
    every title: Text {
      result.count_of(title)
        == if is_best(title, titles, heading) { titles.count_of(title) } else { 0 }
    }
  }

  rivals = titles.filter(title => stands_for(title, heading, edition: edition))
  best = rivals.map(title => rank(title)).min()
  rivals.filter(title => rank(title) == best)
}

// The titles that give a visit's heights, and that no other outranks. `visit` is none if each line
// has its own date.
pub fn best_for_heights(titles: [Text], visit: Date?, edition: Edition) -> List<Text> {
  rivals = titles.filter(title => gives_heights(title, edition: edition))
  if visit is none { return plainest(rivals, title => word_count(title) == 1) }
  plainest(
    rivals.filter(title => cells.read_date(cells.date_in(title) else "") == visit),
    title => word_count(text_search.fold(title).replace(cells.date_in(title) else "", " ")) == 1,
  )
}

pub fn best_for_area(titles: [Text], edition: Edition) -> List<Text> {
  plainest(titles.filter(title => gives_area(title, edition)), title => word_count(title) == 2)
}

fn plainest(rivals: [Text], is_plain: fn(Text) -> Bool) -> List<Text> {
  if rivals.any(is_plain) { rivals.filter(is_plain) } else { rivals }
}

// Units don't count, and nor does the "da" of "Área da parcela".
fn word_count(title: Str) -> Int {
  plain_words_in(title).count(word => {
    not (is_unit(word) or is_meters(word) or is_square(word))
      and word is not "m2" | "sqm" | "da" | "de" | "of"
  })
}

// The column that stands for `heading`, where there's no tie.
pub spec fn column_of(titles: [Text], heading: Heading) -> Size? {
  titles.find(try best_for(titles, heading).first())
}

pub spec fn is_tied(titles: [Text], heading: Heading) -> Bool { best_for(titles, heading).size > 1 }

// The same titles come out best, and so tie or don't, in whatever order the columns are.
pub proof fn order_never_decides(titles: [Text], reordered: [Text], heading: Heading) {
  require is_permutation(titles, reordered)
  claim is_permutation(best_for(titles, heading), best_for(reordered, heading))

  // Being best depends on which other titles there are, and not on where they stand.
  prove every title: Text {
    is_best(title, titles, heading) == is_best(title, reordered, heading)
  }
}

// However the columns are rearranged, a paste is tied in both orders, or else it has the same cell
// read in both. Each column is a title and the cell under it.
pub proof fn order_never_picks_a_cell(
  columns: [(Text, Text)],
  titles: [Text],
  reordered: [(Text, Text)],
  others: [Text],
  heading: Heading,
) {
  require is_permutation(columns, reordered)
  require titles == columns.map(column => column.0) and others == reordered.map(column => column.0)
  require best_for(titles, heading) returns _ and best_for(others, heading) returns _
  claim is_tied(titles, heading) == is_tied(others, heading)
  claim is_tied(titles, heading) or match (column_of(titles, heading), column_of(others, heading)) {
    (some(index), some(other)) => columns[index] == reordered[other]
    (none, none) => true
    else => false
  }

  order_never_decides(titles, others, heading)
  if best_for(titles, heading) is [title] {
    prove best_for(titles, heading).count_of(title) == 1
    index = titles.find(title) else 0
    other = others.find(title) else 0
    prove titles[index] == title and others[other] == title
    prove every at in 0..titles.size { titles[at] != title or at == index }
  }
}
