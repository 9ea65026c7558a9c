// Decides which column to read, where several headings could stand for the same thing.
import text_search
import time { Date }
import ./cells { Heading }
import ./paste { Edition }
import ./units
import ./words { ascii_words_in, date_in, words_in, words_with_powers }

pub fn mentions_planting(title: Str) -> Bool {
  words_in(title).any(word => word is "plantio" | "planting")
}

// Whether it's about something else, whatever known word it has, as "Altura da árvore" is.
// The editions before heights were read could take "Tree Ht" for the tree.
pub fn is_barred(title: Str, edition: Edition = :current) -> Bool {
  match edition {
    :first => false
    :second | :third => has_barred_word(title)
    :fourth => has_barred_word(title) or would_give_heights(title)
    :current => has_barred_word(title)
      or would_give_heights(title)
      or mentions_crown_or_class(title)
      or (mentions_age(title) and cells.read_heading(title) is not some(:diameter | :girth))
  }
}

fn mentions_age(title: Str) -> Bool { words_in(title).any(word => word is "idade" | "age") }

fn mentions_crown_or_class(title: Str) -> Bool {
  words_in(title).any(word => word is "copa" | "crown" | "classe" | "class")
}

// A "Linha de plantio" is still the row.
fn has_barred_word(title: Str) -> Bool {
  if mentions_planting(title) and cells.read_heading(title) is not some(:row) { return true }
  words_in(title)
    .any(word => word is "planted" | "area" | "altura" | "height" | "anterior" | "previous")
}

pub fn gives_heights(title: Str, edition: Edition = :current) -> Bool {
  would_give_heights(title)
    and not is_lookalike(title)
    and (edition is :fourth or not is_ruled_out(title))
}

fn gives_area(title: Str, edition: Edition) -> Bool {
  would_give_area(title)
    and not is_lookalike(title)
    and (edition is :fourth or not (is_ruled_out(title) or mentions_age(title)))
}

// The fourth edition took heights and areas from "Altura da copa" or "Ht [in] 2024". Those before
// it read none, so today's rules do for them.
fn is_ruled_out(title: Str) -> Bool {
  mentions_crown_or_class(title) or units.inches_in(title) is some(:loose)
}

// "Altura do DAP" is the height of the tape, and "Área basal da parcela" is that of the trunks.
fn is_lookalike(title: Str) -> Bool {
  (would_give_heights(title)
      and (mentions(title, :diameter) or mentions(title, :girth) or mentions_planting(title)))
    or (would_give_area(title) and words_in(title).has("basal"))
}

fn would_give_heights(title: Str) -> Bool {
  words = words_in(title)
  words.any(word => word is "altura" | "height" | "ht")
    and units.allows(title, :length(:meter))
    and not words.any(word => {
      word is "dominante" | "dominant" | "comercial" | "commercial" | "anterior" | "previous"
    })
}

fn would_give_area(title: Str) -> Bool {
  words = words_in(title)
  words.has("area")
    and words.any(word => word is "parcela" | "plot")
    and units.allows(title, :square_meters)
}

pub fn mentions(title: Str, heading: Heading) -> Bool {
  ascii_words_in(title).any(word => cells.read_heading(word) == heading)
}

// Whether only a year is read from it, though it has further words that may be a month or a day.
pub fn is_roughly_dated(title: Str) -> Bool {
  is_year = date_in(title)?.parse_digits(10) is not none
  is_year and words_in(title).count(word => not units.spells_size_unit(word)) > 2
}

// The lowest is read: a date before a year, and then a word alone before one with further words.
fn rank(title: Str) -> Int {
  words = words_in(title).filter(word => not units.spells_size_unit(word))
  is_year =
    cells.read_heading(title) is some(:date) and not words.any(word => word is "date" | "data")
  (if is_year { 2 } else { 0 }) + (if words.size > 1 { 1 } else { 0 })
}

fn stands_for(title: Str, heading: Heading, edition: Edition = :current) -> Bool {
  cells.read_heading(title) == heading and not is_barred(title, edition: edition)
}

spec fn is_best(title: Text, titles: [Text], heading: Heading) -> Bool {
  stands_for(title, heading)
    and every other in titles { not stands_for(other, heading) or rank(title) <= rank(other) }
}

// The titles that stand for `heading`, and that no other outranks. Two or more are a tie.
pub fn best_for(titles: [Text], heading: Heading, edition: Edition = :current) -> List<Text> {
  claim if edition is :current {
    every title: Text {
      result.count_of(title)
        == if is_best(title, titles, heading) { titles.count_of(title) } else { 0 }
    }
  }

  rivals = titles.filter(title => stands_for(title, heading, edition: edition))
  best = rivals.map(title => rank(title)).min()
  rivals.filter(title => rank(title) == best)
}

// The titles that give a visit's heights, and that no other outranks. `visit` is none if each line
// has its own date.
pub fn best_for_heights(titles: [Text], visit: Date?, edition: Edition) -> List<Text> {
  rivals = titles.filter(title => gives_heights(title, edition: edition))
  if visit is none { return plainest(rivals, title => word_count(title) == 1) }
  plainest(
    rivals.filter(title => cells.read_date(date_in(title) else "") == visit),
    title => word_count(text_search.fold(title).replace(date_in(title) else "", " ")) == 1,
  )
}

pub fn best_for_area(titles: [Text], edition: Edition) -> List<Text> {
  plainest(titles.filter(title => gives_area(title, edition)), title => word_count(title) == 2)
}

fn plainest(rivals: [Text], is_plain: fn(Text) -> Bool) -> List<Text> {
  if rivals.any(is_plain) { rivals.filter(is_plain) } else { rivals }
}

// Units don't count, and nor does the "da" of "Área da parcela".
fn word_count(title: Str) -> Int {
  words_with_powers(title)
    .count(word => not units.spells_metric_unit(word) and word is not "da" | "de" | "of")
}

// The column that stands for `heading`, where there's no tie.
pub spec fn column_of(titles: [Text], heading: Heading) -> Size? {
  titles.find(try best_for(titles, heading).first())
}

pub spec fn is_tied(titles: [Text], heading: Heading) -> Bool { best_for(titles, heading).size > 1 }

// The same titles come out best, and so tie or don't, in whatever order the columns are.
pub proof fn order_never_decides(titles: [Text], reordered: [Text], heading: Heading) {
  require is_permutation(titles, reordered)
  claim is_permutation(best_for(titles, heading), best_for(reordered, heading))

  // Being best depends on which other titles there are, and not on where they stand.
  prove every title: Text {
    is_best(title, titles, heading) == is_best(title, reordered, heading)
  }
}

// However the columns are rearranged, a paste is tied in both orders, or else it has the same cell
// read in both. Each column is a title and the cell under it.
pub proof fn order_never_picks_a_cell(
  columns: [(Text, Text)],
  titles: [Text],
  reordered: [(Text, Text)],
  others: [Text],
  heading: Heading,
) {
  require is_permutation(columns, reordered)
  require titles == columns.map(column => column.0) and others == reordered.map(column => column.0)
  require best_for(titles, heading) returns _ and best_for(others, heading) returns _
  claim is_tied(titles, heading) == is_tied(others, heading)
  claim is_tied(titles, heading) or match (column_of(titles, heading), column_of(others, heading)) {
    (some(index), some(other)) => columns[index] == reordered[other]
    (none, none) => true
    else => false
  }

  order_never_decides(titles, others, heading)
  if best_for(titles, heading) is [title] {
    prove best_for(titles, heading).count_of(title) == 1
    index = titles.find(title) else 0
    other = others.find(title) else 0
    prove titles[index] == title and others[other] == title
    prove every at in 0..titles.size { titles[at] != title or at == index }
  }
}
