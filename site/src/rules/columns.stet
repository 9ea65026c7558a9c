// Decides which column to read, where several headings could stand for the same thing.
import text_search
import time { Date }
import ./cells { read_date }
import ./editions { Edition, heeds }
import ./headings { Bar, Heading, Role, names }
import ./units { spells_metric_unit, spells_size_unit }
import ./words { date_in, words_in, words_with_powers }

pub fn is_barred(title: Str, role: Role, edition: Edition = :current) -> Bool {
  Bar.all.any(bar => heeds(edition, bar, role) and bar.is_in(title))
}

// A `visit` is given only for heights, where each visit has its own columns.
fn stands_for(title: Str, role: Role, visit: Date?, edition: Edition) -> Bool {
  (visit is none or read_date(date_in(title) else "") == visit)
    and names(title, role)
    and not is_barred(title, role, edition: edition)
}

// The lowest is read: a date before a year, and then a plain heading before one with further words.
fn rank(title: Str, role: Role, visit: Date?) -> Int {
  is_year = role is :known(:date) and not words_in(title).any(word => word is "date" | "data")
  (if is_year { 2 } else { 0 }) + (if is_plain(title, role, visit) { 0 } else { 1 })
}

// Whether it has only the words that name its role, and their unit. Heights and areas may also have
// the "da" of "Área da parcela", and a visit's heights its date.
fn is_plain(title: Str, role: Role, visit: Date?) -> Bool {
  if role is :known(_) {
    return words_in(title).count(word => not spells_size_unit(word)) == 1
  }

  undated: Text = if visit is none {
    title
  } else {
    text_search.fold(title).replace(date_in(title) else "", " ")
  }

  count = words_with_powers(undated)
    .count(word => not spells_metric_unit(word) and word is not "da" | "de" | "of")
  count == if role is :area { 2 } else { 1 }
}

spec fn is_best(title: Text, titles: [Text], role: Role, visit: Date?) -> Bool {
  stands_for(title, role, visit, :current) and every other in titles {
    not stands_for(other, role, visit, :current)
      or rank(title, role, visit) <= rank(other, role, visit)
  }
}

// The titles that stand for `role`, and that no other outranks. Two or more are a tie.
pub fn best_for(
  titles: [Text],
  role: Role,
  visit: Date? = none,
  edition: Edition = :current,
) -> List<Text> {
  claim if edition is :current {
    every title: Text {
      result.count_of(title)
        == if is_best(title, titles, role, visit) { titles.count_of(title) } else { 0 }
    }
  }

  rivals = titles.filter(title => stands_for(title, role, visit, edition))
  if rivals.size < 2 { return rivals }
  best = rivals.map(title => rank(title, role, visit)).min()
  rivals.filter(title => rank(title, role, visit) == best)
}

// The column that stands for `heading`, where there's no tie.
pub spec fn column_of(titles: [Text], heading: Heading) -> Size? {
  titles.find(try best_for(titles, :known(heading)).first())
}

pub spec fn is_tied(titles: [Text], heading: Heading) -> Bool {
  best_for(titles, :known(heading)).size > 1
}

// The same titles come out best, and so tie or don't, in whatever order the columns are.
pub proof fn order_never_decides(titles: [Text], reordered: [Text], heading: Heading) {
  require is_permutation(titles, reordered)
  claim is_permutation(best_for(titles, :known(heading)), best_for(reordered, :known(heading)))

  // Being best depends on which other titles there are, and not on where they stand.
  prove every title: Text {
    is_best(title, titles, :known(heading), none)
      == is_best(title, reordered, :known(heading), none)
  }
}

// However the columns are rearranged, a paste is tied in both orders, or else it has the same cell
// read in both. Each column is a title and the cell under it.
pub proof fn order_never_picks_a_cell(
  columns: [(Text, Text)],
  titles: [Text],
  reordered: [(Text, Text)],
  others: [Text],
  heading: Heading,
) {
  require is_permutation(columns, reordered)
  require titles == columns.map(column => column.0) and others == reordered.map(column => column.0)
  require best_for(titles, :known(heading)) returns _
    and best_for(others, :known(heading)) returns _
  claim is_tied(titles, heading) == is_tied(others, heading)
  claim is_tied(titles, heading) or match (column_of(titles, heading), column_of(others, heading)) {
    (some(index), some(other)) => columns[index] == reordered[other]
    (none, none) => true
    else => false
  }

  order_never_decides(titles, others, heading)
  if best_for(titles, :known(heading)) is [title] {
    prove best_for(titles, :known(heading)).count_of(title) == 1
    index = titles.find(title) else 0
    other = others.find(title) else 0
    prove titles[index] == title and others[other] == title
    prove every at in 0..titles.size { titles[at] != title or at == index }
  }
}
