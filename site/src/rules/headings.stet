// What one heading says that its column holds. A column is unused for one of three reasons: its
// heading `names` no role, a `Bar` rules that role out, or columns.stet finds a better heading.
import time { Date }
import ./cells { read_date }
import ./units
import ./words { ascii_words_in, date_in, spaced_words_in, words_in }

// These go from the broadest to the most specific.
pub type Heading = stand | plot | row | position | tree | date | status | diameter | girth

// What a column can be read as.
pub type Role = known(Heading) | height | area

table heading_named(word: Str) -> Heading? {
  "stand" or "talhao"                        => :stand
  "plot" or "parcela" or "parc"              => :plot
  "row" or "linha" or "fila"                 => :row
  "position" or "pos" or "posicao" or "cova" => :position
  "tree" or "tag" or "arvore" or "arv" or "placa" => :tree
  "date" or "year" or "data" or "ano"        => :date
  "status" or "situacao"                     => :status
  "dbh" or "dap" or "diameter" or "diametro" => :diameter
  "girth" or "gbh" or "cbh" or "cap" or "circunferencia" => :girth
  else                                       => none
}

// Other words are ignored, so "DBH (cm)" and "Nº da árvore" are both understood. Of two known
// words, as in "Tree status", the more specific one counts.
pub fn read_heading(cell: Str) -> Heading? {
  spaced_words_in(cell).filter_map(word => heading_named(word)).max_by(heading => Int(heading))
}

// Reads the heading of a column that holds one visit, such as "2024" or "CAP 12/03/2024". A column
// of something else, such as "Height 2024", isn't one.
pub fn read_visit_heading(cell: Str) -> Date? {
  if spaced_words_in(cell).size > 1 and read_heading(cell) is not some(:diameter | :girth) {
    return none
  }

  read_date(try date_in(cell))
}

// Whether only a year is read from it, though it has further words that may be a month or a day.
pub fn is_roughly_dated(title: Str) -> Bool {
  is_year = date_in(title)?.parse_digits(10) is not none
  is_year and words_in(title).count(word => not units.spells_size_unit(word)) > 2
}

// Whether it has a word for this anywhere, even if `read_heading` goes by another or misses it.
pub fn mentions(title: Str, heading: Heading) -> Bool {
  ascii_words_in(title).any(word => heading_named(word) == heading)
}

// Whether it has the words for this role, and for heights or an area, no other unit.
pub fn names(title: Str, role: Role) -> Bool {
  match role {
    :known(heading) => read_heading(title) == heading
    :height => has_any(title, ["altura", "height", "ht"])
      and not has_any(title, [
        "dominante", "dominant", "comercial", "commercial", "anterior", "previous",
      ])
      and units.allows(title, :length(:meter))
    :area => has_any(title, ["area"])
      and has_any(title, ["parcela", "plot"])
      and units.allows(title, :square_meters)
  }
}

fn has_any(title: Str, words: [Str]) -> Bool { words_in(title).any(word => words.has(word)) }

// A sign that a heading is about something else than the role that it names.
pub type Bar =
  | crown_or_class  // "Diâmetro da copa", "DBH class"
  | age             // "Idade do talhão"
  | planting        // "Data de plantio"
  | other_subject   // "Área do talhão", "DAP anterior"
  | heights         // "Tree Ht"
  | other_height    // "Altura do DAP", which is the tape's, or "Planting height"
  | basal_area      // "Área basal da parcela"
  | loose_inches    // "Ht [in] 2024"

pub fn Bar.is_in(self, title: Str) -> Bool {
  match self {
    :crown_or_class => has_any(title, ["copa", "crown", "classe", "class"])
    :age => has_any(title, ["idade", "age"])
    :planting => mentions_planting(title)
    :other_subject =>
      has_any(title, ["planted", "area", "altura", "height", "anterior", "previous"])
    :heights => names(title, :height)
    :other_height => (mentions_size(title) or mentions_planting(title)) and names(title, :height)
    :basal_area => has_any(title, ["basal"]) and names(title, :area)
    :loose_inches => units.inches_in(title) is some(:loose)
  }
}

fn mentions_size(title: Str) -> Bool { mentions(title, :diameter) or mentions(title, :girth) }

fn mentions_planting(title: Str) -> Bool { has_any(title, ["plantio", "planting"]) }

// The first row that matches decides. So "DBH (age 3)" and "Linha de plantio" are both read.
pub table rules_out(bar: Bar, role: Role) -> Bool {
  :crown_or_class                         | _                      => true
  :age                                    | :known(:diameter) or :known(:girth) or :height => false
  :age                                    | _                      => true
  :planting                               | :known(:row)           => false
  :planting or :other_subject or :heights | :known(_)              => true
  :other_height or :basal_area or :loose_inches | :height or :area => true
  _                                       | _                      => false
}
