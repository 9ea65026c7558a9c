// The units that a heading names. Sizes are in centimeters, heights in meters and areas in square
// meters, and nothing is converted.
import text_search
import ./cells
import ./words { words_in, words_with_inches, words_with_powers }

pub table Length | meters: F64 {
  millimeter     | 0.001
  centimeter     | 0.01
  decimeter      | 0.1
  meter          | 1.0
  kilometer      | 1000.0
  inch           | 0.0254
  foot           | 0.3048
  yard           | 0.9144
}

pub type Unit = length(Length) | square_meters | other

table unit_named(word: Str) -> Unit? {
  "mm" or "millimeters" or "millimetres" or "milimetros" => :length(:millimeter)
  "cm" or "centimeters" or "centimetres" or "centimetros" => :length(:centimeter)
  "dm" or "decimeters" or "decimetres" or "decimetros" => :length(:decimeter)
  "m" or "meter" or "meters" or "metre" or "metres" or "metro" or "metros" => :length(:meter)
  "km"                                       => :length(:kilometer)
  "inch" or "inches" or "pol" or "polegadas" => :length(:inch)
  "ft" or "foot" or "feet" or "pes"          => :length(:foot)
  "yd" or "yards"                            => :length(:yard)
  "m2" or "sqm"                              => :square_meters
  "m3" or "sqft" or "ha" or "hectare" or "hectares" => :other
  "ac" or "acre" or "acres" or "alqueire" or "alqueires" => :other
  else                                       => none
}

fn says_square(word: Str) -> Bool { word is "square" | "sq" | "quadrados" }

// Whether the word only gives a size's unit, as the last two of "DAP em cm" do. Millimeters and
// meters count only in short, so "DAP (m)" ties with "DAP", while "DAP (metros)" loses to it.
pub fn spells_size_unit(word: Str) -> Bool {
  word is "in" | "em" | "mm" | "m" or unit_named(word) is some(:length(:centimeter))
}

// The same for a height or an area, which may also have meters or square meters in any spelling.
pub fn spells_metric_unit(word: Str) -> Bool {
  spells_size_unit(word)
    or says_square(word)
    or unit_named(word) is some(:length(:meter) | :square_meters)
}

// Whether a heading of sizes names no length but centimeters, apart from the tape's height.
pub fn allows_centimeters(title: Str) -> Bool {
  words = words_with_inches(title)
  for index, word in words {
    some(:length(unit)) = unit_named(word) else continue
    if unit is not :centimeter and not is_tape_height(words[..index], unit) { return false }
  }

  true
}

// Whether the words before a unit give the tape's height in it, as in "DAP a 1,30 m". Only the
// usual heights can do without an "at", since another number could be an age.
fn is_tape_height(before: [Text], unit: Length) -> Bool {
  number: Text = match before {
    [.., "1", "3" | "30" | "37"] => return unit is :meter
    [.., "4", "5"] | [.., "4", "1", "2"] | [.., "4½"] => return unit is :foot
    [.., "4", "ft" | "feet", "6"] => return unit is :inch
    [.., "at" | "a", whole] => whole
    [.., "at" | "a", whole, fraction] => "{whole}.{fraction}"
    else => return false
  }

  cells.read_decimal(number) is some(length) and 1.0 <= length * unit.meters <= 2.0
}

// Whether a heading of heights or areas names no unit but this one, leaving loose inches aside.
// Unlike a size's, it has no tape's height to excuse, and a share or a rate such as "m/ano" counts.
pub fn allows(title: Str, unit: Unit) -> Bool {
  words = words_with_powers(title)
  is_squared = words.any(word => says_square(word))
  words.filter_map(word => unit_of(word, is_squared)).all(named => named == unit)
    and not (title.has('%') or title.contains("(m/"))
    and inches_in(title) is not some(:plain)
}

const powers = ascii_set("23")

// A power of any unit but the meter, such as "ft2", is another unit too.
fn unit_of(word: Str, is_squared: Bool) -> Unit? {
  if unit_named(word) is some(unit) {
    return if unit is :length(:meter) and is_squared { :square_meters } else { unit }
  }

  base = try unit_named(word.trim_end_chars(powers))
  if base is :length(:meter) | :square_meters { none } else { :other }
}

// How "in" stands for inches. It's plain as "(in)" or as the last word, and loose where it only
// ends a phrase. Neither gives heights, but only a plain one keeps the heading from being about
// heights at all. So "Tree Ht (in) total" can be read as the tree, and "Tree Ht [in] total" can't.
pub type Inches = plain | loose

pub fn inches_in(title: Str) -> Inches? {
  if words_in(title) is [.., "in"] or text_search.fold(title).contains("(in)") { return :plain }
  if words_with_inches(title).has("inch") { :loose } else { none }
}
