// What a crew can write down about a tree, and the ways in which that can be corrected.
import json { Json }
import ./cells { read_height, read_reading }

pub const pi = 3.141592653589793

// A diameter at breast height, in hundredths of a centimeter. The limit is far above any real
// tree, since a value that has lost its decimal point has to get in before it can be repaired.
pub type Diameter = Int where 1 <= it <= 1_000_000

pub type Reading = alive(Diameter) | dead
pub Reading is Json

// Returns none unless the number rounds to a `Diameter`.
pub fn Reading.from_cm(cm: F64) -> Reading? {
  hundredths = try (cm * 100.0).round().to_int()
  Reading.alive(try Diameter.of(hundredths))
}

pub fn Reading.from_girth(cm: F64) -> Reading? { Reading.from_cm(cm / pi) }

pub fn Reading.cm(self) -> F64? {
  :alive(diameter) = self else return none
  F64(diameter) / 100.0
}

// A diameter is shown to the millimeter, unless it was measured more finely.
pub fn Reading.label(self) -> Text {
  :alive(diameter) = self else return "dead"
  (F64(diameter) / 100.0).to_fixed(if diameter % 10 == 0 { 1 } else { 2 })
}

// A mistake in writing one number, which arithmetic can undo.
pub type Slip =
  | girth_as_diameter
  | diameter_as_girth
  | ten_times
  | hundred_times
  | one_tenth
  | digits_reversed

pub Slip is Json

// Returns what the crew would have meant, or none if this slip can't have led to `written`.
pub fn Slip.undo(self, written: Measurement) -> Reading? {
  cm = try written.reading.cm()
  match self {
    :girth_as_diameter if written.is_girth => none
    :girth_as_diameter => Reading.from_cm((cm / pi).round_to(1))
    :diameter_as_girth if written.is_girth => read_reading(written.text, false)
    :diameter_as_girth => Reading.from_cm((cm * pi).round_to(1))
    else => read_reading(try @rewrite(written.text), written.is_girth)
  }
}

// The number with its decimal mark or its digits put right. This works on the text, so that the
// result is converted and rounded just once, as a pasted number is.
pub fn Slip.rewrite(self, number: Str) -> Text? {
  mark = if number.has(',') { "," } else { "." }
  (whole, decimals) = number.cut_text(mark)
  fraction = decimals else ""
  rewritten = match self {
    :ten_times => with_point_moved(whole, fraction, -1)
    :hundred_times => with_point_moved(whole, fraction, -2)
    :one_tenth => with_point_moved(whole, fraction, 1)
    :digits_reversed => spell(try exchange_tens_and_units(whole), fraction)
    :girth_as_diameter | :diameter_as_girth => return none
  }

  rewritten.replace(".", mark)
}

fn with_point_moved(whole: Str, fraction: Str, places: Int) -> Text {
  zeros = "0".repeat(places.abs())
  digits = "{zeros}{whole}{fraction}{zeros}"
  point = zeros.size + whole.size + places
  spell(digits[..point], digits[point..])
}

const zero = ascii_set("0")

fn spell(whole: Str, fraction: Str) -> Text {
  "{whole.trim_start_chars(zero).pad_start(1, fill: '0')}.{fraction}0".without_trailing_zeros()
}

fn exchange_tens_and_units(whole: Str) -> Text? {
  digits = whole.trim_start_chars(zero)
  if digits.size != 2 or digits[0] == digits[1] { return none }
  "{digits[1..]}{digits[..1]}"
}

// One value from the paste. `tree` is the place in its plot of the tree that it was written for.
// `text` is a girth if it came from a girth column, but `reading` is always a diameter.
// `girths_beside` are only kept for the records, and no repair works on them. Nor does one work on
// `height`, which is as it was written, and goes wherever this value goes.
pub data Measurement {
  tree: Size,
  line: Int,
  text: Text,
  is_girth: Bool,
  girths_beside: List<Text> = [],
  height: Text = "",
  reading: Reading,
}

// All that the crew wrote, as in “14,96 (CAP 47)”.
pub fn Measurement.in_full(self) -> Text {
  if @girths_beside.is_empty() { @text } else { "{@text} (CAP {@girths_beside.join(" and ")})" }
}

pub type Correction = undone(Slip) | set_aside | remeasured(Reading)

// A correction lies beside the original and never overwrites it. A blank has no original.
pub data Entry { original: Measurement? = none, correction: Correction? = none }

// The value that the cleaned records use.
pub fn Entry.reading(self) -> Reading? {
  // The claims about growth and the records read values by this, so it has its own.
  claim if @correction is none { result == @original?.reading }
  claim if @correction is some(:set_aside) { result is none }
  claim if @correction is some(:remeasured(found)) { result == found }

  correction = @correction else return @original?.reading
  match correction {
    :undone(slip) => slip.undo(try @original)
    :set_aside => none
    :remeasured(reading) => reading
  }
}

// The pasted height in meters, if it can be used.
pub fn Entry.height(self) -> F64? {
  claim if @correction is some(:set_aside | :remeasured(_)) or @reading() is none | some(:dead) {
    result is none
  } else {
    @original is some(written) and result == read_height(written.height)
  }

  if @is_remeasured() or @reading() is not some(:alive(_)) { return none }
  read_height(try @original?.height)
}

pub fn Entry.is_girth(self) -> Bool { @original?.is_girth == true }

// A girth is divided by π when it's pasted.
pub spec fn Entry.is_divided_twice(self) -> Bool {
  @is_girth() and @correction is some(:undone(:girth_as_diameter))
}

// A blank has no slips, and a value is corrected only once.
pub fn Entry.can_undo(self, slip: Slip) -> Bool {
  @correction is none and @original is some(written) and slip.undo(written) is not none
}

pub fn Entry.is_blank(self) -> Bool { @original is none and @correction is none }

pub fn Entry.is_remeasured(self) -> Bool { @correction is some(:remeasured(_)) }
