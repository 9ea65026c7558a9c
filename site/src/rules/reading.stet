// What a crew can write down about a tree, and the ways in which that can be corrected.
import json { Json }

pub const pi = 3.141592653589793

// A diameter at breast height, in hundredths of a centimeter. The limit is far above any real
// tree, since a value that has lost its decimal point has to get in before it can be repaired.
pub type Diameter = Int where 1 <= it <= 1_000_000

pub type Reading = alive(Diameter) | dead
pub Reading is Json

// Returns none unless the number rounds to a `Diameter`.
pub fn Reading.from_cm(cm: F64) -> Reading? {
  hundredths = try (cm * 100.0).round().to_int()
  Reading.alive(try Diameter.of(hundredths))
}

pub fn Reading.from_girth(cm: F64) -> Reading? { Reading.from_cm(cm / pi) }

pub fn Reading.cm(self) -> F64? {
  :alive(diameter) = self else return none
  F64(diameter) / 100.0
}

// A diameter is shown to the millimeter, unless it was measured more finely.
pub fn Reading.label(self) -> Text {
  :alive(diameter) = self else return "dead"
  (F64(diameter) / 100.0).to_fixed(if diameter % 10 == 0 { 1 } else { 2 })
}

// A mistake in writing one number, which arithmetic can undo.
pub type Slip =
  | girth_as_diameter
  | diameter_as_girth
  | ten_times
  | hundred_times
  | one_tenth
  | digits_reversed

pub Slip is Json

// Returns what the crew would have meant, or none if this slip can't have led to `written`.
pub fn Slip.undo(self, written: Reading) -> Reading? {
  cm = try written.cm()
  Reading.from_cm(match self {
    :girth_as_diameter => (cm / pi).round_to(1)
    :diameter_as_girth => (cm * pi).round_to(1)
    :ten_times => cm / 10.0
    :hundred_times => cm / 100.0
    :one_tenth => cm * 10.0
    :digits_reversed => try exchange_tens_and_units(cm)
  })
}

fn exchange_tens_and_units(cm: F64) -> F64? {
  whole = try cm.floor().to_int(10, 99)
  (tens, units) = (whole / 10, whole % 10)
  if tens == units { return none }
  cm + F64(9 * (units - tens))
}

// One value from the paste. `tree` is the place in its plot of the tree that it was written for.
pub data Measurement { tree: Size, line: Int, text: Text, reading: Reading }

pub type Correction = undone(Slip) | set_aside | remeasured(Reading)

// A correction lies beside the original and never overwrites it. A blank has no original.
pub data Entry { original: Measurement? = none, correction: Correction? = none }

// The value that the cleaned records use.
pub fn Entry.reading(self) -> Reading? {
  correction = @correction else return @original?.reading
  match correction {
    :undone(slip) => slip.undo(try @original?.reading)
    :set_aside => none
    :remeasured(reading) => reading
  }
}

pub fn Entry.is_blank(self) -> Bool { @original is none and @correction is none }

pub fn Entry.is_remeasured(self) -> Bool { @correction is some(:remeasured(_)) }
