// Three made-up plots, with a mistake of each kind planted in them. Two rows of each have heights.
pub const text: Str = embed "sample.csv"

// Earlier editions saved it without its last columns, which have the heights and the areas.
pub const earlier_text: Text =
  text.lines().map(line => "{line.split(';').list()[..8].join(";")}\n").join("")
