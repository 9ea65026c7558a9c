// Three made-up plots, with a mistake of each kind planted in them.
pub const text: Str = embed "sample.csv"
