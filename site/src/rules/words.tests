fn every_split(title: Str) -> List<Text> {
  [
    words_in(title),
    spaced_words_in(title),
    ascii_words_in(title),
    words_with_powers(title),
    words_with_inches(title),
  ].map(words => words.join(" "))
}

test "the ways of splitting agree on an ordinary heading" {
  expect every_split("Diâmetro_do fuste (cm)") == List.filled(5, Text("diametro do fuste cm"))
}

test "each has its own way with some odd heading" {
  expect every_split("CAP/DAP") == ["cap dap", "cap/dap", "cap dap", "cap dap", "cap dap"]
  expect every_split("DAP×π") == ["dap×π", "dap×π", "dap", "dap×π", "dap×π"]
  expect every_split("m^2 m³") == ["m 2 m³", "m^2 m³", "m 2 m", "m2 m3", "m 2 m³"]
  expect every_split("[in] 2024-1-3")
    == ["in 2024 1 3", "[in] 2024-1-3", "in 2024 1 3", "in 2024 1 3", "inch date"]
}
