test "only a whole word bars a heading, however it's punctuated" {
  expect is_barred(
    each("ÁREA", "Plot area", "DAP (ano-anterior)", "Data [plantio]", "dbh.previous")
  )
  expect not is_barred(each("Subarea plot", "Replanted tree", "DAP", ""))
}

test "a unit isn't a further word" {
  title = each("DAP (cm)", "dap_cm", "DBH [cm]", "DAP - cm", "Diâmetro em centímetros")
  expect best_for(["DAP (novo)", title, "DAP 2"], :diameter) == [title]
  expect best_for(["DAP", title], :diameter) == ["DAP", title]
}

test "a heading gives heights unless it has another unit, or a word for another height" {
  word = each("Altura", "height", "Ht", "ALTURA total", "Tree_Ht")
  expect gives_heights(word + each("", " (m)", " em metros", " in m", " in 2025", " 17/03/2025"))
  expect not gives_heights(
    word + each(
      " (cm)",
      " [dm]",
      "_mm",
      " in feet",
      " (pés)",
      " (in)",
      " (m²)",
      " (m/ano)",
      " %",
      " dominante",
      " (dominant)",
      "-comercial",
      " Commercial",
      " anterior",
      ", previous",
    )
  )
}

expect not gives_heights(each("Weight", "Heights", "Htd", "H", ""))
