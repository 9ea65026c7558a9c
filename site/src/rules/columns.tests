test "only a whole word bars a heading, however it's punctuated" {
  role = Role.known(each(Heading.all.filter(heading => heading is not :row)))
  expect is_barred(
    each("ÁREA", "Plot area", "DAP (ano-anterior)", "Data [plantio]", "dbh.previous"),
    role,
  )
  expect not is_barred(each("Subarea plot", "Replanted tree", "DAP", ""), role)
}

test "a unit isn't a further word" {
  title = each("DAP (cm)", "dap_cm", "DBH [cm]", "DAP - cm", "Diâmetro em centímetros")
  expect best_for(["DAP (novo)", title, "DAP 2"], :known(:diameter)) == [title]
  expect best_for(["DAP", title], :known(:diameter)) == ["DAP", title]
}

fn gives_heights(title: Str) -> Bool { stands_for(title, :height, none, :current) }

test "a heading gives heights unless it has another unit, or a word for another height" {
  word = each("Altura", "height", "Ht", "ALTURA total", "Tree_Ht")
  expect gives_heights(word + each("", " (m)", " em metros", " in m", " in 2025", " 17/03/2025"))
  expect not gives_heights(
    word + each(
      " (cm)",
      " [dm]",
      "_mm",
      " in feet",
      " (pés)",
      " (in)",
      " (m²)",
      " (m/ano)",
      " %",
      " dominante",
      " (dominant)",
      "-comercial",
      " Commercial",
      " anterior",
      ", previous",
    )
  )
}

expect not gives_heights(each("Weight", "Heights", "Htd", "H", ""))
