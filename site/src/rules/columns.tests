test "only a whole word bars a heading, however it's punctuated" {
  expect is_barred(
    each("ÁREA", "Plot area", "DAP (ano-anterior)", "Data [plantio]", "dbh.previous")
  )
  expect not is_barred(each("Subarea plot", "Replanted tree", "DAP", ""))
}

test "a unit isn't a further word" {
  title = each("DAP (cm)", "dap_cm", "DBH [cm]", "DAP - cm", "Diâmetro em centímetros")
  expect best_for(["DAP (novo)", title, "DAP 2"], :diameter) == [title]
  expect best_for(["DAP", title], :diameter) == ["DAP", title]
}
