test "headings are understood in both languages" {
  expect read_heading(each("Tree", "Nº da Árvore", "tree_id")) == Heading.tree
  expect read_heading(each("DBH (cm)", "dap_cm", "Diâmetro")) == Heading.diameter
  expect read_heading("Tree status") == Heading.status
  expect read_heading("CAP") == Heading.girth
  expect read_heading(each("Height", "")) is none
}

test "a visit's column is headed by its date" {
  expect read_visit_heading(each("12/03/2024", "DAP 2024-03-12 (cm)")) == Date.of(2024, 3, 12)
  expect read_visit_heading("dbh_2024") == Date.of(2024, 7, 1)
  expect read_visit_heading(each("Height 2024", "DBH")) is none
}

test "each bar is found in its own example, and in no ordinary heading" {
  (bar, title) = each(
    (Bar.crown_or_class, "Diâmetro da copa"),
    (Bar.age, "Idade do talhão"),
    (Bar.planting, "Data de plantio"),
    (Bar.other_subject, "DAP anterior"),
    (Bar.heights, "Tree Ht"),
    (Bar.other_height, "Altura do DAP"),
    (Bar.basal_area, "Área basal da parcela"),
    (Bar.loose_inches, "Ht [in] 2024"),
  )
  expect bar.is_in(title) and not bar.is_in(each("Árvore", "DBH in 2024", "Linha"))
}
