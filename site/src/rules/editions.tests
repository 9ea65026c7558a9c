test "saved work's number gives its edition" {
  expect [0, 1, 2, 3, 4, 5, 6].map(number => Edition.numbered(number))
    == [:first, :first, :second, :third, :fourth, :current, :current]
}

test "today's edition has no quirks, and heeds just today's bars" (bar: Bar, role: Role) {
  expect not Quirk.all.any(quirk => Edition.current.had(quirk))
  expect heeds(:current, bar, role) == rules_out(bar, role)
}
