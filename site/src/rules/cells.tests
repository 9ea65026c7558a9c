test "a date has to be real, and to have its whole year" {
  expect read_date(each("31/02/2024", "12/03/24", "03/25/2024", "3", "", "May")) is none
}

test "readings" {
  expect read_reading(each("15.2", "15,2", "15.199"), false) == Reading.alive(1520)
  expect read_reading("47,1", true) == Reading.alive(1499)
  expect read_reading(each("Morta", "DEAD", "0", "0,0", "falha"), false) == Reading.dead
  expect read_reading(each("-3", "1e2", "NaN", "1.2.3", "15 cm", "99999", "."), false) is none
}

test "heights" {
  expect ["1.3", "18,25", "70"].map(read_height) == [1.3, 18.25, 70.0]
  expect read_height(each("1.29", "70.01", "0", "-15", "15 m", "1e1", "dead", "")) is none
  expect says_no_height(each("", "-", "NA", "0", "0,0")) and not says_no_height(each("0.5", "x"))
}
