// A plot's area, which any of its lines may give.
import ./cells { Cell }

// This is in square meters.
fn read_area(cell: Cell) -> F64? {
  number = try cells.read_decimal(cell.text)
  if 20.0 <= number <= 10_000.0 { number } else { none }
}

// Returns none unless there's a cell, and they all give the same area.
pub fn area_in(written: [Cell]) -> F64? {
  claim if result is some(area) {
    20.0 <= area <= 10_000.0
      and written.size > 0
      and every cell in written { cells.read_decimal(cell.text) == area }
  }

  area = try read_area(try written.first())
  if written.all(cell => read_area(cell) == area) { area } else { none }
}

// The cells that cost a plot its area. If they disagree, any of them could be the wrong one.
pub fn faulty_areas(written: [Cell]) -> List<Cell> {
  areas = written.filter_map(read_area)
  is_agreed = areas.all(area => area == areas[0])
  written.filter(cell => not is_agreed or read_area(cell) is none)
}
