// Repaints a picture in the 256 colors of an older terminal.
import ./picture { Cell, Picture, basic_color }

fn round_cell(cell: Cell) -> Cell {
  Cell {
    ..cell,
    front: basic_color(cell.front.basic_index()),
    back: basic_color(cell.back.basic_index()),
  }
}

pub fn round(exact: Picture) -> Picture { exact.map(row => row.map(round_cell)) }
