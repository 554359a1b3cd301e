// Repaints a picture in the 256 colors of an older terminal.
import ./picture { Cell, Picture, basic_color }

fn round_cell(cell: Cell) -> Cell {
  front = basic_color(cell.front.basic_index())
  back = basic_color(cell.back.basic_index())

  // Dots only show once they're brighter than their wash.
  is_hidden = cell.shape is :dots(_) and front.brightness() <= back.brightness()
  Cell { ..cell, front: if is_hidden { back } else { front }, back }
}

pub fn round(exact: Picture) -> Picture { exact.map(row => row.map(round_cell)) }
