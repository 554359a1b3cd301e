// A moving picture in 256 colors, in which every color is a Spot, so none can flicker.
import ./picture { Cell, Picture, Shape }
import ./spot { Spot }

type SteadyCell { shape: Shape, front: Spot, back: Spot, tone: u8 }

fn SteadyCell.new(first: Cell) -> SteadyCell {
  SteadyCell {
    shape: first.shape,
    front: Spot(first.front),
    back: Spot(first.back),
    tone: first.tone,
  }
}

fn SteadyCell.shown(self) -> Cell {
  Cell { shape: @shape, front: @front.color, back: @back.color, tone: @tone }
}

spec fn SteadyCell.shows_stain(self) -> Bool { @shape is :dots(_) and @front.color != @back.color }

fn SteadyCell.follow(edit self, wanted: Cell) {
  claim @front.frame == old @front.frame + 1 and @back.frame == old @back.frame + 1

  // A stain never vanishes, even for one frame.
  claim if (old self).shows_stain() { @shows_stain() }

  @front.show(@front.next_color(wanted.front))
  @back.show(@back.next_color(wanted.back))
  @tone = wanted.tone
}

pub type Steady { cells: List<List<SteadyCell>> }

pub fn Steady.new(first: Picture) -> Steady {
  Steady { cells: first.map(row => row.map(cell => SteadyCell(cell))) }
}

pub fn Steady.shown(self) -> Picture { @cells.map(row => row.map(cell => cell.shown())) }

// Goes on to the next frame, which is as near to `wanted` as it can safely be.
pub fn Steady.follow(edit self, wanted: Picture) {
  for y, row in wanted {
    for x, cell in row { @cells[y][x].follow(cell) }
  }
}
