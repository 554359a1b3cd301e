// A moving picture in 256 colors, in which every color is a Spot, so none can flicker. A stain's
// dots and wash wait for each other too, so that they never meet in one color.
import ./picture { Cell, Picture, Shape }
import ./spot { Spot }

type SteadyCell { shape: Shape, front: Spot, back: Spot, tone: u8 }
  claim if @shape is :dots(_) {
    @front.color == @back.color or @front.color.brightness() > @back.color.brightness()
  }

fn SteadyCell.new(first: Cell) -> SteadyCell {
  require if first.shape is :dots(_) {
    first.front == first.back or first.front.brightness() > first.back.brightness()
  }

  SteadyCell {
    shape: first.shape,
    front: Spot(first.front),
    back: Spot(first.back),
    tone: first.tone,
  }
}

fn SteadyCell.shown(self) -> Cell {
  Cell { shape: @shape, front: @front.color, back: @back.color, tone: @tone }
}

spec fn SteadyCell.shows_stain(self) -> Bool { @shape is :dots(_) and @front.color != @back.color }

fn SteadyCell.follow(edit self, wanted: Cell) {
  claim @front.frame == old @front.frame + 1 and @back.frame == old @back.frame + 1

  // A stain never vanishes, even for one frame.
  claim if (old self).shows_stain() { @shows_stain() }

  var front = @front.next_color(wanted.front), back = @back.next_color(wanted.back)
  stays_blank = @front.color == @back.color and front == back
  if @shape is :dots(_) and not stays_blank and front.brightness() <= back.brightness() {
    // A step that parts them is still taken, or each could wait for the other forever.
    if front.brightness() <= @front.color.brightness() { front = @front.color }
    if back.brightness() >= @back.color.brightness() { back = @back.color }
  }

  @front.show(front)
  @back.show(back)
  @tone = wanted.tone
}

pub type Steady { cells: List<List<SteadyCell>> }

pub fn Steady.new(first: Picture) -> Steady {
  Steady { cells: first.map(row => row.map(cell => SteadyCell(cell))) }
}

pub fn Steady.shown(self) -> Picture { @cells.map(row => row.map(cell => cell.shown())) }

// Goes on to the next frame, which is as near to `wanted` as it can safely be.
pub fn Steady.follow(edit self, wanted: Picture) {
  for y, row in wanted {
    for x, cell in row { @cells[y][x].follow(cell) }
  }
}
