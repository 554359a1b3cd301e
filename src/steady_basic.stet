// Steadies a moving picture in 256 colors. Every color is a BasicSpot, so none can flicker. A
// stain's dots and wash wait for each other too, so that they never meet in one color.
import ./basic_spot { BasicSpot }
import ./picture { Cell, Picture, Shape }

type BasicCell { shape: Shape, front: BasicSpot, back: BasicSpot, tone: u8 }
  claim if @shape is :dots(_) {
    @front.color == @back.color or @front.color.brightness() > @back.color.brightness()
  }

fn BasicCell.new(first: Cell) -> BasicCell {
  require if first.shape is :dots(_) {
    first.front == first.back or first.front.brightness() > first.back.brightness()
  }

  BasicCell {
    shape: first.shape,
    front: BasicSpot(first.front),
    back: BasicSpot(first.back),
    tone: first.tone,
  }
}

fn BasicCell.shown(self) -> Cell {
  Cell { shape: @shape, front: @front.color, back: @back.color, tone: @tone }
}

spec fn BasicCell.shows_stain(self) -> Bool { @shape is :dots(_) and @front.color != @back.color }

fn BasicCell.follow(edit self, wanted: Cell) {
  claim @front.frame == old @front.frame + 1 and @back.frame == old @back.frame + 1

  // A stain never vanishes, even for one frame.
  claim if (old self).shows_stain() { @shows_stain() }

  var front = @front.next_color(wanted.front), back = @back.next_color(wanted.back)
  stays_blank = @front.color == @back.color and front == back
  if @shape is :dots(_) and not stays_blank and front.brightness() <= back.brightness() {
    // A step that parts them is still taken, or each could wait for the other forever.
    if front.brightness() <= @front.color.brightness() { front = @front.color }
    if back.brightness() >= @back.color.brightness() { back = @back.color }
  }

  @front.show(front)
  @back.show(back)
  @tone = wanted.tone
}

pub type SteadyBasic { cells: List<List<BasicCell>> }

pub fn SteadyBasic.new(first: Picture) -> SteadyBasic {
  SteadyBasic { cells: first.map(row => row.map(cell => BasicCell(cell))) }
}

pub fn SteadyBasic.shown(self) -> Picture { @cells.map(row => row.map(cell => cell.shown())) }

// Goes on to the next frame, which is as near to `wanted` as it can safely be.
pub fn SteadyBasic.follow(edit self, wanted: Picture) {
  for y, row in wanted {
    for x, cell in row { @cells[y][x].follow(cell) }
  }
}
