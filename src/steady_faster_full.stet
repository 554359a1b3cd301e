// Steadies a faster night in 24-bit color. Its sprites can come a second apart, so their halos
// would strobe. Here a spot that has brightened waits for two seconds before it dims. The cloud's
// light has already lingered for that long.
import ./fade { Pace }
import ./flicker { flash_frames }
import ./picture { Cell, Color, Picture, Shape }

// A rise or a fall of no more than this, in hundredths, is only the cloud's drift.
const swing = 800

const brightening_pace: Pace = 20
const dimming_pace: Pace = 4  // A spot that has waited has far to go, and mustn't drop at once.

// A cell's text or its background, in 24-bit color.
type FullSpot {
  color: Color,
  frame: Size = 0,
  extreme: Int,  // its brightness at this swell's peak, or at its lowest since the last
  peaked_at: Size? = none,  // none between swells
  history: ProofOnly<List<Int>>,  // its brightness in every frame so far, at 20 to a second
}
  claim @history.size == @frame + 1 and @history[@frame] == light(@color)
  // It never rises by more than 10 and then falls by more than 10, all within two seconds. So not
  // even one whole flash fits in that time.
  claim every first in 0..=@frame, second in first..=@frame, third in second..=@frame {
    if third - first <= 40 {
      @history[second] - @history[first] <= 1000 or @history[second] - @history[third] <= 1000
    }
  }
  // What it remembers is true to its history.
  claim if @peaked_at is some(peak) {
    peak <= @frame and @extreme - swing <= light(@color) <= @extreme
  } else {
    @extreme <= light(@color) <= @extreme + swing
  }
  claim every at in 0..=@frame {
    if @frame - at <= 40 {
      if @peaked_at is some(peak) {
        at < peak or @history[at] >= @extreme - swing
      } else {
        @history[at] >= @extreme
      }
    }
  }
  claim every first in 0..=@frame, second in first..=@frame {
    if @frame - first <= 40 and @history[second] - @history[first] > swing {
      @peaked_at is some(peak) and first < peak and @history[second] <= @extreme
    }
  }

spec fn light(color: Color) -> Int { 30 * color.red + 59 * color.green + 11 * color.blue }

fn FullSpot.new(color: Color) -> FullSpot {
  FullSpot { color, extreme: color.brightness(), history: proof_only([color.brightness()]) }
}

fn FullSpot.can_show(self, color: Color) -> Bool {
  if @peaked_at is some(peak) and @frame - peak < flash_frames {
    color.brightness() >= @extreme - swing
  } else {
    true
  }
}

fn FullSpot.step_toward(self, wanted: Color) -> Color {
  is_dimming = wanted.brightness() < @color.brightness()
  fade.step_color(@color, wanted, if is_dimming { dimming_pace } else { brightening_pace })
}

// Goes on to the next frame.
fn FullSpot.show(edit self, color: Color) {
  proved require @can_show(color)
  claim @color == color and @history == old @history + [light(color)]

  level = color.brightness()
  @frame += 1
  @color = color
  @history = proof_only(@history + [level])
  is_swelling = @peaked_at is not none
  if level > @extreme + if is_swelling { 0 } else { swing } {
    @peaked_at = @frame
    @extreme = level
  } else if level < @extreme - if is_swelling { swing } else { 0 } {
    @peaked_at = none
    @extreme = level
  }
}

type FullCell { shape: Shape, front: FullSpot, back: FullSpot, tone: u8 }

fn FullCell.new(first: Cell) -> FullCell {
  FullCell {
    shape: first.shape,
    front: FullSpot(first.front),
    back: FullSpot(first.back),
    tone: first.tone,
  }
}

fn FullCell.shown(self) -> Cell {
  Cell { shape: @shape, front: @front.color, back: @back.color, tone: @tone }
}

fn FullCell.follow(edit self, wanted: Cell) {
  claim @front.frame == old @front.frame + 1 and @back.frame == old @back.frame + 1

  // Brightness always changes gently, even after a wait.
  claim fade.is_near(old @front.color, @front.color, 20)
  claim fade.is_near(old @back.color, @back.color, 20)

  var front = @front.step_toward(wanted.front), back = @back.step_toward(wanted.back)
  if not @front.can_show(front) { front = @front.color }
  if not @back.can_show(back) {
    back = @back.color

    // Dots that were darker than a waiting halo would vanish as they brightened past it.
    if @shape is :dots(_) and front.brightness() <= back.brightness() { front = @front.color }
  }

  @front.show(front)
  @back.show(back)
  @tone = wanted.tone
}

pub type SteadyFasterFull { cells: List<List<FullCell>> }

pub fn SteadyFasterFull.new(first: Picture) -> SteadyFasterFull {
  SteadyFasterFull { cells: first.map(row => row.map(cell => FullCell(cell))) }
}

pub fn SteadyFasterFull.shown(self) -> Picture { @cells.map(row => row.map(cell => cell.shown())) }

// Goes on to the next frame, which is as near to `wanted` as it can safely be.
pub fn SteadyFasterFull.follow(edit self, wanted: Picture) {
  for y, row in wanted {
    for x, cell in row { @cells[y][x].follow(cell) }
  }
}
