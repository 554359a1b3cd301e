// Repaints a picture in the 256 colors of an older terminal. Few of those are dark, and none of the
// dark ones is soft, so the nearest to most of the night's colors is a gray. Instead, each part of
// the picture has a ramp of its own, which keeps its hue.
import ./picture { Cell, Color, Picture, basic_color }

// One of the 256 colors, and the least level that it stands for.
data Rung { from: Int, color: Color }

// Each rung is brighter than the last, or one swell of light would zigzag, and a spot would wait.
type Ramp { rungs: List<Rung> }
  where every at in 1..rungs.size {
    rungs[at - 1].from < rungs[at].from
      and rungs[at - 1].color.brightness() < rungs[at].color.brightness()
  }

// Takes each rung's level, and its color's number.
fn ramp(levels: [Int], numbers: [Int]) -> Ramp {
  require levels.size == numbers.size

  Ramp {
    rungs: List.filled_by(levels.size, at => Rung {
      from: levels[at],
      color: basic_color(numbers[at]),
    }),
  }
}

fn Ramp.at(self, level: Int) -> Color {
  (@rungs.last_where(rung => rung.from <= level) else panic("every ramp starts at 0")).color
}

fn Ramp.darker_than(self, other: Color, level: Int) -> Color {
  rung = @rungs.last_where(
    rung => rung.from <= level and rung.color.brightness() < other.brightness()
  ) else panic("every wash starts darker than any dots")
  rung.color
}

// These go by a color's green, which a sprite's halo hardly changes. Until dawn, the sky stays
// darker than the cloud's darkest blue.
const sky = ramp([0, 28, 36, 44], [232, 233, 234, 235])
const stars = ramp([0, 50, 80, 110, 140], [236, 239, 242, 245, 248])

const horizon =
  ramp([0, 10, 30, 45, 60, 74, 84, 104, 124, 150], [16, 232, 234, 236, 238, 240, 95, 131, 173, 215])

// Only a stroke's glow reaches the pale blues. Number 92 is there to keep the step up to them
// under 40.
const indigo = ramp(
  [0, 36, 46, 56, 72, 84, 94, 106, 120, 150, 185],
  [17, 18, 19, 55, 56, 92, 61, 62, 105, 147, 189],
)

// One stage in a sprite's life, with ramps that go by a color's `strength`.
type Stage { dots: Ramp, wash: Ramp }

const crimson = Stage {
  dots: ramp([0, 110, 145, 180, 210], [52, 88, 124, 160, 161]),
  wash: ramp([0, 90, 145, 190], [232, 52, 88, 124]),
}

const violet = Stage { dots: ramp([0, 130, 160], [55, 92, 129]), wash: ramp([0, 85], [232, 54]) }
const drying = Stage { dots: ramp([0, 130], [92, 98]), wash: violet.wash }

const rose = Stage {
  dots: ramp([0, 90, 115, 160, 200], [239, 96, 139, 175, 182]),
  wash: ramp([0, 35, 55, 75, 88, 96], [232, 234, 236, 238, 240, 96]),
}

const lilac = Stage {
  dots: ramp([0, 90, 115], [239, 97, 140]),
  wash: ramp([0, 35, 55, 75, 96], [232, 234, 236, 238, 60]),
}

const faintest_stain = 80  // the tone at which pigment is as strong as the darkest red

fn strength(color: Color) -> Int { max(color.red, color.blue) }

// Wet pigment has little green in it, and gains more as it dries.
fn stage(pigment: Color) -> read Stage {
  green = 100 * Int(pigment.green)
  if green >= 52 * strength(pigment) {
    return if pigment.red > pigment.blue { rose } else { lilac }
  }

  if 100 * Int(pigment.blue) < 70 * Int(pigment.red) { return crimson }
  if green >= 38 * strength(pigment) { drying } else { violet }
}

// The tone says if there's cloud in a cell, and the color if this half is night sky, hill or dawn.
fn storm_color(color: Color, tone: u8) -> Color {
  is_cloud = tone >= 16 and color.green >= 23 and color.blue >= color.red
  if is_cloud { indigo.at(color.green) } else { horizon.at(color.green) }
}

fn round_cell(cell: Cell) -> Cell {
  // The sprites keep their shapes, and pigment that has soaked in always shows.
  claim result.shape == cell.shape
  claim if cell.shape is :dots(_) and cell.tone == 255 {
    result.front.brightness() > result.back.brightness()
  }

  (front, back) = match cell.shape {
    :dots(_) if cell.tone >= faintest_stain => {
      colors = stage(cell.front)
      dots = colors.dots.at(strength(cell.front))
      (dots, colors.wash.darker_than(dots, strength(cell.back)))
    }
    :dots(_) => (sky.at(cell.back.green), sky.at(cell.back.green))
    :star => (stars.at(cell.front.green), sky.at(cell.back.green))
    :halves => (storm_color(cell.front, cell.tone), storm_color(cell.back, cell.tone))
  }

  Cell { ..cell, front, back }
}

pub fn round(exact: Picture) -> Picture { exact.map(row => row.map(round_cell)) }
