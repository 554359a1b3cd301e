// Paints what a night looks like at any tick.
import random
import ./clocks { Clocks }
import ./night { Canvas, Night }
import ./picture { Cell, Picture }
import ./pigment { Mark }
import ./storm { Tick, dawn, daybreak }
import ./tint { Tint, hex, ramp }

const night_zenith = hex(0x05050f)
const night_horizon = hex(0x14142e)
const dawn_zenith = hex(0x11122c)
const dawn_haze = hex(0x3a2f58)
const dawn_horizon = hex(0xf0a878)
const starlight = hex(0xc8d0f0)

// What doesn't change about one cell.
type Patch { grain: F64, content: Content }
type Content = pigment(Mark) | star(F64) | air

pub type Scene {
  pub readonly night: Night,
  pub readonly clocks: Clocks,
  patches: List<List<Patch>>,
}

pub fn Scene.new(seed: Int, canvas: Canvas) -> Scene {
  night = Night(seed, canvas)
  var rng = random.stream(seed, 2)
  patches = List.filled_by(canvas.rows, row => List.filled_by(canvas.columns, column => {
    content: Content = if pigment.mark_at(night, column, row) is some(mark) {
      :pigment(mark)
    } else if row < canvas.sky_rows() - 1 and rng.chance(0.035) {
      :star(0.2 + 0.6 * rng.float())
    } else {
      :air
    }

    Patch { grain: rng.float(), content }
  }))

  Scene { night, clocks: Clocks(seed), patches }
}

fn daylight(tick: Tick) -> F64 { ramp(F64(daybreak - 200), F64(dawn), F64(tick)) }

// `down` is 0 at the top of the picture and 1 at the bottom.
fn sky_tint(down: F64, light: F64) -> Tint {
  morning =
    dawn_zenith.mix(dawn_haze, ramp(0.3, 0.9, down)).mix(dawn_horizon, ramp(0.72, 1.05, down))
  night_zenith.mix(night_horizon, down * down).mix(morning, light)
}

pub fn Scene.picture(self, tick: Tick) -> Picture {
  canvas = @night.canvas
  List.filled_by(canvas.rows, row => List.filled_by(canvas.columns, column => {
    @cell(column, row, tick)
  }))
}

fn Scene.cell(self, column: Int, row: Int, tick: Tick) -> Cell {
  patch = @patches[row][column]
  light = daylight(tick)
  down = (F64(row) + 0.5) / F64(@night.canvas.rows)
  sky = sky_tint(down, light).scale(0.95 + 0.1 * patch.grain)
  back = tint.color(sky)
  match patch.content {
    :pigment(mark) => mark.paint(sky, patch.grain, tick)
    :star(brightness) => {
      shine = brightness * (1.0 - 0.8 * light)
      front = tint.color(sky.mix(starlight, shine))
      Cell { shape: :star, front, back, tone: tint.level(255.0 * shine) }
    }
    :air => Cell { shape: :dots(0), front: back, back, tone: 0 }
  }
}
