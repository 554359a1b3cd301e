// Paints what a night looks like at any tick.
import random { Rng }
import ./ages { Ages }
import ./clocks { Clocks }
import ./cloud { Cloud }
import ./night { Canvas, Night, Sprite, breath_ticks }
import ./paper { Place }
import ./picture { Cell, Picture }
import ./pigment { Mark }
import ./storm { Tick, dawn, daybreak }
import ./tint { Tint, hex, noise, ramp }

const night_zenith = hex(0x05050f)
const night_horizon = hex(0x161830)
const dawn_zenith = hex(0x11122c)
const dawn_haze = hex(0x3a2f58)
const dawn_horizon = hex(0xf0a878)
const hills = hex(0x07060e)
const starlight = hex(0xc8d0f0)

// What doesn't change about one cell.
type Patch { grain: F64, content: Content }
type Content = pigment(Mark) | star(F64) | air

pub type Scene {
  pub readonly night: Night,
  pub readonly clocks: Clocks,
  patches: List<List<Patch>>,
}
  claim @night.sprites.size >= 1
  claim @patches.size == @night.canvas.rows
  claim every row in @patches { row.size == @night.canvas.columns }
  claim every row in 0..@night.canvas.rows, column in 0..@night.canvas.columns {
    dots_in(@patches[row][column].content) == pigment.pattern(@night.paper, column, row)
  }

spec fn dots_in(content: Content) -> Int {
  if content is :pigment(mark) { mark.bits } else { 0 }
}

spec fn dots_of(cell: Cell) -> Int {
  if cell.shape is :dots(bits) { bits } else { 0 }
}

pub fn Scene.new(seed: Int, canvas: Canvas) -> Scene {
  night = Night(seed, canvas)
  var rng = random.stream(seed, 2)
  patches = List.filled_by(canvas.rows, row => patch_row(night, row, edit rng))
  Scene { night, clocks: Clocks(seed), patches }
}

fn patch_row(night: Night, row: Int, edit rng: Rng) -> List<Patch> {
  claim result.size == night.canvas.columns
  claim every column, each in result {
    dots_in(each.content) == pigment.pattern(night.paper, column, row)
  }

  List.filled_by(night.canvas.columns, column => patch_at(night, column, row, edit rng))
}

fn patch_at(night: Night, column: Int, row: Int, edit rng: Rng) -> Patch {
  claim dots_in(result.content) == pigment.pattern(night.paper, column, row)

  content: Content = if pigment.mark_at(night, column, row) is some(mark) {
    :pigment(mark)
  } else if row < night.canvas.sky_rows() - 1 and rng.chance(0.035) {
    :star(0.2 + 0.6 * rng.float())
  } else {
    :air
  }

  // The paper's fibers run downward, so pigment dries in streaks.
  grain = 0.7 * noise(F64(column) * 0.55, F64(row) * 0.3) + 0.3 * rng.float()
  Patch { grain, content }
}

fn daylight(tick: Tick) -> F64 { ramp(F64(daybreak - 200), F64(dawn), F64(tick)) }

// `down` is 0 at the top of the picture and 1 at the bottom.
fn sky_tint(down: F64, light: F64) -> Tint {
  morning =
    dawn_zenith.mix(dawn_haze, ramp(0.3, 0.9, down)).mix(dawn_horizon, ramp(0.62, 1.0, down))
  night_zenith.mix(night_horizon, down * down).mix(morning, light)
}

// The row that runs through the cloud's low bank.
spec fn bank_row(canvas: Canvas) -> Int {
  canvas.sky_rows() + (canvas.rows - canvas.sky_rows()) * 5 / 8
}

// There's enough cloud in this cell to show even without color.
spec fn shows_cloud(cell: Cell) -> Bool { cell.shape is :halves and cell.glyph().ink >= 1 }

// Any dots that it has are at their full tone, so all of them show even without color.
spec fn is_blank_or_soaked(cell: Cell) -> Bool {
  dots_of(cell) == 0 or (cell.tone == 255 and cell.glyph().ink == 8)
}

// With `ages`, the glows and the sprites are only as far on as a faster night has brought them.
pub fn Scene.picture(self, tick: Tick, ages: Ages = Ages()) -> Picture {
  claim result.size == @night.canvas.rows
  claim every row in result { row.size == @night.canvas.columns }

  // At every tick, each cell has just the dots that are stained on the paper. So no stain is left
  // out, and nothing is drawn in a channel.
  claim every row in 0..@night.canvas.rows, column in 0..@night.canvas.columns {
    dots_of(result[row][column]) == pigment.pattern(@night.paper, column, row)
  }

  // In the finished painting, every stain has soaked in.
  claim if tick == dawn {
    every row in result {
      every cell in row { is_blank_or_soaked(cell) }
    }
  }

  // From a sprite's stroke until it closes, there's cloud in the column directly below its heart.
  claim every sprite in @night.sprites {
    if sprite.stroke.tick <= tick <= sprite.opens() + breath_ticks {
      shows_cloud(result[bank_row(@night.canvas)][sprite.form.heart.x / 2])
    }
  }

  canvas = @night.canvas
  cloud = Cloud(@night, tick, ages)
  open = @night.sprites.filter(sprite => sprite.is_open(ages.tick_for(sprite.opens(), tick)))
  List.filled_by(canvas.rows, row => List.filled_by(canvas.columns, column => {
    if row < canvas.sky_rows() {
      @sky_cell(open, column, row, tick, ages)
    } else {
      @storm_cell(cloud, column, row, tick)
    }
  }))
}

fn Scene.storm_cell(self, cloud: Cloud, column: Int, row: Int, tick: Tick) -> Cell {
  claim result.shape is :halves
  claim if row == bank_row(@night.canvas) and cloud.has_full_knot(column) { shows_cloud(result) }

  proof if row == bank_row(@night.canvas) { bank_row_is_in_bank(@night.canvas, row) }
  (upper, upper_shown) = @storm_wash(cloud, column, F64(row) + 0.25, tick)
  (lower, lower_shown) = @storm_wash(cloud, column, F64(row) + 0.75, tick)
  grain = 0.97 + 0.06 * @patches[row][column].grain
  Cell {
    shape: :halves,
    front: tint.color(upper.scale(grain)),
    back: tint.color(lower.scale(grain)),
    tone: tint.level(255.0 * (upper_shown + lower_shown) / 2.0),
  }
}

// 0 at the top of the cloud's band of the picture, and 1 at the bottom.
fn depth_in_band(canvas: Canvas, row: F64) -> F64 {
  (row - F64(canvas.sky_rows())) / F64(canvas.rows - canvas.sky_rows())
}

// Here a knot is at its thickest, and the hills hide next to none of it.
spec fn is_in_bank(down: F64) -> Bool { 0.52 <= down <= 0.7501 }

proof fn bank_row_is_in_bank(canvas: Canvas, row: Int) {
  require row == bank_row(canvas)
  claim is_in_bank(depth_in_band(canvas, F64(row) + 0.25))
  claim is_in_bank(depth_in_band(canvas, F64(row) + 0.75))

  band = canvas.rows - canvas.sky_rows()
  above = row - canvas.sky_rows()
  prove 4 <= band <= 46
  prove 4 * above + 3 <= 3 * band by { cases band }
  prove 100 * above + 25 >= 53 * band by { cases band }
  prove F64(row) + 0.75 - F64(canvas.sky_rows()) <= 0.75001 * F64(band)
}

// Half a cell of sky, cloud and hills, and how much of the cloud shows there.
fn Scene.storm_wash(self, cloud: Cloud, column: Int, row: F64, tick: Tick) -> (Tint, F64) {
  claim if cloud.has_full_knot(column) and is_in_bank(depth_in_band(@night.canvas, row)) {
    0.13 <= result.1 <= 2.001
  }

  canvas = @night.canvas
  light = daylight(tick)
  down = depth_in_band(canvas, row)
  sky = sky_tint(row / F64(canvas.rows), light)
  (wash, shown) = cloud.paint(sky, column, down, light)
  across = F64(column) / F64(canvas.columns)
  ridge = 0.8 + 0.12 * noise(across * 7.0, F64(@night.seed.floor_mod(241)))
  ground = ramp(ridge - 0.05, ridge + 0.05, down)
  (wash.mix(hills, ground), shown * (1.0 - ground))
}

fn Scene.sky_cell(
  self,
  open: [Sprite],
  column: Int,
  row: Int,
  tick: Tick,
  ages: Ages = Ages(),
) -> Cell {
  require 0 <= row < @night.canvas.rows, 0 <= column < @night.canvas.columns
  claim dots_of(result) == pigment.pattern(@night.paper, column, row)
  claim if tick == dawn { is_blank_or_soaked(result) }

  patch = @patches[row][column]
  light = daylight(tick)
  down = (F64(row) + 0.5) / F64(@night.canvas.rows)
  var sky = sky_tint(down, light).scale(0.95 + 0.1 * patch.grain)
  middle = Place { x: 2 * column, y: 4 * row + 2 }
  for sprite in open {
    sky = pigment.add_halo(sky, sprite, middle, ages.tick_for(sprite.opens(), tick))
  }

  back = tint.color(sky)
  match patch.content {
    :pigment(mark) => mark.paint(sky, patch.grain, tick, ages)
    :star(brightness) => {
      shine = brightness * (1.0 - 0.8 * light)
      front = tint.color(sky.mix(starlight, shine))
      Cell { shape: :star, front, back, tone: tint.level(255.0 * shine) }
    }
    :air => Cell { shape: :dots(0), front: back, back, tone: 0 }
  }
}
