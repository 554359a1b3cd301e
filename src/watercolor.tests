import ./samples { SmallCanvas, printed, scene_of, smallest }
import ./scene { Scene, picture_without_later_sprites }
import ./storm { Tick, dawn }
import ./viewer { brightness }

// Where each of a braille pattern's bits is, as Unicode numbers them.
const dot_places = [(0, 0), (0, 1), (0, 2), (1, 0), (1, 1), (1, 2), (0, 3), (1, 3)]

// The dots in lines that were printed in full color, by their places.
pub fn printed_dots(lines: [Text]) -> Map<(Int, Int), Color> {
  var dots = Map<(Int, Int), Color>()
  for row, line in lines {
    for column, seen in viewer.read_line(line) {
      if seen.char is not '⠁'..='⣿' { continue }
      for bit, (x, y) in dot_places {
        if ((Int(seen.char) >> bit) & 1) == 1 { dots[(2 * column + x, 4 * row + y)] = seen.front }
      }
    }
  }

  dots
}

pub fn expect_dots(pixels: Pixels, dots: Map<(Int, Int), Color>) {
  for (x, y), color in dots {
    for row in pixels[4 * y + 1..4 * y + 3] { expect row[4 * x + 1..4 * x + 3] == [color, color] }
  }
}

fn without_dots(cell: Cell) -> Cell {
  if cell.shape is :dots(_) { Cell { ..cell, shape: :dots(0), front: cell.back } } else { cell }
}

test "each printed dot has its color in the middle of its square, and no pigment outside it" (
  seed: Int,
  size: SmallCanvas,
  tick: Tick,
) {
  set_time_limit(120s)
  picture = scene_of(seed, size).picture(tick)
  (pixels, dots) = (paint(picture), printed_dots(printed(picture, :full)))
  expect pixels.size == 16 * size.rows and pixels.all(row => row.size == 8 * size.columns)
  expect_dots(pixels, dots)
  for y, row in paint(picture.map(cells => cells.map(without_dots))) {
    for x, bare in row { expect pixels[y][x] == bare or dots.has((x / 4, y / 4)) }
  }
}

test "a sprite leaves no trace until it opens" (seed: Int, tick: Tick, choice: u8) {
  set_time_limit(120s)
  scene = Scene(seed, smallest)
  sprite = scene.night.sprites[choice % scene.night.sprites.size]
  for now in [tick, sprite.opens()] {
    expect paint(scene.picture(now)) == paint(picture_without_later_sprites(scene, now))
  }
}

test "the way between two sprites' dots crosses a channel that's darker than both" (
  seed: Int,
  size: SmallCanvas,
  tick: Tick,
) {
  set_time_limit(120s)
  scene = scene_of(seed, size)
  picture = scene.picture(tick)
  pixels = paint(picture)
  var soaked = Map<(Int, Int), Int>()
  for y, row in scene.night.paper.rows {
    for x, dot in row {
      if dot is some(stain) and picture[y / 4][x / 2].tone == 255 { soaked[(x, y)] = stain.sprite }
    }
  }

  for (x, y), sprite in soaked {
    for (across, down) in [(3, 0), (4, 0), (3, 3), (0, 4), (0, 5), (-3, 3)] {
      if soaked.get((x + across, y + down)) is not some(other) or other == sprite { continue }
      way = List.filled_by(13, step => {
        brightness(pixels[4 * y + 2 + down * step / 3][4 * x + 2 + across * step / 3])
      })

      expect way.any(level => level + 1000 <= min(way[0], way[12]))
    }
  }
}

fn gray(level: u8) -> Color { Color { red: level, green: level, blue: level } }

fn air(level: u8) -> Cell {
  Cell { shape: :dots(0), front: gray(level), back: gray(level), tone: 0 }
}

test "even a checkerboard of cells is blended, so that no pixel jumps from the last" {
  is_halves = each(false, true)
  pixels = paint(List.filled_by(12, row => List.filled_by(40, column => {
    cell = air(if (row + column) % 2 == 0 { 20 } else { 120 })
    if is_halves {
      Cell { ..cell, shape: :halves, front: gray(140 - cell.back.red) }
    } else {
      cell
    }
  })))

  for y in 1..pixels.size {
    for x in 1..pixels[y].size {
      for near in [pixels[y - 1][x], pixels[y][x - 1]] {
        expect (Int(near.red) - pixels[y][x].red).abs() <= 40
      }
    }
  }
}

test "the sky, the cloud and the hills have the terminal's colors, and the stars are there" {
  picture = Scene(each(7, 12), smallest).picture(each(0, 150, dawn))
  pixels = paint(picture)
  var error = 0, count = 0
  for row, cells in picture {
    for column, cell in cells {
      samples: List<(Int, Color)> = match cell.shape {
        :halves => [(4, cell.front), (12, cell.back)]
        :dots(0) => [(8, cell.back)]
        :dots(_) => []
        :star => {
          expect pixels[16 * row + 8][8 * column + 4] == cell.front
          []
        }
      }

      for (down, color) in samples {
        pixel = pixels[16 * row + down][8 * column + 4]
        error += (Int(pixel.red) - color.red).abs() + (Int(pixel.green) - color.green).abs()
        error += (Int(pixel.blue) - color.blue).abs()
        count += 3
      }
    }
  }

  // The paint wanders a little, so a sample can be off where it's near an edge.
  expect error <= 4 * count
}
