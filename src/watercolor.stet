// Turns a picture's cells into pixels: soft washes on grainy paper, and the sprites' dots over
// them.
import ./picture { Cell, Color, Picture, dot_bits }
import ./png { Pixels }
import ./tint { Tint, noise, ramp }

// In pixels.
pub const cell_width = 8
pub const cell_height = 16
const dot_size = 4

// The colors that lie behind the dots, along one line of the picture, with one for each column.
type Wash { y: Int, tints: List<Tint> }

// A row of half blocks has two washes, and any other row has one.
fn washes_of(picture: Picture) -> List<Wash> {
  var washes = List<Wash>()
  for row, cells in picture {
    top = row * cell_height
    backs = cells.map(cell => tint.of(cell.back))
    if cells[0].shape is :halves {
      washes.push(Wash { y: top + 4, tints: cells.map(cell => tint.of(cell.front)) })
      washes.push(Wash { y: top + 12, tints: backs })
    } else {
      washes.push(Wash { y: top + 8, tints: backs })
    }
  }

  washes
}

// Says whether this pixel is in the square of a dot that a terminal would print.
pub spec fn is_in_dot(picture: Picture, x: Int, y: Int) -> Bool {
  cell = picture[y / 16][x / 8]
  bit = [[0x01, 0x08], [0x02, 0x10], [0x04, 0x20], [0x40, 0x80]][y % 16 / 4][x % 8 / 4]
  cell.shape is :dots(bits) and (Int(bits) & bit) != 0 and cell.front != cell.back
}

pub fn paint(picture: Picture) -> Pixels {
  require picture.size >= 1 and every row in picture { row.size == picture[0].size }
  claim result.size == 16 * picture.size and every row in result { row.size == 8 * picture[0].size }

  // A dot has exactly its color in the four middle pixels of its square.
  claim every y in 0..result.size, x in 0..result[y].size {
    if is_in_dot(picture, x, y) and 1 <= x % 4 <= 2 and 1 <= y % 4 <= 2 {
      result[y][x] == picture[y / 16][x / 8].front
    }
  }

  // Its pigment stays in that square, so a channel has only the washes and the stars.
  claim every y in 0..result.size, x in 0..result[y].size {
    if not is_in_dot(picture, x, y) {
      result[y][x] == background(washes_of(picture), picture[y / 16][x / 8], x, y)
    }
  }

  washes = washes_of(picture)
  width = picture[0].size * cell_width
  var pixels: Pixels = List.filled(picture.size * cell_height, [])
  pixels.parallel_each((y, edit row) => {
    row = List.filled_by(width, x => pixel(picture, washes, x, y))
  })

  pixels
}

fn pixel(picture: Picture, washes: [Wash], x: Int, y: Int) -> Color {
  cell = picture[y / cell_height][x / cell_width]
  if not has_dot(picture, x / dot_size, y / dot_size) { return background(washes, cell, x, y) }
  if x % dot_size is 1 | 2 and y % dot_size is 1 | 2 { return cell.front }
  tint.color(dot_edge(picture, blend(washes, x, y), cell.front, x, y))
}

// Says whether a terminal prints the dot at this place, which is counted in dots. Until its pigment
// arrives, a cell has its dots in the background's color, and they mustn't show in any way.
fn has_dot(picture: Picture, x: Int, y: Int) -> Bool {
  if x < 0 or y < 0 or y / 4 >= picture.size or x / 2 >= picture[y / 4].size { return false }
  cell = picture[y / 4][x / 2]
  cell.shape is :dots(bits)
    and cell.front != cell.back
    and (bits & dot_bits[y % 4 * 2 + x % 2]) != 0
}

// Around a dot's middle, its pigment meets any dots beside it, and is about as strong as they are,
// so a bell doesn't show its cells. Where there are none, it feathers out along the paper's grain.
fn dot_edge(picture: Picture, wash: Tint, pigment: Color, x: Int, y: Int) -> Tint {
  (left, top) = ((x - 2).floor_div(dot_size), (y - 2).floor_div(dot_size))
  var wet = 0.0, brightness = 0.0
  for dot_y in top..=top + 1 {
    for dot_x in left..=left + 1 {
      if not has_dot(picture, dot_x, dot_y) { continue }
      share = nearness(x, dot_x) * nearness(y, dot_y)
      wet += share
      brightness += share * F64(picture[dot_y / 4][dot_x / 2].front.brightness())
    }
  }

  tooth = grain(x, y)
  evened = (brightness / wet / F64(pigment.brightness())).clamp(0.8, 1.25)
  mottled = 1.0 + 0.14 * tooth + 0.12 * drift(x, y)
  wash.mix(tint.of(pigment).scale(evened * mottled), ramp(0.3, 0.9, wet + 0.35 * tooth))
}

// Along one axis, this goes from 1 at a dot's middle to 0 at the middle of the next.
fn nearness(place: Int, dot: Int) -> F64 {
  1.0 - ((F64(place) + 0.5) / F64(dot_size) - F64(dot) - 0.5).abs()
}

// All that isn't a dot.
fn background(washes: [Wash], cell: Cell, x: Int, y: Int) -> Color {
  wash = blend(washes, x, y)
  if cell.shape is not :star { return tint.color(wash) }
  (across, down) = (F64(x % cell_width) - 3.5, F64(y % cell_height) - 7.5)
  tint.color(wash.mix(tint.of(cell.front), 1.0 - ramp(0.75, 2.4, across.hypot(down))))
}

// Mixes the four nearest colors of the washes.
fn blend(washes: [Wash], x: Int, y: Int) -> Tint {
  // Wet paint wanders and frays, so no edge follows the cells.
  tooth = grain(x, y)
  at_x = F64(x) + 0.5 + 5.0 * drift(x + 5000, y) + 2.0 * tooth
  at_y = F64(y) + 0.5 + 4.0 * drift(x, y) + 1.5 * tooth
  next = washes.partition_point(wash => F64(wash.y) < at_y).clamp(1, washes.size - 1)
  (above, below) = (washes[next - 1], washes[next])
  down = tint.fraction((at_y - F64(above.y)) / F64(below.y - above.y))
  above.tint_at(at_x).mix(below.tint_at(at_x), down).scale(1.0 + 0.1 * tooth)
}

fn Wash.tint_at(self, x: F64) -> Tint {
  place = x / F64(cell_width) - 0.5
  left = place.to_int_clamped(0, @tints.size - 2)
  @tints[left].mix(@tints[left + 1], tint.fraction(place - F64(left)))
}

// Where the water ran, from -0.5 to 0.5 in broad curves.
fn drift(x: Int, y: Int) -> F64 { noise(F64(x) / 11.0, F64(y) / 9.0) - 0.5 }

// The paper's tooth, from -0.5 to 0.5.
fn grain(x: Int, y: Int) -> F64 { noise(F64(x) / 1.7, F64(y) / 2.3) - 0.5 }
