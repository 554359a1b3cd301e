// These tests look at the lines that show a night in 256 colors, as a pipe prints them.
import ./picture { Color }
import ./samples { SmallCanvas, scene_of }
import ./scene { Scene }
import ./storm { Tick, dawn }
import ./viewer { Seen, brightness }

fn cells_at(scene: Scene, tick: Tick) -> List<List<Seen>> {
  samples.printed(scene.picture(tick), :basic).map(line => viewer.read_line(line))
}

test "at any time, the cloud is mostly blue or violet, in several shades" (
  seed: Int,
  size: SmallCanvas,
  tick: Tick,
) {
  scene = scene_of(seed, size)
  cloud = viewer.cloud_colors(cells_at(scene, tick), scene.picture(tick))
  blues = cloud.filter(viewer.is_blue_or_violet)
  expect 3 * blues.size > 2 * cloud.size
  expect Set.of(blues.map(brightness)).size >= 3
}

// The most that any spot of the storm has brightened in this column.
fn glow(before: Picture, after: Picture, column: Int) -> Int {
  var most = 0
  for row, cells in after {
    (was, now) = (before[row][column], cells[column])
    if now.shape is not :halves { continue }
    most = max(most, brightness(now.front) - brightness(was.front))
    most = max(most, brightness(now.back) - brightness(was.back))
  }

  most
}

test "a stroke glows in the cloud, and its sprite is crimson and then violet" (
  seed: Int,
  size: SmallCanvas,
  choice: u8,
) {
  scene = scene_of(seed, size)
  sprite = scene.night.sprites[choice % scene.night.sprites.size]
  (column, row) = (sprite.form.heart.x / 2, sprite.form.heart.y / 4)

  // Rounding keeps most of the glow. cloud.tests says how bright it is at the least.
  before = scene.picture(sprite.stroke.tick)
  glowing = scene.picture(sprite.stroke.tick + 20)
  expect 3 * glow(round(before), round(glowing), column) >= 2 * glow(before, glowing, column)

  heart = List.filled_by(16, step => cells_at(scene, sprite.opens() + 10 * step)[row][column].front)
  expect heart.find_where(is_crimson) is some(opened)
    and heart.find_where(is_violet) is some(bled)
    and opened < bled
}

pub fn is_crimson(color: Color) -> Bool {
  color.red >= 175 and color.green == 0 and color.blue <= 95
}

pub fn is_violet(color: Color) -> Bool {
  color.blue >= 215 and color.blue > color.red > color.green
}

pub fn is_pale_rose_or_lilac(color: Color) -> Bool {
  brightness(color) >= 11000 and color.red > color.green and color.blue > color.green
}

test "the painting has the same sprites as in 24-bit color, pale against the sky" (
  seed: Int,
  size: SmallCanvas,
) {
  scene = scene_of(seed, size)
  painting = cells_at(scene, dawn)
  for row, cells in scene.picture(dawn) {
    for column, exact in viewer.read_line(picture.line(cells, :full)) {
      seen = painting[row][column]
      expect seen.has_dots() == exact.has_dots()
      if not seen.has_dots() { continue }
      expect seen.char == exact.char and is_pale_rose_or_lilac(seen.front)
      expect brightness(seen.front) - brightness(seen.back) >= 3000
    }
  }
}
