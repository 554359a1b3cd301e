// These tests look at the lines that show a night in 256 colors, as a pipe prints them.
import ./night { Canvas }
import ./picture { Color }
import ./scene { Scene }
import ./storm { Tick, dawn }
import ./viewer { Seen, brightness }

// Larger pictures take too long, and only have more of the same colors.
data SmallCanvas { columns: Int, rows: Int } where 40 <= columns <= 100, 12 <= rows <= 30

fn scene_of(seed: Int, size: SmallCanvas) -> Scene {
  Scene(seed, Canvas { columns: size.columns, rows: size.rows })
}

fn lines_at(scene: Scene, tick: Tick) -> List<Text> {
  round(scene.picture(tick)).map(row => picture.line(row, :basic))
}

fn cells_at(scene: Scene, tick: Tick) -> List<List<Seen>> {
  lines_at(scene, tick).map(line => viewer.read_line(line))
}

test "at any time, the cloud is mostly blue or violet, in several shades" (
  seed: Int,
  size: SmallCanvas,
  tick: Tick,
) {
  scene = scene_of(seed, size)
  cloud = viewer.cloud_colors(lines_at(scene, tick), scene.picture(tick))
  blues = cloud.filter(viewer.is_blue_or_violet)
  expect 3 * blues.size > 2 * cloud.size
  expect Set.of(blues.map(brightness)).size >= 3
}

test "a stroke glows in the cloud, and its sprite is crimson and then violet" (
  seed: Int,
  size: SmallCanvas,
  choice: u8,
) {
  scene = scene_of(seed, size)
  sprite = scene.night.sprites[choice % scene.night.sprites.size]
  (column, row) = (sprite.form.heart.x / 2, sprite.form.heart.y / 4)

  before = cells_at(scene, sprite.stroke.tick)
  glowing = cells_at(scene, sprite.stroke.tick + 20)
  var gain = 0
  for below in scene.night.canvas.sky_rows()..size.rows {
    gain =
      max(gain, brightness(glowing[below][column].front) - brightness(before[below][column].front))
  }

  expect gain >= 6000

  opening = cells_at(scene, sprite.opens() + 30)[row][column].front
  expect opening.red >= 175 and opening.green == 0 and opening.blue <= 95
  bled = cells_at(scene, sprite.opens() + 115)[row][column].front
  expect bled.blue >= 215 and bled.blue > bled.red and bled.red > bled.green
}

fn is_pale_rose_or_lilac(color: Color) -> Bool {
  brightness(color) >= 11000 and color.red > color.green and color.blue > color.green
}

test "the painting has the same sprites as in 24-bit color, pale against the sky" (
  seed: Int,
  size: SmallCanvas,
) {
  scene = scene_of(seed, size)
  painting = cells_at(scene, dawn)
  for row, cells in scene.picture(dawn) {
    for column, exact in viewer.read_line(picture.line(cells, :full)) {
      seen = painting[row][column]
      expect seen.has_dots() == exact.has_dots()
      if not seen.has_dots() { continue }
      expect seen.char == exact.char and is_pale_rose_or_lilac(seen.front)
      expect brightness(seen.front) - brightness(seen.back) >= 3000
    }
  }
}
