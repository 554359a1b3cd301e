// These tests follow a sprite's life in 24-bit color, in the lines that a pipe prints.
import ./picture { Color }
import ./samples { SmallCanvas, scene_of }
import ./scene { Scene }
import ./storm { Tick, dawn }
import ./viewer { Seen, brightness }

pub fn is_crimson(color: Color) -> Bool {
  color.red >= 220 and color.green <= 60 and color.blue <= 100
}

pub fn is_violet(color: Color) -> Bool {
  color.blue >= 180 and color.blue >= Int(color.red) + 25 and 2 * Int(color.green) < color.blue
}

// A rose or a lilac with much white in it, which isn't dark or gray. Wet pigment's green is under a
// third of its strongest level.
pub fn is_pale(color: Color) -> Bool {
  100 * Int(color.green) >= 55 * Int(max(color.red, color.blue))
    and Int(color.green) + 5 <= min(color.red, color.blue)
    and brightness(color) >= 8000
}

// The row and column of each cell that the sprite stains, from the top down.
pub fn cells_of(scene: Scene, sprite: Int) -> List<(Int, Int)> {
  var cells = Set<(Int, Int)>()
  for y, row in scene.night.paper.rows {
    for x, dot in row {
      if dot is some(stain) and stain.sprite == sprite { _ = cells.add((y / 4, x / 2)) }
    }
  }

  cells.keys()
}

fn look_at(scene: Scene, cells: [(Int, Int)], tick: Tick) -> List<Seen> {
  exact = scene.picture(tick)
  cells.map(((row, column)) => viewer.read_line(picture.line([exact[row][column]], :full))[0])
}

test "every cell of a sprite is crimson, bleeds to violet, and dries pale, in that order" (
  seed: Int,
  size: SmallCanvas,
  choice: u8,
) {
  set_time_limit(120s)
  scene = scene_of(seed, size)
  sprite = choice % scene.night.sprites.size
  cells = cells_of(scene, sprite)
  opens = scene.night.sprites[sprite].opens()
  expect look_at(scene, cells, opens).all(seen => seen.char == ' ')

  // It's looked at four times a second for 14 seconds, and again at dawn.
  ticks = List.filled_by(57, step => opens + 5 * step) + [dawn]
  frames = ticks.map(tick => look_at(scene, cells, tick))
  for at in 0..cells.size {
    life = frames.map(frame => frame[at].front)
    expect life.find_last_where(is_crimson) is some(last_red)
      and life.find_where(is_violet) is some(bled)
      and last_red < bled
    expect life.find_last_where(is_violet) is some(last_violet)
      and life.find_where(is_pale) is some(dried)
      and last_violet < dried
      and life[dried..].all(is_pale)
    expect life.last_items(2).all(is_pale)
  }
}

test "every stain in the painting is pale, and brighter than the paper around it" (
  seed: Int,
  size: SmallCanvas,
) {
  painting = samples.printed(scene_of(seed, size).picture(dawn), :full)
  stains = painting.flat_map(line => viewer.read_line(line)).filter(seen => seen.char is '⠁'..='⣿')
  expect stains.size > 0
  for seen in stains {
    expect is_pale(seen.front)
    expect brightness(seen.front) - brightness(seen.back) >= 3000
  }
}
