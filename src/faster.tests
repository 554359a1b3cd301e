// These tests watch a faster night, in the text that's sent to a terminal.
import server/scenarios
import ./ages { Ages }
import ./basic
import ./night { Canvas, Sprite }
import ./picture { Color, Palette, Picture }
import ./pigment
import ./playhead { Speed }
import ./replay { Frame, Pause, Pauses, play }
import ./samples { printed, smallest, usual }
import ./scene { Scene }
import ./storm { dawn }
import ./tool { small_night_7, wait_half_a_frame, with_tool }
import ./viewer { Seen, Viewer, brightness }

// A moment as a pipe prints it.
fn piped(exact: Picture, palette: Palette) -> List<List<Seen>> {
  printed(exact, palette).map(line => viewer.read_line(line.pad_end(exact[0].size)))
}

// Each half of each cell in the cloud's band, as rows of spots that are side by side.
fn cloud_spots(picture: [List<Seen>], canvas: Canvas) -> List<List<Color>> {
  picture[canvas.sky_rows()..].flat_map(cells => {
    [cells.map(cell => cell.front), cells.map(cell => cell.back)]
  })
}

// The brightness of each spot of the cloud's band, in the column below a sprite's heart.
fn lights_below(cells: [List<Seen>], sprite: Sprite, canvas: Canvas) -> List<Int> {
  cloud_spots(cells, canvas).map(spots => brightness(spots[sprite.form.heart.x / 2]))
}

// The brightest spot of the sprite's glow in any of these frames, if there's a glow. Without color,
// an unlit cloud can be dense too, so a spot only glows if it has gained a shade since the stroke.
fn glow_below(frames: [Frame], sprite: Sprite, scene: Scene, palette: Palette) -> Int? {
  canvas = scene.night.canvas
  unlit = lights_below(piped(scene.picture(sprite.stroke.tick), palette), sprite, canvas)
  var glowing = List<Int>()
  for frame in frames {
    for at, light in lights_below(frame.cells, sprite, canvas) {
      if light >= unlit[at] + 3000 { glowing.push(light) }
    }
  }

  glowing.max()
}

// Within two seconds of its stroke, a sprite is still open at any speed.
fn expect_glow_after_each_stroke(frames: [Frame], scene: Scene, palette: Palette) {
  for sprite in scene.night.sprites {
    first = frames.partition_point(frame => frame.tick < sprite.stroke.tick)
    expect glow_below(frames[first..].first_items(2 * 20), sprite, scene, palette) is not none
  }
}

// Looks in the frame that has the first of a sprite's dots.
fn expect_glow_as_each_sprite_appears(frames: [Frame], scene: Scene, palette: Palette) {
  for index, sprite in scene.night.sprites {
    cells = pigment.cells_of(scene, index)
    first = frames.find_where(frame => {
      cells.any(((row, column)) => frame.cells[row][column].char != ' ')
    }) else panic("every sprite is in the painting")

    expect glow_below(frames[first..first + 1], sprite, scene, palette) is some(light)
      and light >= 8000
  }
}

type Stage = crimson | violet | pale

fn stage_of(color: Color, palette: Palette) -> Stage? {
  matches = if palette is :full {
    [pigment.is_crimson(color), pigment.is_violet(color), pigment.is_pale(color)]
  } else {
    [basic.is_crimson(color), basic.is_violet(color), basic.is_pale_rose_or_lilac(color)]
  }

  // With 256 colors, a pale lilac passes for violet too.
  matches.find_last_where(is_match => is_match).map(at => Stage.all[at])
}

fn expect_every_stage(frames: [Frame], palette: Palette) {
  for row, cells in frames[frames.size - 1].cells {
    for column, last in cells {
      if not last.has_dots() { continue }
      seen = frames.map(frame => frame.cells[row][column]).filter(cell => cell.has_dots())
      var stages = seen.filter_map(cell => stage_of(cell.front, palette))
      stages.dedup()
      expect stages == [:crimson, :violet, :pale]
    }
  }
}

// How far each spot's brightness is from the next one's.
fn steps(spots: [Color]) -> List<Int> {
  List.filled_by(spots.size - 1, at => (brightness(spots[at + 1]) - brightness(spots[at])).abs())
}

// Dawn begins to color the sky 22 seconds before it comes.
fn expect_storm_colors(frames: [Frame], canvas: Canvas) {
  for frame in frames {
    if frame.tick > dawn - 22 * 20 { break }
    for spots in cloud_spots(frame.cells, canvas) {
      expect spots.all(spot => {
        (spot.blue >= spot.red and spot.blue > spot.green) or spot.red == spot.green == spot.blue
      })
    }
  }
}

fn expect_whole_night(scene: Scene, palette: Palette, speed: Speed) {
  frames = play(scene, palette, speed)
  expect_glow_after_each_stroke(frames, scene, palette)
  expect_glow_as_each_sprite_appears(frames, scene, palette)
  expect_storm_colors(frames, scene.night.canvas)
  if palette is not :plain { expect_every_stage(frames, palette) }
  expect frames.count(frame => frame.tick == dawn) <= 4 * 20
}

type Faster = Int where 2 <= it <= 6
type Extra = Int where 0 <= it <= 8  // Small pictures keep the test quick.

// How much darker each spot is than the brighter of the two on its left, and of the two on its
// right.
fn holes(spots: [Color]) -> List<Int> {
  lights = spots.map(brightness)
  List.filled_by(lights.size - 4, at => {
    min(max(lights[at], lights[at + 1]), max(lights[at + 3], lights[at + 4])) - lights[at + 2]
  })
}

test "in any faster night, each sprite has its glow, and is crimson, violet and then pale" (
  seed: Int,
  extra_columns: Extra,
  extra_rows: Extra,
  speed: Faster,
  palette: Palette,
) {
  set_time_limit(240s)
  scene = Scene(seed, Canvas { columns: 40 + extra_columns, rows: 12 + extra_rows })
  expect_whole_night(scene, palette, speed)
}

test "at the highest speed, so do night 7's at the usual size" {
  set_time_limit(240s)
  expect_whole_night(Scene(7, usual), each(Palette.all), 6)
}

test "with 256 colors, the fastest night has no orange sparks in its cloud" {
  set_time_limit(240s)
  for frame in play(Scene(each(1, 3, 4, 5, 7), usual), :basic, 6)[..24 * 20] {
    for spots in cloud_spots(frame.cells, usual) {
      expect spots.all(spot => spot.green <= Int(spot.blue) + 30)
    }
  }
}

test "in 24-bit color, a stain that's barely there doesn't blink" {
  set_time_limit(240s)
  (seed, speed, row, column) = each((11, 1, 3, 75), (1, 5, 3, 70))
  var chars = play(Scene(seed, usual), :full, speed).map(frame => frame.cells[row][column].char)
  chars.dedup()
  expect chars.size == 2 and chars[0] == ' '
}

test "a sprite doesn't open over a dark cloud" {
  set_time_limit(240s)
  (seed, speed, palette) = each((61, 3, Palette.basic), (61, 3, :plain), (11, 6, :basic))
  scene = Scene(seed, usual)
  expect_glow_as_each_sprite_appears(play(scene, palette, speed), scene, palette)
}

test "at any speed, however it's paused, the cloud is lit below each sprite that comes into view" (
  seed: Int,
  speed: Speed,
  palette: Palette,
  pauses: Pauses,
) {
  set_time_limit(240s)
  scene = Scene(seed, smallest)
  frames = play(scene, palette, speed, pauses)
  expect_glow_as_each_sprite_appears(frames, scene, palette)
  expect_storm_colors(frames, scene.night.canvas)
}

test "a faster night's glows have no hard edges and no holes" {
  set_time_limit(240s)
  (seed, speed) = each((7, 3), (9, 6))

  // A coarser palette has larger steps, even at speed 1.
  (palette, sharpest, deepest) = each((Palette.full, 85, 50), (:basic, 130, 90), (:plain, 120, 60))
  for frame in play(Scene(seed, usual), palette, speed) {
    for spots in cloud_spots(frame.cells, usual) {
      expect steps(spots).all(step => step <= 100 * sharpest)
      expect holes(spots).all(depth => depth <= 100 * deepest)
    }
  }
}

test "in any faster night, the cloud has no edge that's harder than it was painted" (
  seed: Int,
  speed: Faster,
  palette: Palette,
  pauses: Pauses,
) {
  set_time_limit(240s)
  scene = Scene(seed, smallest)
  var ages = Ages(), hardest = List<Int>()
  for frame in play(scene, palette, speed, pauses) {
    ages.follow(frame.tick)
    painted = cloud_spots(piped(scene.picture(frame.tick, ages), palette), smallest).flat_map(steps)
    hardest.grow_to(painted.size, 0)
    for at, step in cloud_spots(frame.cells, smallest).flat_map(steps) {
      hardest[at] = max(hardest[at], painted[at])

      // Red, green and blue fade separately, and with 256 colors a spot may be a step behind.
      expect step <= hardest[at] + if palette is :basic { 4000 } else { 1000 }
    }
  }
}

test "the program sends a terminal the very frames that these tests watch" with scenarios {
  set_time_limit(120s)
  palette = each(Palette.all)
  frames = play(Scene(7, smallest), palette, 6)
  with_tool(() => {
    arguments = "{small_night_7} --speed 6 --color {palette.name}"
    process = scenarios.start_command(arguments, has_terminal: true)
    var watching = Viewer(12)
    wait_half_a_frame()
    for frame in frames[..10 * 20] {
      watching.watch_frame(process)
      expect watching.lines.map(line => viewer.read_line(line)) == frame.cells
    }
  })
}

test "a pause that holds a stain at the edge of sight doesn't make it blink" {
  frames = play(Scene(11, smallest), :full, 4, [
    Pause { after: 15, is_next: true, lasts: 22 },
    Pause { after: 22, is_next: false, lasts: 1 },
    Pause { after: 28, is_next: false, lasts: 5 },
  ])

  var chars = frames.map(frame => frame.cells[2][18].char)
  chars.dedup()
  expect chars == [' ', '⣷']
}
