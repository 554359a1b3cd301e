// These tests watch a faster night, in the text that's sent to a terminal.
import server/scenarios
import ./animation { Animation }
import ./basic
import ./display { Display, Window, rows_below_picture }
import ./night { Canvas }
import ./picture { Color, Palette, Picture }
import ./pigment
import ./playhead { Command, Playhead, Speed }
import ./samples { printed }
import ./scene { Scene }
import ./tool { small_night_7, wait_half_a_frame, with_tool }
import ./viewer { Seen, Viewer, brightness }

const usual = Canvas { columns: 80, rows: 21 }

// What's on the terminal in one frame, and the tick on its clocks.
data Frame { tick: Tick, cells: List<List<Seen>> }

// Enter or `next` is typed this long after the last pause, and the night goes on a while later.
data Pause { after: Frames, is_next: Bool, lasts: Frames }
type Frames = Int where 1 <= it <= 100
type Pauses = List<Pause> where it.size <= 6

// Plays a whole night, as `live` does. It fails the test if anything flickers or a stain vanishes.
fn play(scene: Scene, palette: Palette, speed: Speed, pauses: [Pause] = []) -> List<Frame> {
  canvas = scene.night.canvas
  window = Window { columns: canvas.columns, rows: canvas.rows + rows_below_picture }
  var head = Playhead(speed), animation = Animation(scene, palette, speed)
  var display = Display(canvas.columns, canvas.rows, window)
  var watching = Viewer(canvas.rows), frames = List<Frame>()
  var typed = Map<Int, Command?>(), waited = 0
  for pause in pauses {
    typed[waited + pause.after] = if pause.is_next { :next } else { :enter }
    waited += pause.after + pause.lasts
    typed[waited] = none
  }

  loop {
    animation.follow(scene, head.tick)
    watching.see(display.frame(animation.steady, "", window))
    frames.push(Frame {
      tick: head.tick,
      cells: watching.lines.map(line => viewer.read_line(line)),
    })

    if animation.is_finished { return frames }
    match typed.get(frames.size) {
      some(some(command)) => {
        watching.allow_for_pause()
        _ = head.obey(command, scene.night)
      }
      some(none) => head.play_on()
      none => {}
    }

    head.advance()
  }
}

// The brightness of each spot of the cloud's band in this column.
fn lights_below(cells: [List<Seen>], column: Int, canvas: Canvas) -> List<Int> {
  cells[canvas.sky_rows()..].flat_map(row => {
    [brightness(row[column].front), brightness(row[column].back)]
  })
}

// A moment as a pipe prints it.
fn piped(exact: Picture, palette: Palette) -> List<List<Seen>> {
  printed(exact, palette).map(line => viewer.read_line(line.pad_end(exact[0].size)))
}

// Looks below each sprite's heart, in the frame that has the first of its dots.
fn expect_lit_cloud(frames: [Frame], scene: Scene, palette: Palette) {
  canvas = scene.night.canvas
  for index, sprite in scene.night.sprites {
    cells = pigment.cells_of(scene, index)
    first = frames.first_where(frame => {
      cells.any(((row, column)) => frame.cells[row][column].char != ' ')
    }) else panic("every sprite is in the painting")

    // Without color, an unlit cloud can be dense too, so it also has to have gained a shade.
    column = sprite.form.heart.x / 2
    unlit = lights_below(piped(scene.picture(sprite.stroke.tick), palette), column, canvas)
    lit = lights_below(first.cells, column, canvas)
    expect List.filled_by(lit.size, at => lit[at] >= max(unlit[at] + 3000, 8000)).has(true)
  }
}

type Stage = crimson | violet | pale

fn stage_of(color: Color, palette: Palette) -> Stage? {
  matches = if palette is :full {
    [pigment.is_crimson(color), pigment.is_violet(color), pigment.is_pale(color)]
  } else {
    [basic.is_crimson(color), basic.is_violet(color), basic.is_pale_rose_or_lilac(color)]
  }

  // With 256 colors, a pale lilac passes for violet too.
  matches.find_last_where(is_match => is_match).map(at => Stage.all[at])
}

fn expect_every_stage(frames: [Frame], palette: Palette) {
  for row, cells in frames[frames.size - 1].cells {
    for column, last in cells {
      if not last.has_dots() { continue }
      seen = frames.map(frame => frame.cells[row][column]).filter(cell => cell.has_dots())
      var stages = seen.filter_map(cell => stage_of(cell.front, palette))
      stages.dedup()
      expect stages == [:crimson, :violet, :pale]
    }
  }
}

// Within two seconds of its stroke, a sprite is still open at any speed.
fn expect_every_glow(frames: [Frame], scene: Scene, palette: Palette) {
  canvas = scene.night.canvas
  for sprite in scene.night.sprites {
    column = sprite.form.heart.x / 2
    unlit = printed(scene.picture(sprite.stroke.tick), palette)
      .map(line => viewer.read_line(line + " ".repeat(canvas.columns))[column])
    first = frames.partition_point(frame => frame.tick < sprite.stroke.tick)
    expect frames[first..].first_items(2 * 20).any(frame => {
      List.filled_by(canvas.rows, row => row)[canvas.sky_rows()..].any(row => {
        brightness(frame.cells[row][column].front) - brightness(unlit[row].front) >= 3000
          or brightness(frame.cells[row][column].back) - brightness(unlit[row].back) >= 3000
      })
    })
  }
}

// Each half of each cell in the cloud's band, as rows of spots that are side by side.
fn cloud_spots(picture: [List<Seen>], canvas: Canvas) -> List<List<Color>> {
  picture[canvas.sky_rows()..].flat_map(cells => {
    [cells.map(cell => cell.front), cells.map(cell => cell.back)]
  })
}

// How far each spot's brightness is from the next one's.
fn steps(spots: [Color]) -> List<Int> {
  List.filled_by(spots.size - 1, at => (brightness(spots[at + 1]) - brightness(spots[at])).abs())
}

// Dawn begins to color the sky 22 seconds before it comes.
fn expect_storm_colors(frames: [Frame], canvas: Canvas) {
  for frame in frames {
    if frame.tick > dawn - 22 * 20 { break }
    for spots in cloud_spots(frame.cells, canvas) {
      expect spots.all(spot => {
        (spot.blue >= spot.red and spot.blue > spot.green) or spot.red == spot.green == spot.blue
      })
    }
  }
}

fn expect_whole_night(scene: Scene, palette: Palette, speed: Speed) {
  frames = play(scene, palette, speed)
  expect_every_glow(frames, scene, palette)
  expect_lit_cloud(frames, scene, palette)
  expect_storm_colors(frames, scene.night.canvas)
  if palette is not :plain { expect_every_stage(frames, palette) }
  expect frames.count(frame => frame.tick == dawn) <= 4 * 20
}

type Faster = Int where 2 <= it <= 6
type Extra = Int where 0 <= it <= 8  // Small pictures keep the test quick.

test "in any faster night, each sprite has its glow, and is crimson, violet and then pale" (
  seed: Int,
  extra_columns: Extra,
  extra_rows: Extra,
  speed: Faster,
  palette: Palette,
) {
  set_time_limit(240s)
  scene = Scene(seed, Canvas { columns: 40 + extra_columns, rows: 12 + extra_rows })
  expect_whole_night(scene, palette, speed)
}

test "at the highest speed, so do night 7's at the usual size" {
  set_time_limit(240s)
  expect_whole_night(Scene(7, usual), each(Palette.all), 6)
}

test "with 256 colors, the fastest night has no orange sparks in its cloud" {
  set_time_limit(240s)
  for frame in play(Scene(each(1, 3, 4, 5, 7), usual), :basic, 6)[..24 * 20] {
    for spots in cloud_spots(frame.cells, usual) {
      expect spots.all(spot => spot.green <= Int(spot.blue) + 30)
    }
  }
}

test "in 24-bit color, a stain that's barely there doesn't blink" {
  set_time_limit(240s)
  (seed, speed, row, column) = each((11, 1, 3, 75), (1, 5, 3, 70))
  var chars = play(Scene(seed, usual), :full, speed).map(frame => frame.cells[row][column].char)
  chars.dedup()
  expect chars.size == 2 and chars[0] == ' '
}

test "a sprite doesn't open over a dark cloud" {
  set_time_limit(240s)
  (seed, speed, palette) = each((61, 3, Palette.basic), (61, 3, :plain), (11, 6, :basic))
  scene = Scene(seed, usual)
  expect_lit_cloud(play(scene, palette, speed), scene, palette)
}

test "at any speed, however it's paused, the cloud is lit below each sprite that comes into view" (
  seed: Int,
  speed: Speed,
  palette: Palette,
  pauses: Pauses,
) {
  set_time_limit(240s)
  scene = Scene(seed, Canvas { columns: 40, rows: 12 })
  frames = play(scene, palette, speed, pauses)
  expect_lit_cloud(frames, scene, palette)
  expect_storm_colors(frames, scene.night.canvas)
}

// How much darker each spot is than the brighter of the two on its left, and of the two on its
// right.
fn holes(spots: [Color]) -> List<Int> {
  lights = spots.map(brightness)
  List.filled_by(lights.size - 4, at => {
    min(max(lights[at], lights[at + 1]), max(lights[at + 3], lights[at + 4])) - lights[at + 2]
  })
}

test "a faster night's glows have no hard edges and no holes" {
  set_time_limit(240s)
  (seed, speed) = each((7, 3), (9, 6))

  // A coarser palette has larger steps, even at speed 1.
  (palette, sharpest, deepest) = each((Palette.full, 85, 50), (:basic, 130, 90), (:plain, 120, 60))
  for frame in play(Scene(seed, usual), palette, speed) {
    for spots in cloud_spots(frame.cells, usual) {
      expect steps(spots).all(step => step <= 100 * sharpest)
      expect holes(spots).all(depth => depth <= 100 * deepest)
    }
  }
}

test "in any faster night, the cloud has no edge that's harder than it was painted" (
  seed: Int,
  speed: Faster,
  palette: Palette,
  pauses: Pauses,
) {
  set_time_limit(240s)
  canvas = Canvas { columns: 40, rows: 12 }
  scene = Scene(seed, canvas)
  var ages = Ages(), hardest = List<Int>()
  for frame in play(scene, palette, speed, pauses) {
    ages.follow(frame.tick)
    painted = cloud_spots(piped(scene.picture(frame.tick, ages), palette), canvas).flat_map(steps)
    hardest.grow_to(painted.size, 0)
    for at, step in cloud_spots(frame.cells, canvas).flat_map(steps) {
      hardest[at] = max(hardest[at], painted[at])

      // Red, green and blue fade separately, and with 256 colors a spot may be a step behind.
      expect step <= hardest[at] + if palette is :basic { 4000 } else { 1000 }
    }
  }
}

test "the program sends a terminal the very frames that these tests watch" with scenarios {
  set_time_limit(120s)
  palette = each(Palette.all)
  frames = play(Scene(7, Canvas { columns: 40, rows: 12 }), palette, 6)
  with_tool(() => {
    arguments = "{small_night_7} --speed 6 --color {palette.name}"
    process = scenarios.start_command(arguments, has_terminal: true)
    var watching = Viewer(12)
    wait_half_a_frame()
    for frame in frames[..10 * 20] {
      watching.watch_frame(process)
      expect watching.lines.map(line => viewer.read_line(line)) == frame.cells
    }
  })
}

test "a pause that holds a stain at the edge of sight doesn't make it blink" {
  frames = play(Scene(11, Canvas { columns: 40, rows: 12 }), :full, 4, [
    Pause { after: 15, is_next: true, lasts: 22 },
    Pause { after: 22, is_next: false, lasts: 1 },
    Pause { after: 28, is_next: false, lasts: 5 },
  ])

  var chars = frames.map(frame => frame.cells[2][18].char)
  chars.dedup()
  expect chars == [' ', '⣷']
}
