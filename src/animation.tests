import random
import ./display { Display, Window, rows_below_picture }
import ./playhead { Command, Playhead }
import ./replay
import ./rig { Rig }
import ./samples { SmallCanvas, scene_of, smallest, usual }
import ./viewer { Viewer }

type Wait = Int where 0 <= it <= 60
type Commands = List<(Wait, Command)> where it.size <= 4

test "whatever is typed, a night's frames are those of the plain model" (
  seed: Int,
  speed: Speed,
  palette: Palette,
  commands: Commands,
) {
  set_time_limit(120s)
  scene = Scene(seed, smallest)
  window = Window { columns: 40, rows: 15 }
  var animation = Animation(scene, palette, speed), display = Display(40, 12, window)
  var rig = Rig(scene.picture(0), palette, window, speed), ages = Ages()
  var head = Playhead(speed)
  script = commands.map(((wait, command)) => (Int(wait), command))
  for (frames, command) in script + [(60, :dawn), (7 * 20, :quit)] {
    for _ in 0..frames {
      if speed > 1 and rig.linger is none and scene.night.strokes[0].tick <= head.tick < dawn {
        rig.linger = Linger(scene.night.canvas, palette)
      }

      ages.follow(head.tick)
      painted = scene.picture(head.tick, ages)
      expected = rig.frame(painted, if head.tick == dawn { 4 } else { 20 }, "", window)

      animation.follow(scene, head.tick)
      expect display.frame(animation.steady, "", window) == expected
      expect animation.is_finished == (head.tick == dawn and rig.has_reached(painted))
      head.advance()
    }

    _ = head.obey(command, scene.night)
  }

  expect animation.is_finished
}

// Long enough for a sprite's whole life, and for the next one to open.
type StretchFrames = Int where 130 <= it <= 260

test "any stretch of any night plays and then skips to dawn, with no flicker or lost stain" (
  seed: Int,
  size: SmallCanvas,
  palette: Palette,
  frames: StretchFrames,
) {
  set_time_limit(240s)
  scene = scene_of(seed, size)
  window = Window { columns: size.columns, rows: size.rows + rows_below_picture }

  // A drawn number would lean toward dusk, and this has to reach all of the night.
  var rng = random.stream(seed, frames)
  start = rng.below(dawn - frames)
  (first, painting) = (scene.picture(start), scene.picture(dawn))
  var animation = Animation { faded: first, linger: none, steady: Steady(first, palette) }
  for tick in 0..start { animation.ages.follow(tick) }

  var display = Display(size.columns, size.rows, window), watching = Viewer(size.rows)
  for tick in start..start + frames {
    animation.follow(scene, tick)
    watching.see(display.frame(animation.steady, "", window))
    expect animation.faded == scene.picture(tick)
  }

  for _ in 0..7 * 20 {
    animation.follow(scene, dawn)
    watching.see(display.frame(animation.steady, "", window))
    if animation.is_finished { break }
  }

  expect watching.trimmed_lines() == samples.printed(painting, palette)
}

test "night 7 plays until dawn with no flicker, and no stain vanishes" {
  set_time_limit(240s)
  frames = replay.play(Scene(7, usual), each(:full, :plain), speed: 1)
  expect frames.size > dawn
}

test "with 256 colors, night 7 plays until dawn with no flicker, and its cloud isn't gray" {
  set_time_limit(240s)
  scene = Scene(7, usual)
  for frame in replay.play(scene, :basic, speed: 1) {
    cloud = viewer.cloud_colors(frame.cells, scene.picture(frame.tick))
    expect 2 * cloud.count(viewer.is_blue_or_violet) > cloud.size
  }
}

test "with 256 colors, the dots of night 7's first sprite stay once they've appeared" {
  set_time_limit(240s)
  var stained = Set<(Int, Int)>()
  for frame in replay.play(Scene(7, usual), :basic, speed: 1)[..300] {
    for row, cells in frame.cells {
      for column, cell in cells {
        if cell.has_dots() { _ = stained.add((row, column)) }
        expect cell.has_dots() == stained.has((row, column))
      }
    }
  }

  expect stained.size > 50
}
