// These tests have the viewer watch every frame that the program sends, while commands are typed.
import server/scenarios { start_command }
import ./picture { Palette }
import ./playhead { Speed }
import ./tool { Typed, Wait, piped_lines, small_night_7, wait_half_a_frame, with_tool }
import ./viewer { Viewer }

// A few lines to type, and the frames to wait before each.
type Script = List<(Wait, Typed)> where it.size <= 4
type Extra = Int where 0 <= it <= 8  // Small pictures keep the test quick.

// Types each line after waiting its number of frames, and fails if any frame flickers or turns a
// clock back. The last line has to bring the dawn, and leave the painting that a pipe prints.
fn watch_closely(arguments: Str, script: [(Int, Text)]) {
  piped = piped_lines(arguments)
  rows = piped.size - 2
  process = start_command(arguments, has_terminal: true)
  var watching = Viewer(rows)
  wait_half_a_frame()
  for (frames, line) in script {
    for _ in 0..frames { watching.watch_frame(process) }
    if line == "" or line == "next" { watching.allow_for_pause() }
    process.type_text("{line}\r")
  }

  for _ in 0..7 * 20 { watching.watch_frame(process) }
  expect process.exit_code() == 0
  expect watching.clocks.0 >= 7_00 and 960 <= watching.clocks.1 <= 1040
  expect watching.trimmed_lines() == piped[..rows]
}

test "in any colors, a skip to dawn while the first sprite is open doesn't flicker" with scenarios {
  frames = each(90, 130)
  color = each(Palette.all)
  with_tool(() => watch_closely("--seed 7 --color {color.name}", [(frames, "dawn")]))
}

test "in any colors, the fastest night doesn't flicker, through pauses and a skip to dawn"
    with scenarios {
  set_time_limit(240s)
  color = each(Palette.all)
  with_tool(() => watch_closely("{small_night_7} --speed 6 --color {color.name}", [
    (150, "next"),
    (30, ""),
    (100, ""),
    (5, ""),
    (60, "dawn"),
  ]))
}

test "no seed, size, speed, colors or command brings flicker, a lost stain or a clock set back" (
  seed: Int,
  extra_columns: Extra,
  extra_rows: Extra,
  any_speed: Speed,
  color: Palette,
  script: Script,
  last_wait: Wait,
) with scenarios {
  set_time_limit(240s)

  // Every draw is also tried at the usual speed, where little happens in the first three seconds.
  (speed, first_wait) = each((any_speed, 0), (1, 60))
  var lines = script.map(((wait, typed)) => (Int(wait), Text(typed.line)))
  lines.push((last_wait, "dawn"))
  lines[0].0 += first_wait

  size = "--columns {40 + extra_columns} --rows {12 + extra_rows}"
  arguments = "--seed {seed} {size} --speed {speed} --color {color.name}"
  with_tool(() => watch_closely(arguments, lines))
}
