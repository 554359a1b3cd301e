// These tests run the real main on a simulated machine.
import tasks
import server/scenarios { CommandResult, run_command, start_command }
import ./emulator { Emulator }
import ./pigment
import ./tool {
  LastLine, Session, Typed, Wait, piped_lines, screen, small_night_7, small_painting_7,
  small_title_7, type_line, wait_frames, wait_half_a_frame, with_tool,
}
import ./viewer { Viewer }

test "the finished painting is captioned with its seed, its size and both clocks" with scenarios {
  with_tool(() => {
    result = run_command("--seed 7")
    lines = result.stdout.lines()
    expect result.exit_code == 0 and result.stderr == ""
    expect lines.size == 23 and lines.all(line => line.char_count() <= 80)
    expect result.stdout.contains("⣿") and not result.stdout.contains("\u{1b}")
    expect lines[21].trim() == "One Second of Red, no. 7, 80 by 21"
    expect lines[22].trim() == "9h 11m of night, 1.006s of red"
  })
}

const night_7_full: [u8] = embed "golden/night-7-full.txt"
const night_12_first_sprite: [u8] = embed "golden/night-12-first-sprite.txt"

test "a seed paints the night that it has always painted" with scenarios {
  (arguments, input, expected, stderr) = each(
    ("--seed 7 --color full", "", night_7_full, ""),
    ("--seed 7 --color plain", "", small_painting_7, ""),
    (
      "--seed 12 --color plain",
      "next\nquit\n",
      night_12_first_sprite,
      "One Second of Red, no. 12, 40 by 12\n",
    ),
  )

  with_tool(() => {
    expect run_command("{arguments} --columns 40 --rows 12", input: input)
      == CommandResult { stdout: expected.utf8_lossy(), stderr }
  })
}

const largest_seed: [u8] = embed "golden/largest-seed.txt"

test "the largest seed is painted, and a pipe gets its whole title" with scenarios {
  with_tool(() => {
    expect run_command("--seed 9223372036854775807 --columns 40 --rows 12")
      == CommandResult { stdout: largest_seed.utf8_lossy() }
  })
}

test "without a seed each night is new, and its caption's number paints it again" with scenarios {
  with_tool(() => {
    paintings = List.filled_by(3, _ => run_command("--columns 40 --rows 12").stdout)
    expect Set.of(paintings).size == 3
    for each in paintings {
      seed =
        each.lines()[12].trim().trim_prefix("One Second of Red, no. ").trim_suffix(", 40 by 12")
      expect seed.to_int() is some(number) and 0 <= number < 100_000
      expect run_command("--seed {seed} --columns 40 --rows 12").stdout == each
    }
  })
}

test "the size and the colors can be chosen" with scenarios {
  with_tool(() => {
    lines = run_command("--seed -3 --columns 40 --rows 12 --color full").stdout.lines()
    expect lines.size == 14
    expect lines[..12].all(line => line.starts_with("\u{1b}[48;2;") and line.ends_with("[0m"))
  })
}

test "an option that's out of range or unknown is refused by name" with scenarios {
  (others, name, value) = each(
    ("", "--columns", "39"),
    ("--seed 7", "--columns", "39"),
    ("", "--columns", "501"),
    ("", "--rows", "11"),
    ("", "--rows", "151"),
    ("--seed 7", "--rows", "151"),
    ("", "--seed", "red"),
    ("", "--seed", "9223372036854775808"),
    ("", "--color", "256"),
    ("--seed 7", "--size", "3"),
  )

  with_tool(() => {
    result = run_command("{others} {name} {value}")
    expect result.exit_code == 2 and result.stdout == "" and result.stderr.contains(name)
  })
}

test "a terminal gets only the colors that it has" with scenarios {
  (settings, has_full, has_basic) = each(
    ("TERM=xterm-256color COLORTERM=truecolor", true, false),
    ("TERM=xterm-256color", false, true),
    ("TERM=xterm", false, false),
    ("TERM=xterm-256color COLORTERM=truecolor NO_COLOR=1", false, false),
  )

  with_tool(() => {
    process = start_command("{settings} --columns 40 --rows 12", has_terminal: true)
    _ = tasks.sleep(100ms)
    output = process.terminal_output()
    expect output.contains("of night")
    expect (output.contains("8;2;"), output.contains("8;5;")) == (has_full, has_basic)
  })
}

// Types each line after waiting its number of frames, and fails if any frame flickers or turns a
// clock back. The last line has to bring the dawn, and leave the painting that a pipe prints.
fn watch_closely(arguments: Str, script: [(Int, Text)]) {
  piped = piped_lines(arguments)
  rows = piped.size - 2
  process = start_command(arguments, has_terminal: true)
  var watching = Viewer(rows)
  wait_half_a_frame()
  for (frames, line) in script {
    for _ in 0..frames { watching.watch_frame(process) }
    if line == "" or line == "next" { watching.allow_for_pause() }
    process.type_text("{line}\r")
  }

  for _ in 0..7 * 20 { watching.watch_frame(process) }
  expect process.exit_code() == 0
  expect watching.clocks.0 >= 7_00 and 960 <= watching.clocks.1 <= 1040
  expect watching.trimmed_lines() == piped[..rows]
}

test "in any colors, a skip to dawn while the first sprite is open doesn't flicker" with scenarios {
  frames = each(90, 130)
  color = each(Palette.all)
  with_tool(() => watch_closely("--seed 7 --color {color.name}", [(frames, "dawn")]))
}

// A few lines to type, and the frames to wait before each. Small pictures keep the test quick.
type Script = List<(Wait, Typed)> where it.size <= 4
type Extra = Int where 0 <= it <= 8

test "in any colors, no seed, size or command brings flicker, a lost stain or a clock set back" (
  seed: Int,
  extra_columns: Extra,
  extra_rows: Extra,
  script: Script,
  last_wait: Wait,
  color: Palette,
) with scenarios {
  set_time_limit(240s)
  size = "--columns {40 + extra_columns} --rows {12 + extra_rows}"
  var lines = script.map(((wait, typed)) => (Int(wait), Text(typed.line)))
  lines.push((last_wait, "dawn"))

  // Nothing much happens in the first three seconds.
  lines[0].0 += 60
  with_tool(() => watch_closely("--seed {seed} {size} --color {color.name}", lines))
}

test "a speed that isn't a whole number from 1 to 6 is refused by name" with scenarios {
  speed = each("0", "7", "1.5", "-1", "fast", "99999999999999999999", "")
  with_tool(() => {
    result = run_command("{small_night_7} --speed {speed}")
    expect result.exit_code == 2 and result.stdout == "" and result.stderr.contains("--speed")
  })
}

const help: [u8] = embed "golden/help.txt"

test "--help lists the options" with scenarios {
  with_tool(() => {
    expect run_command("--help") == CommandResult { stdout: help.utf8_lossy() }
  })
}

test "in a pipe, the speed changes nothing" with scenarios {
  (speed, input) = each((1, ""), (6, "next\n\nquit\n"), (5, "n\nwhat\nq\n"), (3, "dawn\n"))
  with_tool(() => {
    expect run_command("{small_night_7} --speed {speed}", input: input)
      == run_command(small_night_7, input: input)
  })
}

test "the clocks reach dawn after 170 seconds divided by the speed" with scenarios {
  set_time_limit(120s)
  (speed, seconds) = each((2, 85), (3, 57), (6, 28))
  with_tool(() => {
    process = start_command("{small_night_7} --color plain --speed {speed}", has_terminal: true)
    _ = tasks.sleep(1s * seconds - 500ms)
    expect not process.terminal_output().contains("9h 11m of night")
    _ = tasks.sleep(1s)
    expect process.terminal_output().contains("9h 11m of night")
    expect process.wait_for_exit(3s) == 0
    expect screen(process)[..14] == piped_lines(small_night_7)
  })
}

test "after a pause, the night goes on at its speed" with scenarios {
  with_tool(() => {
    fast = Session(40, "--seed 7 --speed 5")
    type_line(fast.process, "")
    _ = tasks.sleep(20s)
    expect fast.note() == "paused" and fast.clocks() == " 0h 00m of night0.000s of red "
    type_line(fast.process, "")
    wait_frames(59)
    clocks = fast.clocks()

    usual = Session(40)
    wait_frames(5 * 60)
    expect usual.clocks() == clocks
  })
}

test "with --speed 1, every frame is the same as without it" with scenarios {
  color = each(Palette.all)
  with_tool(() => {
    runs = ["", "--speed 1"].map(speed => {
      start_command("{small_night_7} --color {color.name} {speed}", has_terminal: true)
    })

    wait_half_a_frame()
    for line in ["next", "", "dawn"] {
      for run in runs { run.type_text("{line}\r") }
      _ = tasks.sleep(9s)
    }

    expect runs[0].exit_code() == 0 and runs[0].terminal_output() == runs[1].terminal_output()
  })
}

test "at any speed, a skip to dawn at once fades in just as it does without one" with scenarios {
  color = each(Palette.all)
  with_tool(() => {
    runs = ["", "--speed 6"].map(speed => {
      start_command("{small_night_7} --color {color.name} {speed}", has_terminal: true)
    })

    for run in runs { run.type_text("dawn\r") }
    for run in runs { expect run.wait_for_exit(7s) == 0 }
    expect runs[0].terminal_output() == runs[1].terminal_output()
    expect not runs[1].terminal_output().contains("9h 11m of night q quits")
    expect screen(runs[1])[12..14]
      == ["   One Second of Red, no. 7, 40 by 12", "     9h 11m of night, 1.006s of red"]
  })
}

test "in any colors, the fastest night doesn't flicker, through pauses and a skip to dawn"
    with scenarios {
  set_time_limit(240s)
  color = each(Palette.all)
  with_tool(() => watch_closely("{small_night_7} --speed 6 --color {color.name}", [
    (150, "next"),
    (30, ""),
    (100, ""),
    (5, ""),
    (60, "dawn"),
  ]))
}

test "at any speed, no seed or command brings flicker, a lost stain or a clock set back" (
  seed: Int,
  speed: Speed,
  script: Script,
  last_wait: Wait,
  color: Palette,
) with scenarios {
  set_time_limit(240s)
  var lines = script.map(((wait, typed)) => (Int(wait), Text(typed.line)))
  lines.push((last_wait, "dawn"))
  arguments = "--seed {seed} --columns 40 --rows 12 --speed {speed} --color {color.name}"
  with_tool(() => watch_closely(arguments, lines))
}

// Types `next` at once, and returns the cells that were crimson in any frame. After these frames,
// the picture has to be the one that a pipe prints.
fn crimson_by_first_pause(arguments: Str, frames: Int) -> Set<(Int, Int)> {
  process = start_command(arguments, has_terminal: true)
  var watching = Viewer(12), crimson = Set<(Int, Int)>()
  process.type_text("next\r")
  wait_half_a_frame()
  for _ in 0..frames {
    watching.watch_frame(process)
    for row, line in watching.lines {
      for column, cell in viewer.read_line(line) {
        if pigment.is_crimson(cell.front) { _ = crimson.add((row, column)) }
      }
    }
  }

  expect watching.trimmed_lines() == piped_lines(arguments, "n\nq\n")[..12]
  crimson
}

test "the fastest night's sprite is as crimson as ever, and its picture catches up at a pause"
    with scenarios {
  color = each(Palette.all)
  with_tool(() => {
    arguments = "{small_night_7} --color {color.name}"
    fast = crimson_by_first_pause("{arguments} --speed 6", 6 * 20)
    if color is :full {
      expect fast.size > 20 and fast == crimson_by_first_pause(arguments, 8 * 20)
    }
  })
}

const night_11_two_sprites: [u8] = embed "golden/night-11-two-sprites.txt"

test "after quit, standard error has the whole title, and the output doesn't" with scenarios {
  with_tool(() => {
    expect run_command(small_night_7, input: "q\n") == CommandResult { stderr: small_title_7 }
    expect run_command("--seed 11 --speed 6", input: "n\nn\nq\n") == CommandResult {
      stdout: night_11_two_sprites.utf8_lossy(),
      stderr: "One Second of Red, no. 11, 80 by 21\n",
    }

    for (seed, options) in [(Int.min_value(), ""), (9, "--speed 6 --color full --save night.png")] {
      result = run_command("--seed {seed} --columns 40 --rows 12 {options}", input: "next\nquit\n")
      expect result.exit_code == 0 and result.stdout.lines().size == 14
      expect result.stderr == "One Second of Red, no. {seed}, 40 by 12\n"
    }
  })
}

test "a quit that comes after the caption gets no title" with scenarios {
  with_tool(() => {
    arguments = "--seed 61 --columns 40 --rows 12 --speed 3 --color basic"
    expect run_command(arguments, input: "dawn\nquit\n")
      == CommandResult { stdout: run_command(arguments).stdout }
  })
}

test "the title is told even if --save then fails" with scenarios {
  with_tool(() => {
    name = "red-7-40x12-0h00m.png"
    result = run_command("{small_night_7} --save {name}", input: "k\nq\n")
    expect result.exit_code == 1 and result.stdout == ""
    expect result.stderr.lines() == [
      "kept {name}",
      "One Second of Red, no. 7, 40 by 12",
      "one-second-of-red: \"{name}\": it already exists",
    ]
  })
}

test "on a terminal, the title is left below the clocks, and its number paints the night again"
    with scenarios {
  ending = each(LastLine.quit, :interrupt)
  with_tool(() => {
    process = start_command("--color plain", has_terminal: true)
    var terminal = Emulator(80, 24)
    terminal.type_text(process, "next\n")
    _ = tasks.sleep(10s)
    terminal.type_text(process, ending.typed)
    if ending is :interrupt { process.signal(:int) }
    expect process.wait_for_exit(1s) == ending.exit_code
    terminal.follow(process)

    lines = terminal.lines()
    seed = lines[22].trim_prefix("One Second of Red, no. ").trim_suffix(", 80 by 21")
    expect lines[22] == "One Second of Red, no. {seed}, 80 by 21" and lines[23] == ""
    expect lines[..22]
      == piped_lines("--seed {seed}", "n\nq\n")[..22].map(line => { Text(line.trim_end()) })
  })
}

table Output | settings: Str | has_terminal: Bool {
  terminal   | ""            | true
  dumb       | "TERM=dumb"   | true
  pipe       | ""            | false
}

type Word = next | keep | dawn | dusk
type Words = List<(Word, Wait)> where it.size <= 3

test "however a night ends, it gives its title just once, in its caption or on standard error" (
  seed: Int?,
  words: Words,
  is_disk_full: Bool,
) with scenarios {
  set_time_limit(240s)
  (output, ending) = (each(Output.all), each(LastLine.all))
  with_tool(() => {
    size = "--columns 41 --rows 12 --color plain"
    chosen = if seed is some(number) { "--seed {number}" } else { "" }
    process = start_command(
      "{output.settings} {chosen} {size} --save night.png",
      has_terminal: output.has_terminal,
    )

    if is_disk_full {
      scenarios.main_host().edit_disk(disk => { disk.free_bytes = 1000 })
    }

    wait_frames(1)
    for (word, frames) in words {
      process.type_text("{word.name}\n")
      wait_frames(frames + 1)
    }

    if ending is :interrupt { process.signal(:int) } else { process.type_text(ending.typed) }
    expect process.wait_for_exit(7s) is not none
    titles = process.stderr().lines().filter(line => line.contains("One Second of Red"))
    if process.stdout().contains(" of night, ") {
      expect titles.is_empty()
      return
    }

    expect titles.size == 1
    told = titles[0].trim_prefix("One Second of Red, no. ").trim_suffix(", 41 by 12")
    expect titles[0] == "One Second of Red, no. {told}, 41 by 12"
    expect told.to_int() is some(number) and number == (seed else number)
  })
}
