// These tests run the real main on a simulated machine, and look at the files that it leaves.
import tasks
import server/scenarios {
  CommandResult, HostProcess, main_host, read_file, read_file_bytes, run_command, start_command,
  write_file,
}
import ./image { read_caption }
import ./picture { Palette }
import ./png { Pixels }
import ./tool {
  piped_lines, screen, small_night_7, small_painting_7, small_title_7, type_line, wait_frames,
  watch, watch_twice, with_tool,
}
import ./watercolor { expect_dots, printed_dots }

const first_bloom = "red-7-40x12-0h24m.png"

fn file_names() -> List<Text> { main_host().edit_disk(disk => disk.files.keys()).sorted() }

fn bytes_of(name: Str) -> List<u8> { read_file_bytes(name) else panic("{name} wasn't written") }

fn pixels_of(name: Str) -> Pixels { png.decode(bytes_of(name)) }

// Fails unless the image has the dots of the last small picture that this input prints.
fn expect_picture(name: Str, input: Str) {
  lines = piped_lines("{small_night_7} --color full", input)
  (pixels, dots) = (pixels_of(name), printed_dots(lines.last_items(14)[..12]))
  expect pixels.size == 240 and pixels[0].size == 320 and dots.size > 0
  expect_dots(pixels, dots)
}

// What's between the clocks, under a picture of 80 by 21.
fn note(process: HostProcess) -> Text { screen(process)[21][16..66].trim() }

// The picture's lines that have been sent so far, without those that only print a row again.
fn changes(process: HostProcess) -> List<(Text, Text)> {
  var shown = Map<Text, Text>(), changed = List<(Text, Text)>()
  for frame in process.terminal_output().split_text("\u{1b}7").list()[1..] {
    for printed in frame.cut_text("\u{1b}8").0.lines() {
      (row, some(line)) = printed.cut('H') else panic("a line has a row")
      if line.contains("of night") or shown.get(row) == line { continue }
      shown[row] = line
      changed.push((row, line))
    }
  }

  changed
}

test "--save writes the finished painting, and won't write over it" with scenarios {
  with_tool(() => {
    expect run_command("{small_night_7} --save night.png")
      == CommandResult { stdout: small_painting_7.utf8_lossy() }
    expect_picture("night.png", "")
    expect read_caption(pixels_of("night.png"))
      == ("One Second of Red, no. 7, 40 by 12", "9h 11m of night, 1.006s of red")

    first = bytes_of("night.png")
    expect run_command("--seed 12 --columns 40 --rows 12 --save night.png") == CommandResult {
      exit_code: 2,
      stderr: "one-second-of-red: \"night.png\": it already exists\n",
    }

    expect file_names() == ["night.png"] and bytes_of("night.png") == first
  })
}

test "after quit, --save writes that moment, whatever the colors" with scenarios {
  with_tool(() => {
    for color in Palette.all {
      arguments = "{small_night_7} --color {color.name} --save {color.name}.png"
      expect run_command(arguments, input: "next\nquit\n").exit_code == 0
      expect bytes_of("{color.name}.png") == bytes_of("full.png")
    }

    expect_picture("full.png", "next\nquit\n")
    expect read_caption(pixels_of("full.png")).1 == "0h 24m of night, 0.167s of red"
  })
}

test "an image's title gives way to a long seed" with scenarios {
  with_tool(() => {
    arguments = "--seed -9223372036854775808 --columns 40 --rows 12 --save long.png"
    expect run_command(arguments, input: "dawn\n").exit_code == 0
    expect read_caption(pixels_of("long.png")).0 == "no. -9223372036854775808, 40 by 12"
  })
}

test "--save refuses a name that's taken or has no folder, before painting anything"
    with scenarios {
  name = each("nowhere/night.png", "nowhere/", "folder", "folder/mine", "folder/mine/night.png")
  has_terminal = each(false, true)
  with_tool(() => {
    write_file("folder/mine", "mine")
    result = run_command("{small_night_7} --save {name}", has_terminal: has_terminal)
    expect result.exit_code == 2 and result.stderr.contains(name)
    expect result.stdout.replace("\r", "").trim_suffix(result.stderr) == ""
    expect file_names() == ["folder/mine"] and read_file("folder/mine") == "mine"
  })
}

test "if the disk is full, the painting is printed, and --save leaves nothing" with scenarios {
  with_tool(() => {
    main_host().edit_disk(disk => { disk.free_bytes = 1000 })
    result = run_command("{small_night_7} --save night.png")
    expect result.exit_code == 1 and result.stdout == small_painting_7.utf8_lossy()
    expect result.stderr == "one-second-of-red: \"night.png\": the disk is full\n"
    expect file_names().is_empty()
  })
}

test "on a terminal, --save writes what it does in a pipe" with scenarios {
  ending = each("dawn", "quit")
  with_tool(() => {
    process = watch("{small_night_7} --save live.png")
    process.type_text("next\r")
    _ = tasks.sleep(10s)
    process.type_text("{ending}\r")
    expect process.wait_for_exit(7s) == 0
    _ = run_command("{small_night_7} --save piped.png", input: "next\n{ending}\n")
    expect bytes_of("live.png") == bytes_of("piped.png")
  })
}

test "a file that appears during the night is left alone, and named after the caption"
    with scenarios {
  with_tool(() => {
    process = watch("--seed 7 --save night.png")
    write_file("night.png", "mine")
    process.type_text("dawn\r")
    expect process.wait_for_exit(7s) == 1
    expect process.terminal_output()
      .replace("\r", "")
      .ends_with(
        "9h 11m of night, 1.006s of red\none-second-of-red: \"night.png\": it already exists\n"
      )
    expect file_names() == ["night.png"] and read_file("night.png") == "mine"
  })
}

test "a window that has shrunk shortens the caption's title, and not the image" with scenarios {
  with_tool(() => {
    process = watch("--seed 7 --save night.png")
    process.resize(30, 24)
    process.type_text("dawn\r")
    expect process.wait_for_exit(7s) == 0
    expect screen(process).any(line => line.trim() == "no. 7, 80 by 21")
    pixels = pixels_of("night.png")
    expect (pixels[0].size, pixels.size) == (640, 384)
    expect read_caption(pixels).0 == "One Second of Red, no. 7, 80 by 21"
  })
}

test "Ctrl-C saves nothing, even while the painting fades to dawn" with scenarios {
  (has_terminal, typed) = each((false, "next\n"), (true, "next\r"), (true, "dawn\r"))
  with_tool(() => {
    process = start_command("{small_night_7} --save night.png", has_terminal: has_terminal)
    process.type_text(typed)
    _ = tasks.sleep(1s)
    process.signal(:int)
    expect process.wait_for_exit(1s) == 130 and file_names().is_empty()
  })
}

test "of two runs that save to one name, one wins and the other says that it failed"
    with scenarios {
  with_tool(() => {
    runs =
      [7, 12].map(seed => start_command("--seed {seed} --columns 40 --rows 12 --save night.png"))
    _ = tasks.sleep(1s)
    for run in runs { run.close_input() }
    codes = runs.map(run => run.wait_for_exit(5s) else panic("it has ended"))
    expect codes.sorted() == [0, 1] and file_names() == ["night.png"]
    expect read_caption(pixels_of("night.png")).0
      .contains(if codes[0] == 0 { "no. 7," } else { "no. 12," })
  })
}

test "a kill, a power cut or a failing disk never leaves part of an image under its name"
    with scenarios {
  set_time_limit(240s)
  with_tool(() => scenarios.check_all_or_nothing("{small_night_7} --save night.png", input: "q\n"))
}

test "keep prints only its file's name, and writes what --save does at that moment" with scenarios {
  with_tool(() => {
    stdout = run_command(small_night_7, input: "next\nquit\n").stdout
    expect run_command("{small_night_7} --save first.png", input: "next\nkeep\nquit\n")
      == CommandResult { stdout, stderr: "kept {first_bloom}\n{small_title_7}" }
    expect_picture(first_bloom, "next\nquit\n")
    expect file_names() == ["first.png", first_bloom]
    expect bytes_of("first.png") == bytes_of(first_bloom)
  })
}

test "keep takes the first free name, and doesn't move the night" with scenarios {
  with_tool(() => {
    write_file(first_bloom, "mine\n")
    write_file("red-7-40x12-0h24m-2.png", "")
    write_file("red-7-40x12-0h24m-4.png", "")
    _ = run_command("{small_night_7} --save first.png", input: "n\nq\n")
    result = run_command("{small_night_7} --color basic", input: "n\n K \nn\nq\n")
    expect result.exit_code == 0
      and result.stderr == "kept red-7-40x12-0h24m-3.png\n{small_title_7}"
    expect result.stdout == run_command("{small_night_7} --color basic", input: "n\nn\nq\n").stdout
    expect read_file(first_bloom) == "mine\n" and read_file("red-7-40x12-0h24m-2.png") == ""
    expect bytes_of("red-7-40x12-0h24m-3.png") == bytes_of("first.png")
  })
}

test "before any picture is printed, keep writes the dusk" with scenarios {
  with_tool(() => {
    (first, second) = ("red-7-40x12-0h00m.png", "red-7-40x12-0h00m-2.png")
    expect run_command(small_night_7, input: "k\nk\nq\n")
      == CommandResult { stderr: "kept {first}\nkept {second}\n{small_title_7}" }
    expect bytes_of(first) == bytes_of(second)
    expect read_caption(pixels_of(first)).1 == "0h 00m of night, 0.000s of red"
  })
}

test "nothing is written without keep or --save" with scenarios {
  input = each("keep it\nq\n", "n\ndawn\nkeep\n", "k" + " ".repeat(1000))
  with_tool(() => {
    expect run_command(small_night_7, input: input).exit_code == 0 and file_names().is_empty()
  })
}

test "two runs that keep the same moment at once each get a file" with scenarios {
  set_time_limit(240s)
  with_tool(() => {
    scenarios.check_concurrent(
      small_night_7,
      small_night_7,
      first_input: "k\nq\n",
      second_input: "k\nq\n",
    )
  })
}

test "in a pipe, a failed keep is reported at once, and the night goes on to end with 1"
    with scenarios {
  with_tool(() => {
    process = start_command(small_night_7)
    main_host().edit_disk(disk => { disk.free_bytes = 1000 })
    process.type_text("n\nk\n")
    _ = tasks.sleep(1s)
    failure = "one-second-of-red: \"./{first_bloom}\": the disk is full\n"
    expect process.stderr() == failure and file_names().is_empty()

    main_host().edit_disk(disk => { disk.free_bytes = 1_000_000 })
    process.type_text("k\nd\n")
    expect process.wait_for_exit(1s) == 1 and process.stderr() == "{failure}kept {first_bloom}\n"
    expect process.stdout() == run_command(small_night_7, input: "n\nd\n").stdout
  })
}

test "on a terminal, keep names its file for 100 frames, and a pause stays a pause" with scenarios {
  with_tool(() => {
    process = watch("--seed 7")
    expect note(process) == "Enter pauses; or type next, keep, dawn or quit"
    type_line(process, "next")
    _ = tasks.sleep(10s)
    paused = screen(process)
    type_line(process, "k")
    wait_frames(99)
    expect note(process) == "kept red-7-80x21-0h24m.png"
    wait_frames(1)
    expect note(process) == "paused: Enter, next, keep, dawn or quit"
    expect screen(process) == paused
  })
}

test "in any colors, a terminal keeps the same bytes as a pipe" with scenarios {
  color = each(Palette.all)
  with_tool(() => {
    process = start_command("--seed 7 --color {color.name}", has_terminal: true)
    type_line(process, "next")
    _ = tasks.sleep(10s)
    type_line(process, "k")
    _ = run_command("--seed 7", input: "next\nkeep\nquit\n")
    expect bytes_of("red-7-80x21-0h24m.png") == bytes_of("red-7-80x21-0h24m-2.png")
  })
}

test "the latest hint replaces any other, and a command ends it" with scenarios {
  with_tool(() => {
    process = watch("--seed 7")
    for (line, start) in [
      ("what", "try"),
      ("k", "kept"),
      ("what", "try"),
      ("k", "kept"),
      ("", "paused"),
    ] {
      type_line(process, line)
      expect note(process).starts_with(start)
    }
  })
}

test "a slow keep skips no frame, has the moment on the clocks, and lets next stop at its sprite"
    with scenarios {
  with_tool(() => {
    (keeping, left_alone) = watch_twice(small_night_7)
    for process in [keeping, left_alone] { type_line(process, "next") }
    _ = tasks.sleep(5s)
    expect screen(keeping)[12] == " 0h 16m of night q quits  0.066s of red"
    scenarios.set_disk_fault(:slow(1s))
    type_line(keeping, "k")
    _ = tasks.sleep(20s)
    expect changes(keeping) == changes(left_alone) and screen(keeping) == screen(left_alone)
    expect read_caption(pixels_of("red-7-40x12-0h16m.png")).1 == "0h 16m of night, 0.066s of red"
  })
}

test "while the terminal is still fading to dawn, keep writes the finished painting"
    with scenarios {
  with_tool(() => {
    process = watch("{small_night_7} --save night.png")
    type_line(process, "dawn")
    type_line(process, "k")
    expect process.wait_for_exit(7s) == 0
    expect bytes_of("red-7-40x12-9h11m.png") == bytes_of("night.png")
  })
}

test "on a terminal, a failed keep is noted in the margin, and explained after the last picture"
    with scenarios {
  (ending, exit_code) = each(("dawn", 1), ("quit", 1), ("^C", 130))
  with_tool(() => {
    process = watch("--seed 7")
    main_host().edit_disk(disk => { disk.free_bytes = 1000 })
    type_line(process, "k")
    expect note(process) == "not kept"
    _ = tasks.sleep(6s)
    expect screen(process)[21].starts_with(" 0h 19m")
      and not process.terminal_output().contains("png")
    if ending == "^C" { process.signal(:int) } else { type_line(process, ending) }
    expect process.wait_for_exit(7s) == exit_code and file_names().is_empty()
    (before, last) = process.terminal_output().trim_end().cut_last('\n')
    told = if ending == "dawn" { "" } else { " \nOne Second of Red, no. 7, 80 by 21" }
    expect before.replace("\r", "").ends_with("s of red{told}")
    expect last == "one-second-of-red: \"./red-7-80x21-0h00m.png\": the disk is full"
  })
}

test "Ctrl-C in the middle of a write leaves no file, not even a hidden one" with scenarios {
  (has_terminal, typed, reported) = each(
    (false, "k\n", "one-second-of-red: \"./red-7-40x12-0h00m.png\": it was stopped\n"),
    (false, "q\n", "one-second-of-red: \"night.png\": it was stopped\n"),
    (true, "k\r", ""),
    (true, "q\r", "one-second-of-red: \"night.png\": it was stopped\n"),
  )

  with_tool(() => {
    scenarios.set_disk_fault(:slow(1s))
    process = start_command("{small_night_7} --save night.png", has_terminal: has_terminal)
    process.type_text(typed)
    expect scenarios.becomes_true(1s, () => not file_names().is_empty())
    process.signal(:int)
    expect process.wait_for_exit(5s) == 130 and file_names().is_empty()
    expect process.stderr() == small_title_7 + reported
  })
}

test "in a pipe, the speed changes neither an image nor its name" with scenarios {
  with_tool(() => {
    _ = run_command("{small_night_7} --save usual.png", input: "n\nk\ndawn\n")
    expect run_command("{small_night_7} --speed 5", input: "n\nk\nq\n").stderr
      == "kept red-7-40x12-0h24m-2.png\n{small_title_7}"
    expect bytes_of("red-7-40x12-0h24m-2.png") == bytes_of(first_bloom)
    expect run_command("{small_night_7} --save night.png --speed 3", input: "dawn\n").exit_code == 0
    expect bytes_of("night.png") == bytes_of("usual.png")
  })
}

test "with a speed that's refused, --save makes no file" with scenarios {
  with_tool(() => {
    result = run_command("{small_night_7} --save night.png --speed 7")
    expect result.exit_code == 2 and result.stdout == "" and result.stderr.contains("--speed")
    expect file_names().is_empty()
  })
}

test "at any speed, next pauses sooner at the same moment, and the same images are written"
    with scenarios {
  speed = each(2..=6)
  with_tool(() => {
    process = watch("{small_night_7} --speed {speed} --save live.png")
    type_line(process, "next")
    _ = tasks.sleep(7s / speed)
    expect screen(process)[12].contains("q quits")
    _ = tasks.sleep(1s / speed)
    expect screen(process)[12] == " 0h 24m of night  paused  0.167s of red"

    type_line(process, "k")
    wait_frames(99)
    expect screen(process)[12] == " 0h 24m of night   kept   0.167s of red"
    wait_frames(1)
    expect screen(process)[12] == " 0h 24m of night  paused  0.167s of red"
    expect file_names() == [first_bloom]

    type_line(process, "dawn")
    expect process.wait_for_exit(7s) == 0
    _ = run_command("{small_night_7} --save piped.png", input: "n\nk\ndawn\n")
    expect bytes_of(first_bloom) == bytes_of("red-7-40x12-0h24m-2.png")
    expect bytes_of("live.png") == bytes_of("piped.png")
  })
}
