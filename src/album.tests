// These tests run the real main on a simulated machine, and look at the files that it leaves.
import tasks
import server/scenarios {
  CommandResult, HostProcess, main_host, read_file, read_file_bytes, run_command, start_command,
  write_file,
}
import ./emulator { Emulator }
import ./image { read_caption }
import ./main
import ./picture { Palette }
import ./png { Pixels }
import ./watercolor { expect_dots, printed_dots }

fn with_tool(scene: fn()) { scenarios.run(main.main, autostart: false, scene) }

const small = "--seed 7 --columns 40 --rows 12"
const night_7_plain: [u8] = embed "golden/night-7-plain.txt"

fn file_names() -> List<Text> { main_host().edit_disk(disk => disk.files.keys()).sorted() }

fn bytes_of(name: Str) -> List<u8> { read_file_bytes(name) else panic("{name} wasn't written") }

fn pixels_of(name: Str) -> Pixels { png.decode(bytes_of(name)) }

// Fails unless the image has the dots of the last small picture that this input prints.
fn expect_picture(name: Str, input: Str) {
  lines = run_command("{small} --color full", input: input).stdout.lines().map(line => Text(line))
  (pixels, dots) = (pixels_of(name), printed_dots(lines.last_items(14)[..12]))
  expect pixels.size == 240 and pixels[0].size == 320 and dots.size > 0
  expect_dots(pixels, dots)
}

test "--save writes the finished painting, and won't write over it" with scenarios {
  with_tool(() => {
    expect run_command("{small} --save night.png")
      == CommandResult { stdout: night_7_plain.utf8_lossy() }
    expect_picture("night.png", "")
    expect read_caption(pixels_of("night.png"))
      == ("One Second of Red, no. 7, 40 by 12", "9h 11m of night, 1.006s of red")

    first = bytes_of("night.png")
    expect run_command("--seed 12 --columns 40 --rows 12 --save night.png") == CommandResult {
      exit_code: 2,
      stderr: "one-second-of-red: \"night.png\": it already exists\n",
    }

    expect file_names() == ["night.png"] and bytes_of("night.png") == first
  })
}

test "after quit, --save writes that moment, whatever the colors" with scenarios {
  with_tool(() => {
    for color in Palette.all {
      arguments = "{small} --color {color.name} --save {color.name}.png"
      expect run_command(arguments, input: "next\nquit\n").exit_code == 0
      expect bytes_of("{color.name}.png") == bytes_of("full.png")
    }

    expect_picture("full.png", "next\nquit\n")
    expect read_caption(pixels_of("full.png")).1 == "0h 24m of night, 0.167s of red"
  })
}

test "an image's title gives way to a long seed" with scenarios {
  with_tool(() => {
    arguments = "--seed -9223372036854775808 --columns 40 --rows 12 --save long.png"
    expect run_command(arguments, input: "dawn\n").exit_code == 0
    expect read_caption(pixels_of("long.png")).0 == "no. -9223372036854775808, 40 by 12"
  })
}

test "--save refuses a name that's taken or has no folder, before painting anything"
    with scenarios {
  name = each("nowhere/night.png", "nowhere/", "folder", "folder/mine", "folder/mine/night.png")
  has_terminal = each(false, true)
  with_tool(() => {
    write_file("folder/mine", "mine")
    result = run_command("{small} --save {name}", has_terminal: has_terminal)
    expect result.exit_code == 2 and result.stderr.contains(name)
    expect result.stdout.replace("\r", "").trim_suffix(result.stderr) == ""
    expect file_names() == ["folder/mine"] and read_file("folder/mine") == "mine"
  })
}

test "if the disk is full, the painting is printed, and --save leaves nothing" with scenarios {
  with_tool(() => {
    main_host().edit_disk(disk => { disk.free_bytes = 1000 })
    result = run_command("{small} --save night.png")
    expect result.exit_code == 1 and result.stdout == night_7_plain.utf8_lossy()
    expect result.stderr == "one-second-of-red: \"night.png\": the disk is full\n"
    expect file_names().is_empty()
  })
}

fn watch(arguments: Str) -> HostProcess {
  process = start_command("{arguments} --color plain", has_terminal: true)
  _ = tasks.sleep(25ms)  // This is halfway between two frames.
  process
}

fn screen(process: HostProcess, columns: Int = 80) -> List<Text> {
  var terminal = Emulator(columns, 24)
  terminal.follow(process)
  terminal.lines()
}

test "on a terminal, --save writes what it does in a pipe" with scenarios {
  ending = each("dawn", "quit")
  with_tool(() => {
    process = watch("{small} --save live.png")
    process.type_text("next\r")
    _ = tasks.sleep(10s)
    process.type_text("{ending}\r")
    expect process.wait_for_exit(7s) == 0
    _ = run_command("{small} --save piped.png", input: "next\n{ending}\n")
    expect bytes_of("live.png") == bytes_of("piped.png")
  })
}

test "a file that appears during the night is left alone, and named after the caption"
    with scenarios {
  with_tool(() => {
    process = watch("--seed 7 --save night.png")
    write_file("night.png", "mine")
    process.type_text("dawn\r")
    expect process.wait_for_exit(7s) == 1
    expect process.terminal_output()
      .replace("\r", "")
      .ends_with(
        "9h 11m of night, 1.006s of red\none-second-of-red: \"night.png\": it already exists\n"
      )
    expect file_names() == ["night.png"] and read_file("night.png") == "mine"
  })
}

test "a window that has shrunk shortens the caption's title, and not the image" with scenarios {
  with_tool(() => {
    process = watch("--seed 7 --save night.png")
    process.resize(30, 24)
    process.type_text("dawn\r")
    expect process.wait_for_exit(7s) == 0
    expect screen(process).any(line => line.trim() == "no. 7, 80 by 21")
    pixels = pixels_of("night.png")
    expect (pixels[0].size, pixels.size) == (640, 384)
    expect read_caption(pixels).0 == "One Second of Red, no. 7, 80 by 21"
  })
}

test "Ctrl-C saves nothing, even while the painting fades to dawn" with scenarios {
  (has_terminal, typed) = each((false, "next\n"), (true, "next\r"), (true, "dawn\r"))
  with_tool(() => {
    process = start_command("{small} --save night.png", has_terminal: has_terminal)
    process.type_text(typed)
    _ = tasks.sleep(1s)
    process.signal(:int)
    expect process.wait_for_exit(1s) == 130 and file_names().is_empty()
  })
}

test "of two runs that save to one name, one wins and the other says that it failed"
    with scenarios {
  with_tool(() => {
    runs =
      [7, 12].map(seed => start_command("--seed {seed} --columns 40 --rows 12 --save night.png"))
    _ = tasks.sleep(1s)
    for run in runs { run.close_input() }
    codes = runs.map(run => run.wait_for_exit(5s) else panic("it has ended"))
    expect codes.sorted() == [0, 1] and file_names() == ["night.png"]
    expect read_caption(pixels_of("night.png")).0
      .contains(if codes[0] == 0 { "no. 7," } else { "no. 12," })
  })
}

test "a kill, a power cut or a failing disk never leaves part of an image under its name"
    with scenarios {
  set_time_limit(240s)
  with_tool(() => scenarios.check_all_or_nothing("{small} --save night.png", input: "q\n"))
}
