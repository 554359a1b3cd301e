// These tests run the real main on a simulated machine.
import server/scenarios { CommandResult, run_command }

fn with_tool(scene: fn()) { scenarios.run(main, autostart: false, scene) }

test "the finished painting is captioned with its seed and both clocks" with scenarios {
  with_tool(() => {
    result = run_command("--seed 7")
    lines = result.stdout.lines()
    expect result.exit_code == 0 and result.stderr == ""
    expect lines.size == 23 and lines.all(line => line.char_count() <= 80)
    expect result.stdout.contains("⣿") and not result.stdout.contains("\u{1b}")
    expect lines[21].trim() == "One Second of Red, no. 7"
    expect lines[22].trim() == "9h 11m of night, 1.006s of red"
  })
}

test "the size and the colors can be chosen" with scenarios {
  with_tool(() => {
    lines = run_command("--seed -3 --columns 40 --rows 12 --color full").stdout.lines()
    expect lines.size == 14
    expect lines[..12].all(line => line.starts_with("\u{1b}[48;2;") and line.ends_with("[0m"))
  })
}

test "an option that's out of range is refused" with scenarios {
  arguments = each("--columns 39", "--columns 501", "--rows 11", "--rows 151", "--seed red")
  with_tool(() => {
    result = run_command(arguments)
    expect result.exit_code == 2 and result.stdout == "" and result.stderr != ""
  })
}

test "through a pipe, each line shows the next sprite, and the painting is the same"
    with scenarios {
  with_tool(() => {
    lines = run_command("--seed 7", input: "\nnext\n").stdout.lines()
    expect lines.size == 3 * 23
    expect lines[21] == " 0h 24m of night" + " ".repeat(50) + "0.155s of red "
    expect lines[44] > lines[21]
    expect lines[46..] == run_command("--seed 7").stdout.lines()
  })
}

test "dawn comes after the last sprite, and the rest of the input is left alone" with scenarios {
  with_tool(() => {
    result = run_command("--seed 7", input: "\n".repeat(40) + "nonsense\n")
    sprites = Scene(7, Canvas { columns: 80, rows: 21 }).night.sprites
    expect result.stdout.lines().size == (sprites.size + 1) * 23 and result.stderr == ""
  })
}

test "an unknown command gets a hint, and quit prints nothing" with scenarios {
  with_tool(() => {
    expect run_command("", input: "dusk\nquit\n")
      == CommandResult { stderr: "That isn't a command: try Enter, next, dawn or quit.\n" }
  })
}
