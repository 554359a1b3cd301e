// These tests run the real main on a simulated machine.
import server/scenarios { run_command }

fn with_tool(scene: fn()) { scenarios.run(main, autostart: false, scene) }

test "the finished painting is captioned with its seed and both clocks" with scenarios {
  with_tool(() => {
    result = run_command("--seed 7")
    lines = result.stdout.lines()
    expect result.exit_code == 0 and result.stderr == ""
    expect lines.size == 23 and lines.all(line => line.char_count() <= 80)
    expect result.stdout.contains("⣿") and not result.stdout.contains("\u{1b}")
    expect lines[21].trim() == "One Second of Red, no. 7"
    expect lines[22].trim() == "9h 11m of night, 1.006s of red"
  })
}

test "the size and the colors can be chosen" with scenarios {
  with_tool(() => {
    lines = run_command("--seed -3 --columns 40 --rows 12 --color full").stdout.lines()
    expect lines.size == 14
    expect lines[..12].all(line => line.starts_with("\u{1b}[48;2;") and line.ends_with("[0m"))
  })
}

test "an option that's out of range is refused" with scenarios {
  arguments = each("--columns 39", "--columns 501", "--rows 11", "--rows 151", "--seed red")
  with_tool(() => {
    result = run_command(arguments)
    expect result.exit_code == 2 and result.stdout == "" and result.stderr != ""
  })
}
