// These tests try the command line: seeds, sizes, colors and options. The other tests that run the
// whole program are grouped by subject, and share the helpers in tool.tests.
import tasks
import server/scenarios { CommandResult, run_command, start_command }
import ./tool { small_night_7, small_painting_7, with_tool }

const night_7_full: [u8] = embed "golden/night-7-full.txt"
const night_12_first_sprite: [u8] = embed "golden/night-12-first-sprite.txt"
const largest_seed: [u8] = embed "golden/largest-seed.txt"
const help: [u8] = embed "golden/help.txt"

test "the finished painting is captioned with its seed, its size and both clocks" with scenarios {
  with_tool(() => {
    result = run_command("--seed 7")
    lines = result.stdout.lines()
    expect result.exit_code == 0 and result.stderr == ""
    expect lines.size == 23 and lines.all(line => line.char_count() <= 80)
    expect result.stdout.contains("⣿") and not result.stdout.contains("\u{1b}")
    expect lines[21].trim() == "One Second of Red, no. 7, 80 by 21"
    expect lines[22].trim() == "9h 11m of night, 1.006s of red"
  })
}

test "a seed paints the night that it has always painted" with scenarios {
  (arguments, input, expected, stderr) = each(
    ("--seed 7 --color full", "", night_7_full, ""),
    ("--seed 7 --color plain", "", small_painting_7, ""),
    (
      "--seed 12 --color plain",
      "next\nquit\n",
      night_12_first_sprite,
      "One Second of Red, no. 12, 40 by 12\n",
    ),
  )

  with_tool(() => {
    expect run_command("{arguments} --columns 40 --rows 12", input: input)
      == CommandResult { stdout: expected.utf8_lossy(), stderr }
  })
}

test "the largest seed is painted, and a pipe gets its whole title" with scenarios {
  with_tool(() => {
    expect run_command("--seed 9223372036854775807 --columns 40 --rows 12")
      == CommandResult { stdout: largest_seed.utf8_lossy() }
  })
}

test "without a seed each night is new, and its caption's number paints it again" with scenarios {
  with_tool(() => {
    paintings = List.filled_by(3, _ => run_command("--columns 40 --rows 12").stdout)
    expect Set.of(paintings).size == 3
    for each in paintings {
      seed =
        each.lines()[12].trim().trim_prefix("One Second of Red, no. ").trim_suffix(", 40 by 12")
      expect seed.to_int() is some(number) and 0 <= number < 100_000
      expect run_command("--seed {seed} --columns 40 --rows 12").stdout == each
    }
  })
}

test "the size and the colors can be chosen" with scenarios {
  with_tool(() => {
    lines = run_command("--seed -3 --columns 40 --rows 12 --color full").stdout.lines()
    expect lines.size == 14
    expect lines[..12].all(line => line.starts_with("\u{1b}[48;2;") and line.ends_with("[0m"))
  })
}

test "a terminal gets only the colors that it has" with scenarios {
  (settings, has_full, has_basic) = each(
    ("TERM=xterm-256color COLORTERM=truecolor", true, false),
    ("TERM=xterm-256color", false, true),
    ("TERM=xterm", false, false),
    ("TERM=xterm-256color COLORTERM=truecolor NO_COLOR=1", false, false),
  )

  with_tool(() => {
    process = start_command("{settings} --columns 40 --rows 12", has_terminal: true)
    _ = tasks.sleep(100ms)
    output = process.terminal_output()
    expect output.contains("of night")
    expect (output.contains("8;2;"), output.contains("8;5;")) == (has_full, has_basic)
  })
}

test "an option that's out of range or unknown is refused by name" with scenarios {
  (others, name, value) = each(
    ("", "--columns", "39"),
    ("--seed 7", "--columns", "39"),
    ("", "--columns", "501"),
    ("", "--rows", "11"),
    ("", "--rows", "151"),
    ("--seed 7", "--rows", "151"),
    ("", "--seed", "red"),
    ("", "--seed", "9223372036854775808"),
    ("", "--color", "256"),
    ("--seed 7", "--size", "3"),
  )

  with_tool(() => {
    result = run_command("{others} {name} {value}")
    expect result.exit_code == 2 and result.stdout == "" and result.stderr.contains(name)
  })
}

test "a speed that isn't a whole number from 1 to 6 is refused by name" with scenarios {
  speed = each("0", "7", "1.5", "-1", "fast", "99999999999999999999", "")
  with_tool(() => {
    result = run_command("{small_night_7} --speed {speed}")
    expect result.exit_code == 2 and result.stdout == "" and result.stderr.contains("--speed")
  })
}

test "--help lists the options" with scenarios {
  with_tool(() => {
    expect run_command("--help") == CommandResult { stdout: help.utf8_lossy() }
  })
}
