// These tests show a night in a window that's too small for it.
import tasks
import server/scenarios { start_command }
import ./emulator { Emulator }
import ./samples { SmallCanvas }
import ./tool { piped_lines, screen, with_tool }

// Skips to dawn in a window of this size, and returns the lines that are left in it.
fn left_at_dawn(arguments: Str, columns: Int, rows: Int) -> List<Text> {
  process = start_command("{arguments} --color plain", has_terminal: true)
  var terminal = Emulator(columns, rows)
  process.resize(columns, rows)
  terminal.type_text(process, "dawn\n")
  expect process.wait_for_exit(7s) == 0
  terminal.follow(process)
  terminal.lines()
}

type WindowColumns = Int where 1 <= it <= 100
type WindowRows = Int where 3 <= it <= 33

test "both clocks stay in view when the window shrinks" with scenarios {
  with_tool(() => {
    process = start_command("--color plain", has_terminal: true)
    _ = tasks.sleep(1s)
    process.resize(50, 18)
    _ = tasks.sleep(1s)
    clocks = screen(process)[15]
    expect clocks.size == 49 and clocks.starts_with(" 0h") and clocks.ends_with("0.000s of red")
    process.type_text("quit\r")
    expect process.wait_for_exit(1s) == 0
  })
}

test "the caption doesn't scroll the painting out of a window that's narrower" with scenarios {
  with_tool(() => {
    lines = left_at_dawn("--seed 7 --columns 100 --rows 21", 50, 24)
    expect lines[21] == " ".repeat(7) + "One Second of Red, no. 7, 100 by 21"
    expect lines[22] == " ".repeat(10) + "9h 11m of night, 1.006s of red"
  })
}

test "a long seed doesn't scroll the painting either, and is shown whole" with scenarios {
  with_tool(() => {
    arguments = "--seed -9223372036854775808 --columns 40 --rows 12"
    lines = left_at_dawn(arguments, 40, 15)
    expect lines[..12] == piped_lines(arguments)[..12]
    expect lines[12] == "   no. -9223372036854775808, 40 by 12"
    expect piped_lines(arguments)[12] == "One Second of Red, no. -9223372036854775808, 40 by 12"
  })
}

test "the title is the longest that fits the window" with scenarios {
  (columns, title) = each(
    (34, "One Second of Red, no. 7, 80 by 21"),
    (33, "         no. 7, 80 by 21"),
    (15, "no. 7, 80 by 21"),
    (14, "    no. 7"),
    (5, "no. 7"),
    (4, ""),
  )

  with_tool(() => {
    expect left_at_dawn("--seed 7 --columns 80 --rows 21", columns, 24)[21] == title
  })
}

test "any window is left with all of the painting that fits, and a caption that's true" (
  seed: Int,
  size: SmallCanvas,
  columns: WindowColumns,
  rows: WindowRows,
) with scenarios {
  set_time_limit(120s)
  with_tool(() => {
    arguments = "--seed {seed} --columns {size.columns} --rows {size.rows}"
    (lines, piped) = (left_at_dawn(arguments, columns, rows), piped_lines(arguments))
    visible = min(size.rows, rows - 3)
    for row in 0..visible {
      expect lines[row].pad_end(columns).char_list()
        == piped[row].pad_end(columns).char_list()[..columns]
    }

    // A number that was cut short would be another night's.
    (title, times) = (lines[visible], lines[visible + 1])
    sized = "no. {seed}, {size.columns} by {size.rows}"
    expect title.ends_with(if sized.size <= columns { sized } else { "no. {seed}" })
      or (title == "" and columns < "no. {seed}".size)
    expect times.trim() == piped[size.rows + 1].trim().first_bytes(columns).trim()
    expect lines[visible + 2..].all(line => line == "")
  })
}
