// These tests type on a terminal that echoes, which can scroll the picture or land in it.
import tasks
import server/scenarios { start_command }
import ./emulator { Emulator }
import ./tool { FittingColumns, LastLine, piped_lines, with_tool }

// Whole lines that arrive together, as in a paste. None of them ends the night.
data Paste { wait_ms: PasteWait, lines: Pasted }
type PasteWait = Int where 0 <= it <= 2000
type Pasted = List<LineLength> where 1 <= it.size <= 5
type LineLength = Int where 0 <= it <= 200
type Pastes = List<Paste> where it.size <= 4
type FittingRows = Int where 12 <= it <= 21

fn Paste.text(self) -> Text { @lines.map(length => "x".repeat(length) + "\n").join("") }

test "holding Enter down doesn't move the picture" with scenarios {
  with_tool(() => {
    process = start_command("--seed 7 --color plain", has_terminal: true)
    var terminal = Emulator(80, 24)
    _ = tasks.sleep(8025ms)
    terminal.follow(process)
    scrolled = terminal.lines_scrolled()
    for _ in 0..60 {
      terminal.type_text(process, "\n")
      _ = tasks.sleep(33ms)
    }

    expect terminal.lines_scrolled() == scrolled
  })
}

test "quit leaves the picture whole, even after lines that scrolled the terminal" with scenarios {
  with_tool(() => {
    process = start_command("--seed 7 --color plain", has_terminal: true)
    var terminal = Emulator(80, 24)
    terminal.type_text(process, "next\n")
    _ = tasks.sleep(10225ms)
    terminal.type_text(process, "dusk\ndusk\ndusk\nquit\n")
    expect process.wait_for_exit(1s) == 0
    terminal.follow(process)
    expect terminal.lines()[..21] == piped_lines("--seed 7", "n\nq\n")[..21]
  })
}

test "whatever lines are typed, the next frame and the last leave no trace of their echo" (
  columns: FittingColumns,
  rows: FittingRows,
  pastes: Pastes,
  last: Paste,
  ending: LastLine,
) with scenarios {
  set_time_limit(120s)
  with_tool(() => {
    size = "--columns {columns} --rows {rows}"
    process = start_command("--seed 7 {size} --color plain", has_terminal: true)
    var echoing = Emulator(80, 24), silent = Emulator(80, 24)
    _ = tasks.sleep(4s)
    for paste in pastes {
      _ = tasks.sleep(Duration.from_ms(paste.wait_ms))
      echoing.type_text(process, paste.text())
      _ = tasks.sleep(60ms)
      echoing.follow(process)
      silent.follow(process)
      expect echoing.lines() == silent.lines()
    }

    _ = tasks.sleep(Duration.from_ms(last.wait_ms))
    echoing.type_text(process, last.text() + ending.typed)
    if ending is :interrupt { process.signal(:int) }
    expect process.wait_for_exit(7s) == ending.exit_code
    echoing.follow(process)
    silent.follow(process)
    expect echoing.lines() == silent.lines()
  })
}
