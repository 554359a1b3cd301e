// These tests give the program lines that are long, split up or oddly encoded.
import tasks
import server/scenarios { CommandResult, run_command, start_command }
import ./tool { Session, Typed, piped_hint, small_night_7, small_title_7, type_line, with_tool }

const night_3_odd_size: [u8] = embed "golden/night-3-odd-size.txt"

// A line's rough size, which may be near the limit, or near a buffer's size.
table Rough | bytes: Int {
  short     | 10
  limit     | 1000
  twice     | 2002
  chunk     | 4096
  chunks    | 70_000
}

type Nudge = Int where -3 <= it <= 3

// A word with a run of spaces before or after it.
data Padded { word: Typed, rough: Rough, nudge: Nudge, is_word_first: Bool, has_return: Bool }
type PaddedLines = List<Padded> where it.size <= 5
type PieceBytes = Int where 300 <= it <= 5000

fn Padded.text(self) -> Text {
  ending = if @has_return { "\r" } else { "" }
  size = @rough.bytes + @nudge - ending.size
  (if @is_word_first { @word.line.pad_end(size) } else { @word.line.pad_start(size) }) + ending
}

test "a byte-order mark, carriage returns, capitals and outer spaces are ignored" with scenarios {
  with_tool(() => {
    expect run_command("--seed 3 --columns 41 --rows 13", input: "\u{feff}NEXT\r\n Dawn \r\n")
      == CommandResult { stdout: night_3_odd_size.utf8_lossy() }
  })
}

test "a byte-order mark and a carriage return are ignored, but count toward a line's limit"
    with scenarios {
  with_tool(() => {
    expect run_command(small_night_7, input: "\u{feff}" + " ".repeat(995) + "q\r\n")
      == CommandResult { stderr: small_title_7 }
    expect run_command(small_night_7, input: "\u{feff}" + " ".repeat(996) + "d\r\nq\n")
      == CommandResult { stderr: piped_hint + small_title_7 }
  })
}

test "a byte-order mark alone is an empty line, and a later line can't begin with one"
    with scenarios {
  (input, meant) = each(("\u{feff}", "\n"), ("n\n\u{feff}q\n", "n\ndusk\n"))
  with_tool(() => {
    expect run_command(small_night_7, input: input) == run_command(small_night_7, input: meant)
  })
}

test "through a pipe, a line of more than 1,000 bytes gets one hint, and isn't obeyed"
    with scenarios {
  (input, obeyed, hints) = each(
    (" ".repeat(999) + "q\n", "q\n", 0),
    (" ".repeat(1000) + "d\nq\n", "q\n", 1),
    ("q" + " ".repeat(999), "q\n", 0),
    ("q" + " ".repeat(1000), "", 1),
    ("x".repeat(1001) + "dawn\nq\n", "q\n", 1),
    (" ".repeat(9000) + "\nn\nq\n", "n\nq\n", 1),
  )

  with_tool(() => {
    stdout = run_command(small_night_7, input: obeyed).stdout
    stderr = piped_hint.repeat(hints) + if obeyed.ends_with("q\n") { small_title_7 } else { "" }
    expect run_command(small_night_7, input: input) == CommandResult { stdout, stderr }
  })
}

test "however the input is split, a long line acts as one mistyped word, and a short one as its word" (
  lines: PaddedLines,
  piece_bytes: PieceBytes,
  has_last_newline: Bool,
) with scenarios {
  whole = lines.map(line => line.text() + "\n").join("")
  sent = if has_last_newline { whole[..] } else { whole.trim_suffix("\n") }
  meant = lines.map(line => (if line.text().size > 1000 { "dusk" } else { line.word.line }) + "\n")
  with_tool(() => {
    process = start_command(small_night_7)
    for piece in sent.bytes.chunks(piece_bytes) {
      process.type_bytes(piece)
      _ = tasks.sleep(1ms)
    }

    process.close_input()
    expect process.wait_for_exit(1s) == 0
    expected = run_command(small_night_7, input: meant.join(""))
    expect process.stdout() == expected.stdout and process.stderr() == expected.stderr
  })
}

test "on a terminal, no part of a long line is obeyed, even one that comes much later"
    with scenarios {
  with_tool(() => {
    session = Session(40)
    session.process.type_text(" ".repeat(1001))
    _ = tasks.sleep(1s)
    type_line(session.process, "q")
    expect session.process.exit_code() is none and session.note() == "n, d, q?"
    type_line(session.process, " ".repeat(1000))
    expect session.note() == "paused"
  })
}
