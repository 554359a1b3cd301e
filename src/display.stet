// Prints each picture over the last one on a terminal, a whole line at a time. The line under the
// margin is left to the terminal, for whatever is being typed.
import ./steady { Steady }

pub const rows_below_picture = 3  // the margin, the line being typed, and room to press Enter

const save_cursor = "\u{1b}7"
const restore_cursor = "\u{1b}8"
const erase_below = "\u{1b}[0m\u{1b}[J"
const erase_right = "\u{1b}[K"
const repaint_every = 20  // frames, to mend whatever else has written on the terminal

// A terminal's size.
pub data Window { columns: Int, rows: Int } where columns >= 1, rows >= 1

pub type Display {
  picture_columns: Size,
  picture_rows: Size,
  window: Window,
  lines: List<Text> = [],  // what's on the terminal now
  frames: Int = 0,
}

pub fn Display.new(picture_columns: Size, picture_rows: Size, window: Window) -> Display {
  Display { picture_columns, picture_rows, window }
}

fn go_to_row(row: Int) -> Text { "\u{1b}[{row + 1}H" }

// If the window has shrunk, the rest of the picture is cut off.
fn Display.visible_rows(self) -> Int { (@window.rows - rows_below_picture).clamp(0, @picture_rows) }

// Scrolls what the terminal held out of the way, so that it isn't lost.
pub fn Display.make_room(self) -> Text { "\n".repeat(@window.rows) + @clear_typing() }

fn Display.clear_typing(self) -> Text { go_to_row(@visible_rows() + 1) + erase_below }

// Erases a line that was typed. Its echo may have scrolled the picture or landed in it, so the next
// frame prints every line again.
pub fn Display.mend_echo(edit self) -> Text {
  @lines.clear()
  @clear_typing()
}

// Prints the whole picture a last time, since nothing will mend it later. Then it puts these lines
// in the margin's place, cut off so that they can't wrap and scroll it, and leaves the cursor after
// them.
pub fn Display.sign_off(self, picture: Steady, words: [Text]) -> Text {
  @overprint([], picture.lines(@visible_rows(), @window.columns))
    + go_to_row(@visible_rows())
    + erase_below
    + words.map(line => "{line.first_bytes(@window.columns)}\n").join("")
}

// Returns the text that prints the lines that have changed since the last frame.
pub fn Display.frame(edit self, picture: Steady, margin: Str, window: Window) -> Text {
  is_resized = window != @window
  @window = window
  if is_resized or @frames % repaint_every == 0 { @lines.clear() }
  @frames += 1

  var lines = picture.lines(@visible_rows(), @window.columns)
  lines.push(margin.first_bytes(@window.columns))
  text = @overprint(@lines, lines)
  @lines = lines

  // Erasing first would blank the stains until their lines had arrived.
  if is_resized { text + @clear_typing() } else { text }
}

// Each line is sent to its own row, so an echo in the middle of one can't push the others down.
fn Display.overprint(self, before: [Text], after: [Text]) -> Text {
  if before == after { return "" }

  // After a line that fills the window, erasing would take its last cell.
  is_filled = @picture_columns >= @window.columns
  ending = if is_filled { "\n" } else { "{erase_right}\n" }
  var text = Text(save_cursor)
  for row, line in after {
    if row >= before.size or before[row] != line { text.add(go_to_row(row) + line + ending) }
  }

  text + restore_cursor
}
