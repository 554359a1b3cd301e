// Prints each picture over the last one on a terminal, a whole line at a time. The line under the
// margin is left to the terminal, for whatever is being typed.
import ./basic
import ./fade { Pace }
import ./picture { Palette, Picture }
import ./steady { Steady }

pub const rows_below_picture = 3  // the margin, the line being typed, and room to press Enter

const save_cursor = "\u{1b}7"
const restore_cursor = "\u{1b}8"
const erase_below = "\u{1b}[0m\u{1b}[J"
const repaint_every = 20  // frames, to mend whatever else has written on the terminal

// A terminal's size.
pub data Window { columns: Int, rows: Int } where columns >= 1, rows >= 1

pub type Display {
  palette: Palette,
  pub readonly shown: Picture,
  steady: Steady?,  // with 256 colors, what's printed in place of `shown`
  window: Window,
  lines: List<Text> = [],  // what's on the terminal now
  frames: Int = 0,
}

pub fn Display.new(take first: Picture, palette: Palette, window: Window) -> Display {
  steady: Steady? = if palette is :basic { Steady(basic.round(first)) } else { none }
  Display { palette, shown: first, steady, window }
}

// Says whether the terminal shows this picture, just as a pipe would print it.
pub fn Display.has_reached(self, target: Picture) -> Bool {
  @shown == target and (@steady is not some(rounded) or rounded.shown() == basic.round(target))
}

fn go_to_row(row: Int) -> Text { "\u{1b}[{row + 1}H" }

// If the window has shrunk, the rest of the picture is cut off.
fn Display.visible_rows(self) -> Int { (@window.rows - rows_below_picture).clamp(0, @shown.size) }

// Scrolls what the terminal held out of the way, so that it isn't lost.
pub fn Display.make_room(self) -> Text { "\n".repeat(@window.rows) + @clear_typing() }

pub fn Display.clear_typing(self) -> Text { go_to_row(@visible_rows() + 1) + erase_below }

// Puts these lines in the margin's place, and leaves the cursor after them.
pub fn Display.sign_off(self, words: [Text]) -> Text {
  go_to_row(@visible_rows()) + erase_below + words.map(line => "{line}\n").join("")
}

// Fades one step toward the target, and returns the text that prints the lines that changed.
pub fn Display.frame(edit self, target: Picture, pace: Pace, margin: Str, window: Window) -> Text {
  claim fade.have_same_size(@shown, old @shown)
  claim every y in 0..@shown.size, x in 0..@shown[y].size {
    fade.is_gentle((old @shown)[y][x], @shown[y][x])
  }

  @shown = fade.step(@shown, target, pace)
  if edit @steady is some(rounded) { rounded.follow(basic.round(@shown)) }
  is_resized = window != @window
  @window = window
  if is_resized or @frames % repaint_every == 0 { @lines.clear() }
  @frames += 1

  lines = @visible_lines(margin)
  text = overprint(@lines, lines)
  @lines = lines
  if is_resized { go_to_row(0) + erase_below + text + @clear_typing() } else { text }
}

fn Display.visible_lines(self, margin: Str) -> List<Text> {
  printed = if @steady is some(rounded) { rounded.shown() } else { @shown }
  var lines = printed[..@visible_rows()].map(row => {
    cells = row.first_items(@window.columns)

    // A plain line has no trailing spaces of its own to cover the one before it.
    picture.line(cells, @palette).pad_end(cells.size)
  })

  lines.push(margin.first_bytes(@window.columns))
  lines
}

fn overprint(before: [Text], after: [Text]) -> Text {
  if before == after { return "" }
  var text = save_cursor + go_to_row(0)
  for row, line in after {
    if row >= before.size or before[row] != line { text.add(line) }
    text.add("\n")
  }

  text + restore_cursor
}
