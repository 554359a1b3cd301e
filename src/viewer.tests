// Watches the text that's sent to a terminal, and fails the test if it flickers, a stain vanishes
// or a clock goes back. It shares no code with the program, so it sees just what a person would.
import tasks
import server/scenarios { HostProcess }
import ./picture { Color, Picture }

const frames_per_second = 20

// A cell as it appears. A space is all background.
pub data Seen { char: Char, front: Color, back: Color }

// Any two of the 256 colors can be told apart, but 24-bit ones that are very close can't.
pub fn Seen.has_dots(self) -> Bool { @char is '⠁'..='⣿' and gap(@front, @back) > 2 }

// In hundredths of a level.
pub fn brightness(color: Color) -> Int {
  30 * Int(color.red) + 59 * Int(color.green) + 11 * Int(color.blue)
}

// The most that red, green or blue differs.
fn gap(from: Color, to: Color) -> Int {
  red = (Int(from.red) - to.red).abs()
  max(red, max((Int(from.green) - to.green).abs(), (Int(from.blue) - to.blue).abs()))
}

fn is_jump(from: Color, to: Color) -> Bool { gap(from, to) > 20 }

fn cube_level(step: Int) -> Int {
  if step == 0 { 0 } else { 55 + 40 * step }
}

fn read_color(numbers: [Int]) -> Color {
  levels = match numbers {
    [2, red, green, blue] => [red, green, blue]
    [5, index] if index >= 232 => [8 + 10 * (index - 232); 3]
    [5, index] if index >= 16 => {
      place = index - 16
      [cube_level(place / 36), cube_level(place / 6 % 6), cube_level(place % 6)]
    }
    else => panic("this color isn't the same on every terminal")
  }

  Color { red: u8(levels[0]), green: u8(levels[1]), blue: u8(levels[2]) }
}

const black = Color { red: 0, green: 0, blue: 0 }

fn dots_of(char: Char) -> Int {
  if char is '⠁'..='⣿' { Int(char) - 0x2800 } else { 0 }
}

// Without color, a character is as bright as it has ink, and any change of ink counts as a jump.
fn read_plain(char: Char) -> Seen {
  ink = " .:-=+*#".char_list().find(char) else Int(u8(dots_of(char)).count_ones())
  level = u8(30 * ink)
  Seen { char, front: Color { red: level, green: level, blue: level }, back: black }
}

fn is_plain(line: Str) -> Bool { not line.contains("\u{1b}") }

pub fn read_line(line: Str) -> List<Seen> {
  if is_plain(line) { return line.char_list().map(read_plain) }
  var cells = List<Seen>(), front = black, back = black
  for piece in line.split_text("\u{1b}[") {
    (code, some(text)) = piece.cut('m') else continue
    numbers = code.split(';').map(number => number.to_int() else panic("a code is all numbers"))
    if numbers[0] == 38 { front = read_color(numbers[1..]) }
    if numbers[0] == 48 { back = read_color(numbers[1..]) }
    for char in text.chars {
      cells.push(Seen { char, front: if char == ' ' { back } else { front }, back })
    }
  }

  cells
}

pub fn is_blue_or_violet(color: Color) -> Bool {
  color.blue >= color.red and color.blue >= Int(color.green) + 30
}

// The colors that are seen wherever the picture has cloud, as it shows without color.
pub fn cloud_colors(shown: [List<Seen>], exact: Picture) -> List<Color> {
  var colors = List<Color>()
  for row, cells in exact {
    if cells[0].shape is not :halves { continue }
    for column, seen in shown[row] {
      if cells[column].tone >= 32 { colors.extend([seen.front, seen.back]) }
    }
  }

  colors
}

// Follows a cell's text or its background. Flashes are timed from peak to peak.
type Eye {
  color: Color,
  extreme: Int,
  extreme_at: Int = 0,
  is_rising: Bool = false,
  last_peak: Int? = none,
  jumped_from: List<(Color, Int)> = [],
}

fn Eye.new(color: Color) -> Eye { Eye { color, extreme: brightness(color) } }

fn Eye.see(edit self, color: Color, frame: Int) {
  if color == @color { return }
  level = brightness(color)
  expect (level - brightness(@color)).abs() <= 4000

  // Coming within a jump of the old color counts as going back to it.
  @jumped_from.retain(((_, at)) => frame - at <= frames_per_second / 2)
  for (earlier, _) in @jumped_from { expect is_jump(earlier, color) }
  if is_jump(@color, color) { @jumped_from.push((@color, frame)) }
  @color = color

  if @is_rising and level < @extreme - 1000 {
    if @last_peak is some(peak) { expect @extreme_at - peak > 2 * frames_per_second }
    @last_peak = @extreme_at
    @is_rising = false
  } else if not @is_rising and level > @extreme + 1000 {
    @is_rising = true
  }

  if (if @is_rising { level > @extreme } else { level < @extreme }) {
    @extreme = level
    @extreme_at = frame
  }
}

pub type Viewer {
  pub readonly lines: List<Text>,  // the picture's, as they were last sent
  eyes: List<List<(Eye, Eye)>>,
  contrasts: List<List<Int>>,  // the most that each cell's dots have stood out
  frame: Int = 0,
  bytes_seen: Size = 0,
  has_paused: Bool = false,
  pub readonly clocks: (Int, Int) = (0, 0),  // the digits of each, as one number
}

pub fn Viewer.new(rows: Size) -> Viewer {
  Viewer {
    lines: List.filled(rows, ""),
    eyes: List.filled(rows, []),
    contrasts: List.filled(rows, []),
  }
}

// Call this when Enter or `next` is typed. A pause can hold dots at the very edge of sight while a
// halo changes behind them, and their two colors are each rounded, so they may then slip out of it.
pub fn Viewer.allow_for_pause(edit self) { @has_paused = true }

// Takes all that was sent in one twentieth of a second.
pub fn Viewer.see(edit self, sent: Str) {
  for overprint in sent.split_text("\u{1b}7").list()[1..] {
    for printed in overprint.cut_text("\u{1b}8").0.lines() {
      (number, some(rest)) = printed.trim_prefix("\u{1b}[").cut('H') else panic("a line has a row")
      row = (number.to_int() else panic("a row is a number")) - 1
      line = rest.trim_suffix("\u{1b}[K")
      if row < @lines.size {
        if line != @lines[row] { @see_line(row, line) }
      } else if line != "" {
        @see_margin(line)
      }
    }
  }

  @frame += 1
}

// Sees what the process has sent since the last time, and waits for its next frame.
pub fn Viewer.watch_frame(edit self, process: HostProcess) {
  output = process.terminal_output()
  @see(output[@bytes_seen..])
  @bytes_seen = output.size
  _ = tasks.sleep(1s / frames_per_second)
}

// Without color, a pipe's lines have no trailing spaces.
pub fn Viewer.trimmed_lines(self) -> List<Text> { @lines.map(line => Text(line.trim_end())) }

fn reading(text: Str) -> Int {
  text.bytes.filter(byte => byte.is_digit()).to_int() else panic("a clock has digits")
}

fn Viewer.see_margin(edit self, margin: Str) {
  (left, some(right)) = margin.cut_text("of night") else panic("the margin has both clocks")
  clocks = (reading(left), reading(right))
  expect clocks.0 >= @clocks.0 and clocks.1 >= @clocks.1
  @clocks = clocks
}

fn Viewer.see_line(edit self, row: Int, line: Str) {
  cells = read_line(line)
  @contrasts[row].grow_to(cells.size, 0)
  for column, before in read_line(@lines[row]) {
    // A terminal that forces contrast shows even the faintest. Without color, they come one by one.
    (had, has) = (dots_of(before.char), dots_of(cells[column].char))
    if had == 0 { continue }
    expect if is_plain(line) { (has & had) == had } else { has == had }

    if before.has_dots() and not @has_paused { expect cells[column].has_dots() }

    // Even after a pause, only the faintest dots slip out of sight, and by no more than two levels.
    edit most = @contrasts[row][column]
    most = max(most, gap(before.front, before.back))
    expect gap(cells[column].front, cells[column].back) >= min(most - 2, 3)
  }

  if @lines[row] == "" {
    @eyes[row] = cells.map(cell => (Eye(cell.front), Eye(cell.back)))
  }

  @lines[row] = line
  for column, cell in cells {
    edit eyes = @eyes[row][column]
    eyes.0.see(cell.front, @frame)
    eyes.1.see(cell.back, @frame)
  }
}
