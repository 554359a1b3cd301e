// A picture as a grid of character cells, and the lines of text that show it.

pub data Color { red: u8, green: u8, blue: u8 }

// In hundredths of a level, so that it's exact.
pub fn Color.brightness(self) -> Int { 30 * Int(@red) + 59 * Int(@green) + 11 * Int(@blue) }

// A cell keeps its shape all night, and only its colors change. So nothing can pop into view.
pub type Shape =
  | dots(u8)  // pigment, as the bits of a braille pattern
  | star
  | halves  // `front` is the upper half, and `back` the lower

pub data Cell {
  shape: Shape,
  front: Color,
  back: Color,
  tone: u8,  // how much of the cell shows where there are no colors
}

pub type Picture = List<List<Cell>>

// The colors that the output may use: 24-bit, the 256 of an older terminal, or none.
pub type Palette = full | basic | plain

// The bit of each dot in a braille pattern, from left to right and then downward.
pub const dot_bits: [u8; 8] = [0x01, 0x08, 0x02, 0x10, 0x04, 0x20, 0x40, 0x80]

const shades = " .:-=+*#"

fn braille(bits: u8) -> Char {
  if bits == 0 { return ' ' }
  Char.of(0x2800 + u32(bits)) else panic("all of braille is valid")
}

fn Cell.colored_char(self) -> Char {
  // Some terminals force text to stand out, which would give away a sprite before it opens.
  if @front == @back { return ' ' }
  match @shape {
    :dots(bits) => braille(bits)
    :star => '·'
    :halves => '▀'
  }
}

// A cell as it shows in color.
pub data Letter { char: Char, front: Color, back: Color }

pub fn Cell.letter(self) -> Letter { Letter { char: @colored_char(), front: @front, back: @back } }

// How many of a cell's dots may show, or which of the shades it has.
pub type Ink = Int where 0 <= it <= 8

// A cell as it shows without color.
pub data Glyph { shape: Shape, ink: Ink }

pub fn Cell.glyph(self) -> Glyph {
  ink = match @shape {
    :dots(_) => (Int(@tone) + 1) / 32
    :star => Int(@tone) / 128
    :halves => Int(@tone) / 32
  }

  Glyph { shape: @shape, ink }
}

fn Glyph.char(self) -> Char {
  match @shape {
    :dots(bits) => {
      var shown: u8 = 0
      for bit in dot_bits[..@ink] { shown |= bits & bit }
      braille(shown)
    }
    :star | :halves => Char(shades[@ink])
  }
}

// Returns one row as text, with a character for every cell.
pub fn plain_line(glyphs: [Glyph]) -> Text {
  var text = ""
  for glyph in glyphs { text.push_char(glyph.char()) }
  text
}

const cube_levels = [0, 95, 135, 175, 215, 255]

// One of the 256 colors. The first 16 are left out, since each terminal chooses its own.
pub fn basic_color(index: Int) -> Color {
  require 16 <= index <= 255

  if index >= 232 {
    gray = u8(8 + 10 * (index - 232))
    return Color { red: gray, green: gray, blue: gray }
  }

  place = index - 16
  Color {
    red: u8(cube_levels[place / 36]),
    green: u8(cube_levels[place / 6 % 6]),
    blue: u8(cube_levels[place % 6]),
  }
}

// The nearest of the 256 colors, which are a coarse cube and a fine ramp of grays.
fn Color.basic_index(self) -> Int {
  channels = [Int(@red), Int(@green), Int(@blue)]
  steps = channels.map(level => if level < 48 { 0 } else { max((level - 35) / 40, 1) })
  gray = ((channels.sum() / 3 - 3) / 10).clamp(0, 23)
  var cube_error = 0, gray_error = 0
  for index, level in channels {
    cube_error += (level - cube_levels[steps[index]]).pow(2)
    gray_error += (level - 8 - 10 * gray).pow(2)
  }

  if gray_error < cube_error { 232 + gray } else { 16 + 36 * steps[0] + 6 * steps[1] + steps[2] }
}

fn Color.code(self, palette: Palette) -> Text {
  if palette is :basic { "5;{@basic_index()}" } else { "2;{@red};{@green};{@blue}" }
}

// Returns one row as text, and leaves the terminal's colors as they were.
pub fn colored_line(letters: [Letter], palette: Palette) -> Text {
  var text = "", front: Color? = none, back: Color? = none
  for letter in letters {
    if back != letter.back {
      text.add("\u{1b}[48;{letter.back.code(palette)}m")
      back = letter.back
    }

    if letter.char != ' ' and front != letter.front {
      text.add("\u{1b}[38;{letter.front.code(palette)}m")
      front = letter.front
    }

    text.push_char(letter.char)
  }

  text + "\u{1b}[0m"
}

// Returns one row as text, with no line ending.
pub fn line(cells: [Cell], palette: Palette) -> Text {
  if palette is :plain {
    return plain_line(cells.map(cell => cell.glyph())).trim_end()
  }

  colored_line(cells.map(cell => cell.letter()), palette)
}
