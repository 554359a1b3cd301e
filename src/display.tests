import ./emulator { Emulator }
import ./picture { Cell, Color, Palette, Picture }
import ./rig { Rig }
import ./samples { smallest }
import ./scene { Scene }
import ./storm { dawn }

const roomy = Window { columns: 10, rows: 10 }

// Two rows of three cells. The top row is always blank.
fn picture_with_tone(tone: u8) -> Picture {
  black = Color { red: 0, green: 0, blue: 0 }
  blank = Cell { shape: :dots(0xff), front: black, back: black, tone: 0 }
  [List.filled(3, blank), [Cell { ..blank, tone }, blank, blank]]
}

test "a frame prints just the lines that changed, and puts the cursor back" {
  var rig = Rig(picture_with_tone(60), :plain, roomy)
  expect rig.frame(picture_with_tone(60), 20, "abc", roomy)
    == "\u{1b}7\u{1b}[1H   \u{1b}[K\n\u{1b}[2H⠁  \u{1b}[K\n\u{1b}[3Habc\u{1b}[K\n\u{1b}8"
  expect rig.frame(picture_with_tone(60), 20, "abc", roomy) == ""

  // It only gets part of the way to a much brighter picture.
  expect rig.frame(picture_with_tone(255), 20, "abc", roomy)
    == "\u{1b}7\u{1b}[2H⠉  \u{1b}[K\n\u{1b}8"
}

test "once a second every line is printed again, in case something has written over a stain" {
  still = picture_with_tone(255)
  var rig = Rig(still, each(Palette.all), roomy)
  whole = rig.frame(still, 20, "abc", roomy)
  for frame in 1..=40 {
    expect rig.frame(still, 20, "abc", roomy) == if frame % 20 == 0 { whole } else { "" }
  }
}

test "a window that shrinks is painted over, and shows as much as fits" {
  var rig = Rig(picture_with_tone(0), :plain, roomy)
  text = rig.frame(picture_with_tone(0), 20, "abc", Window { columns: 2, rows: 4 })
  expect text == "\u{1b}7\u{1b}[1H  \n\u{1b}[2Hab\n\u{1b}8\u{1b}[3H\u{1b}[0m\u{1b}[J"
}

test "a key that's echoed in the middle of a frame doesn't push the rows below it down" {
  window = Window { columns: 40, rows: 15 }
  painting = Scene(7, smallest).picture(dawn)
  var rig = Rig(painting, :full, window)
  var calm = Emulator(40, 15), typed_on = Emulator(40, 15)
  text = rig.frame(painting, 20, "abc", window)
  calm.show(text)
  first_dots = text.find_bytes("⡄") else panic("the top row has a sprite")
  typed_on.show(text[..first_dots] + "q" + text[first_dots..])
  expect typed_on.lines()[2..] == calm.lines()[2..]
}

test "an echo before any cell of a frame disturbs at most that row and the next" (
  seed: Int,
  choice: u16,
  is_enter: Bool,
) {
  window = Window { columns: each(40, 50), rows: 15 }
  painting = Scene(seed, smallest).picture(dawn)
  var rig = Rig(painting, :full, window)
  var calm = Emulator(window.columns, 15), typed_on = Emulator(window.columns, 15)
  text = rig.frame(painting, 20, "abc", window)

  // Braille and half blocks both begin with this byte.
  cells = List.filled_by(text.size, at => at).filter(at => text[at] == 0xe2)
  at = cells[choice % cells.size]
  calm.show(text)
  typed_on.show(text[..at] + (if is_enter { "\n" } else { "q" }) + text[at..])
  (expected, seen) = (calm.lines(), typed_on.lines())
  disturbed = List.filled_by(15, row => row).filter(row => seen[row] != expected[row])
  expect disturbed.all(row => row <= disturbed[0] + 1)
}

test "the stains stay in view while a resized window's frame is on its way" {
  still = picture_with_tone(255)
  var rig = Rig(still, :plain, roomy), terminal = Emulator(10, 10)
  terminal.show(rig.frame(still, 20, "abc", roomy))
  text = rig.frame(still, 20, "abc", Window { ..roomy, rows: 9 })
  terminal.show(text.cut('\n').0)
  expect terminal.lines()[1] == "⣿"
}

data SmallWindow { columns: Int, rows: Int } where 1 <= columns <= 10, 3 <= rows <= 10

fn SmallWindow.window(self) -> Window { Window { columns: @columns, rows: @rows } }

test "whatever is printed, a picture that stands still is whole after every byte of it" (
  sizes: List<SmallWindow>,
  palette: Palette,
) {
  stain = Cell {
    shape: :dots(0xff),
    front: Color { red: 240, green: 160, blue: 180 },
    back: Color { red: 0, green: 0, blue: 0 },
    tone: 255,
  }

  still: Picture = List.filled(4, List.filled(6, stain))
  var rig = Rig(still, palette, roomy)
  for size in sizes {
    stains = List.filled(min(4, size.rows - 3), "⣿".repeat(min(6, size.columns)))
    var terminal = Emulator(size.columns, size.rows)
    terminal.show(stains.join("\n"))
    text =
      rig.frame(still, 20, "abc", size.window()) + rig.display.mend_echo() + rig.sign_off(["abc"])
    for byte in text.bytes {
      terminal.show([byte])
      expect terminal.lines()[..stains.size] == stains
    }
  }
}

test "a resized window's frame leaves nothing of what was there" (size: SmallWindow) {
  still = picture_with_tone(255)
  var rig = Rig(still, :plain, Window { columns: 11, rows: 11 })
  var clean = Emulator(size.columns, size.rows), littered = Emulator(size.columns, size.rows)
  littered.show("x".repeat(size.columns * size.rows))
  text = rig.frame(still, 20, "abc", size.window())
  clean.show(text)
  littered.show(text)
  expect littered.lines() == clean.lines()
}

test "no window is too small" (window: Window) {
  var rig = Rig(picture_with_tone(0), :full, roomy)
  expect rig.frame(picture_with_tone(0), 20, "abc", window).count("\n") <= window.rows
}
