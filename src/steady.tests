// These tests ask one cell for any colors at all, and have the viewer watch what's printed.
import ./display { Window }
import ./fade { Pace }
import ./picture { Cell, Color }
import ./rig { Rig }
import ./viewer { Viewer }

const roomy = Window { columns: 10, rows: 10 }

// The colors of one cell, and how many frames they're asked for.
data Wish { front: Color, back: Color, frames: WishFrames }
type WishFrames = Int where 1 <= it <= 50

// Colors that are this close often round to the same one.
type Faint = u8 where it <= 2

test "with 256 colors nothing flickers and no stain vanishes, whatever pictures are asked for" (
  first: Cell,
  wishes: List<Wish>,
  pace: Pace,
) {
  var rig = Rig([[first]], :basic, roomy), watching = Viewer(1)
  for wish in wishes {
    target: Picture = [[Cell { ..first, front: wish.front, back: wish.back }]]
    for _ in 0..wish.frames { watching.see(rig.frame(target, pace, "", roomy)) }
  }

  // Wherever that left it, it arrives at a picture that stands still, as it has to at dawn.
  last: Picture = [[Cell { ..first, tone: 255 }]]
  for _ in 0..255.ceil_div(pace) + 5 * 20 { watching.see(rig.frame(last, pace, "", roomy)) }
  expect rig.has_reached(last)
  expect watching.lines == [picture.line(basic.round(last)[0], :basic)]
}

test "without color nothing flickers and no stain vanishes, whatever tones are asked for" (
  first: Cell,
  wishes: List<(u8, WishFrames)>,
  last_tone: u8,
  pace: Pace,
) {
  var rig = Rig([[first]], :plain, roomy), watching = Viewer(1)
  for (tone, frames) in wishes {
    for _ in 0..frames {
      watching.see(rig.frame([[Cell { ..first, tone }]], pace, "", roomy))
    }
  }

  // A stain keeps its dots, so it can only arrive at a picture that has them all, as dawn's does.
  last: Picture = [[Cell { ..first, tone: if first.shape is :dots(_) { 255 } else { last_tone } }]]
  for _ in 0..255.ceil_div(pace) + 30 { watching.see(rig.frame(last, pace, "", roomy)) }
  expect rig.has_reached(last)
  expect watching.lines == [picture.line(last[0], :plain).pad_end(1)]
}

test "in a faster night, 24-bit color doesn't flicker, whatever pictures are asked for" (
  first: Cell,
  wishes: List<Wish>,
  pace: Pace,
) {
  cloud = Cell { ..first, shape: :halves }
  var rig = Rig([[cloud]], :full, roomy, speed: 6), watching = Viewer(1)
  for wish in wishes {
    target: Picture = [[Cell { ..cloud, front: wish.front, back: wish.back }]]
    for _ in 0..wish.frames { watching.see(rig.frame(target, pace, "", roomy)) }
  }

  for _ in 0..255.ceil_div(pace) + 8 * 20 { watching.see(rig.frame([[cloud]], pace, "", roomy)) }

  expect rig.has_reached([[cloud]])
  expect watching.lines == [picture.line([cloud], :full)]
}

test "a cell that's been printed with dots keeps them, however faint they're asked to be" (
  bits: u8,
  wishes: List<(Faint, Faint, u8)>,
  palette: Palette,
  speed: Speed,
) {
  black = Color { red: 0, green: 0, blue: 0 }
  blank = Cell { shape: :dots(bits), front: black, back: black, tone: 0 }
  var rig = Rig([[blank]], palette, roomy, speed), watching = Viewer(1)
  for (front, back, tone) in wishes {
    cell = Cell {
      ..blank,
      front: Color { ..black, red: front },
      back: Color { ..black, red: back },
      tone,
    }

    watching.see(rig.frame([[cell]], 20, "", roomy))
  }

  // Nor does the last picture lose them.
  watching.see(rig.sign_off([]))
}
