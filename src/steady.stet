// A picture that's gentle in exact colors can still flicker once it's printed, and each palette
// does so in a way of its own. So a terminal gets a steadier picture in place of the exact one.
// This is the only place that chooses among the ways of steadying it.
import ./basic
import ./picture { Palette, Picture }
import ./playhead { Speed }
import ./steady_basic { SteadyBasic }
import ./steady_faster_full { SteadyFasterFull }
import ./steady_full { SteadyFull }
import ./steady_plain { SteadyPlain }

pub type Steady =
  | full(SteadyFull)
  | faster_full(SteadyFasterFull, SteadyFull)  // Its colors are steadied, and then its dots.
  | basic(SteadyBasic)
  | plain(SteadyPlain)

pub fn Steady.new(first: Picture, palette: Palette, speed: Speed = 1) -> Steady {
  match palette {
    :full if speed > 1 => :faster_full(SteadyFasterFull(first), SteadyFull(first))
    :full => :full(SteadyFull(first))
    :basic => :basic(SteadyBasic(basic.round(first)))
    :plain => :plain(SteadyPlain(first))
  }
}

// The picture in the colors that `follow` takes.
pub fn Steady.round(self, exact: Picture) -> Picture {
  if self is :basic(_) { basic.round(exact) } else { exact }
}

// Goes on to the next frame, which is as near to `wanted` as it can safely be.
pub fn Steady.follow(edit self, wanted: Picture) {
  match edit self {
    :full(steady) => steady.follow(wanted)
    :faster_full(colors, dots) => {
      colors.follow(wanted)
      dots.follow(colors.shown())
    }
    :basic(steady) => steady.follow(wanted)
    :plain(steady) => steady.follow(wanted)
  }
}

// Says whether it has caught up with the picture that it's following, as a pipe would print it.
pub fn Steady.has_reached(self, exact: Picture) -> Bool {
  match self {
    :full(_) => true  // Its colors never lag.
    :faster_full(colors, _) => colors.shown() == exact
    :basic(steady) => steady.shown() == basic.round(exact)
    :plain(steady) => steady.shown() == exact.map(row => row.map(cell => cell.glyph()))
  }
}

// The text of its top rows, cut off after this many columns.
pub fn Steady.lines(self, rows: Int, columns: Int) -> List<Text> {
  match self {
    :full(steady) | :faster_full(_, steady) =>
      steady.letters[..rows].map(row => picture.colored_line(row.first_items(columns), :full))
    :basic(steady) =>
      steady.shown()[..rows].map(row => picture.line(row.first_items(columns), :basic))
    :plain(steady) =>
      steady.shown()[..rows].map(row => picture.plain_line(row.first_items(columns)))
  }
}
