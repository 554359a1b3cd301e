// A plain model of the steps that lead from a painted picture to the terminal. It's written apart
// from Animation, which only plays nights, so that a test can ask for any pictures at any pace.
import ./basic
import ./display { Display, Window }
import ./fade { Pace }
import ./linger { Linger }
import ./picture { Palette, Picture }
import ./playhead { Speed }
import ./steady { Steady }

pub data Rig {
  palette: Palette,
  faded: Picture,
  linger: Linger? = none,
  steady: Steady,
  display: Display,
}

pub fn Rig.new(first: Picture, palette: Palette, window: Window, speed: Speed = 1) -> Rig {
  Rig {
    palette,
    faded: first,
    steady: Steady(first, palette, speed),
    display: Display(first[0].size, first.size, window),
  }
}

// Returns the text for the next frame on the way to `target`.
pub fn Rig.frame(edit self, target: Picture, pace: Pace, margin: Str, window: Window) -> Text {
  @faded = fade.step(@faded, target, pace)
  var wanted = if @palette is :basic { basic.round(@faded) } else { @faded }
  if edit @linger is some(linger) { wanted = linger.follow(wanted) }
  @steady.follow(wanted)
  @display.frame(@steady, margin, window)
}

pub fn Rig.has_reached(self, target: Picture) -> Bool {
  @faded == target and @steady.has_reached(target)
}

pub fn Rig.sign_off(self, words: [Text]) -> Text { @display.sign_off(@steady, words) }
