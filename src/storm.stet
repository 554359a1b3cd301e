// The night's timetable, and the thunderhead that drifts through it. Time is counted in ticks, one
// for each frame of the picture at the usual speed.
import random { Rng }
import ./paper { Extent }

pub const ticks_per_second = 20
pub const stroke_count = 25
pub const stroke_jitter = 24  // how late in its turn a stroke may come

const dusk_ticks = 50   // before the first stroke's turn
const turn_ticks = 124  // from one stroke's turn to the next
pub const daybreak = dusk_ticks + stroke_count * turn_ticks
pub const dawn = daybreak + 12 * ticks_per_second

pub type Tick = Int where 0 <= it <= dawn

// Lightning inside the cloud, `x` dots from the left edge.
pub data Stroke { tick: Tick, x: Int }

pub data Storm { sky_width: Extent, is_eastbound: Bool }

pub fn turn_start(turn: Int) -> Tick {
  require 0 <= turn < stroke_count

  dusk_ticks + turn * turn_ticks
}

// Where the cloud's middle is, in hundredths of a dot so that it can glide.
pub fn Storm.middle(self, tick: Tick) -> Int {
  travelled = 28 * @sky_width + 44 * @sky_width * tick / dawn
  if @is_eastbound { travelled } else { 100 * @sky_width - travelled }
}

// Strokes stay within this many dots of the middle, where the cloud is thick.
pub fn Storm.reach(self) -> Int { @sky_width * 28 / 100 }

pub spec fn Storm.holds(self, stroke: Stroke) -> Bool {
  (stroke.x - @middle(stroke.tick) / 100).abs() <= @reach()
}

pub fn Storm.strike(self, tick: Tick, edit rng: Rng) -> Stroke {
  claim result.tick == tick and @holds(result)

  Stroke { tick, x: @middle(tick) / 100 + rng.between(-@reach(), @reach()) }
}

// From -1 at the cloud's front to 1 at its back, which is over sky that it's about to leave.
pub fn Storm.lag(self, stroke: Stroke) -> F64 {
  offset = (F64(@middle(stroke.tick)) / 100.0 - F64(stroke.x)) / F64(@reach())
  if @is_eastbound { offset } else { -offset }
}

test "the cloud drifts one way, from one side of the sky to the other" {
  east = Storm { sky_width: 100, is_eastbound: true }
  west = Storm { ..east, is_eastbound: false }
  expect (east.middle(0), east.middle(dawn)) == (2800, 7200)
  expect (west.middle(0), west.middle(dawn)) == (7200, 2800)
  for tick in 0..dawn { expect 1 <= east.middle(tick + 1) - east.middle(tick) <= 2 }
}
