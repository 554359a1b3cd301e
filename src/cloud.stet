// The thunderhead, and the light of the strokes inside it. Places are given by a column and by
// `down`, which is 0 at the top of the cloud's band of the picture and 1 at the bottom.
import ./ages { Ages }
import ./night { Night, answer_ticks, breath_ticks }
import ./storm { Stroke, Tick }
import ./tint { Tint, fraction, hex, noise, ramp }

const shadow = hex(0x1b1a4a)
const indigo = hex(0x43419c)
const sunlit = hex(0x9a6c9e)
const lightning = hex(0xdcd4ff)

const swell_ticks = 20.0
const fade_ticks = 75.0

const gather_ticks = 40.0
const disperse_ticks = 80.0
const knot_density = 0.7

type Glow { x: F64, strength: F64 }

// The billows can leave a gap anywhere. So a knot of cloud gathers where each stroke will come, and
// stays until its sprite has closed. It only shows where the cloud is otherwise thin.
type Knot { column: Int, gathered: F64 }
  claim 0.0 <= @gathered <= 1.0

// The cloud at one tick.
pub type Cloud {
  middle: F64,
  half_width: F64,  // negative if it's heading west, which mirrors its shape
  pattern: F64,     // where in the noise its billows come from
  churn: F64,
  glows: List<Glow>,
  knots: List<Knot>,
}

pub spec fn Cloud.has_full_knot(self, column: Int) -> Bool {
  any each in @knots { each.gathered == 1.0 and each.column == column }
}

// Says whether it's between a stroke and the closing of the sprite that may answer it.
pub spec fn is_awaiting(stroke: Stroke, tick: Tick) -> Bool {
  stroke.tick <= tick <= stroke.tick + answer_ticks + breath_ticks
}

pub fn Cloud.new(night: Night, tick: Tick, ages: Ages = Ages()) -> Cloud {
  claim every stroke in night.strokes {
    if is_awaiting(stroke, tick) { result.has_full_knot(stroke.x / 2) }
  }

  half_width = 1.4 * F64(night.storm.reach())
  Cloud {
    middle: F64(night.storm.middle(tick)) / 100.0,
    half_width: if night.storm.is_eastbound { half_width } else { -half_width },
    pattern: F64(night.seed.floor_mod(251)) * 3.7,
    churn: F64(tick) / 900.0,
    glows: night.strokes.filter_map(stroke => glow(stroke, ages.tick_for(stroke.tick, tick))),
    knots: night.strokes.filter_map(stroke => knot(stroke, ages.tick_for(stroke.tick, tick))),
  }
}

fn glow(stroke: Stroke, tick: Tick) -> Glow? {
  age = F64(tick - stroke.tick)
  strength = ramp(0.0, swell_ticks, age) - ramp(swell_ticks, swell_ticks + fade_ticks, age)
  if strength > 0.0 { Glow { x: F64(stroke.x), strength } } else { none }
}

fn knot(stroke: Stroke, tick: Tick) -> Knot? {
  claim if is_awaiting(stroke, tick) {
    result is some(full) and full.gathered == 1.0 and full.column == stroke.x / 2
  }

  age = F64(tick - stroke.tick)
  closes = F64(answer_ticks + breath_ticks)
  gathered = ramp(-gather_ticks, 0.0, age) - ramp(closes, closes + disperse_ticks, age)
  if gathered > 0.0 { Knot { column: stroke.x / 2, gathered } } else { none }
}

// A knot lies in the cloud's low bank, and is thickest for a cell or so around its stroke.
fn Knot.density(self, column: Int, down: F64, half_width: F64) -> F64 {
  claim -1.0 <= result <= 1.0
  claim if @gathered == 1.0 and column == @column and 0.52 <= down <= 0.76 { result >= 0.69 }

  across = 1.0 - ramp(1.0, 1.5 + 0.125 * half_width.abs(), F64((column - @column).abs()))
  height = ramp(0.35, 0.52, down) - ramp(0.76, 0.9, down)
  knot_density * @gathered * across * height
}

// 1 in the middle of an oval, 0 on its edge, and negative outside.
fn oval(across: F64, down: F64) -> F64 { 1.0 - (across * across + down * down).sqrt() }

// A low bank, a tower rising from it, and an anvil that the wind draws out ahead.
fn outline(along: F64, down: F64) -> F64 {
  bank = oval(along, (down - 0.64) / 0.24)
  tower = oval((along + 0.12) / 0.42, (down - 0.42) / 0.38)
  anvil = oval((along - 0.12) / 0.72, (down - 0.2) / 0.15)
  max(bank, max(tower, anvil))
}

// Returns the sky with the cloud laid over it, and how much the cloud stands out, from 0 to 1.
pub fn Cloud.paint(self, sky: Tint, column: Int, down: F64, daylight: F64) -> (Tint, F64) {
  claim 0.0 <= result.1 <= 2.0
  claim if @has_full_knot(column) and 0.52 <= down <= 0.76 { result.1 >= 0.135 }

  x = 2.0 * F64(column) + 0.5
  along = (x - @middle) / @half_width
  billow = 0.65 * noise(@pattern + along * 6.0, down * 4.0 + @churn)
    + 0.35 * noise(@pattern + along * 15.0, down * 9.0 - @churn)
  var density = ramp(-0.1, 0.3, outline(along, down) + 0.7 * (billow - 0.5)) * ramp(0.0, 0.1, down)
  for at, each in @knots {
    invariant 0.0 <= density <= 1.001
    invariant every done in @knots[..at] {
      if done.gathered == 1.0 and done.column == column and 0.52 <= down <= 0.76 { density >= 0.69 }
    }

    density = max(density, each.density(column, down, @half_width))
  }

  lit = fraction(1.1 * billow + 0.3 - 0.8 * down)
  body = shadow.mix(indigo.mix(sunlit, 0.6 * daylight), lit)
  inner = @glows.sum(each => {
    across = (x - each.x) / (0.2 * @half_width)
    up = (down - 0.55) / 0.36
    each.strength * (-across * across - up * up).exp()
  })

  light = fraction(inner) * (0.12 + density * (0.4 + 0.45 * billow))
  shown = density * (0.2 + 0.4 * lit) + 0.7 * light
  (sky.mix(body, 0.94 * density).mix(lightning, light), shown)
}
