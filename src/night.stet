// Plans a whole night from its seed: every stroke, and every sprite with its stain. What's on show
// at any tick is then worked out from the plan, which never changes.
import random { Rng }
import ./paper { Paper, Place }
import ./sprite { Drop, Form }
import ./storm { Storm, Stroke, Tick, stroke_count }

pub const answer_ticks = 14    // from a stroke to the opening of its sprite
pub const breath_ticks = 100   // how long a sprite stays open
const sites_tried = 40         // for each stroke
const fewest_tendril_dots = 7  // with less, it would be a blot and not a sprite

pub const max_columns = 500
pub const max_rows = 150

pub type Columns = Int where 40 <= it <= max_columns
pub type Rows = Int where 12 <= it <= max_rows

// The picture's size in character cells.
pub data Canvas { columns: Columns, rows: Rows }

// The rows that the sprites hang in. The cloud and the ground are below them.
pub fn Canvas.sky_rows(self) -> Int { @rows * 7 / 10 }

pub data Sprite {
  stroke: Stroke,  // the one that it answers
  form: Form,
  dot_count: Size,
}

pub fn Sprite.opens(self) -> Int { @stroke.tick + answer_ticks }

pub fn Sprite.is_open(self, tick: Int) -> Bool { @opens() <= tick < @opens() + breath_ticks }

pub type Night {
  pub readonly seed: Int,
  pub readonly canvas: Canvas,
  pub readonly storm: Storm,
  pub readonly strokes: List<Stroke>,
  pub readonly sprites: List<Sprite>,  // A stain's `sprite` is a position in this list.
  pub readonly paper: Paper,
}
  claim @paper.width == 2 * @canvas.columns and @paper.height == 4 * @canvas.sky_rows()
  claim @storm.sky_width == @paper.width
  // Every sprite answers a stroke in the cloud directly below.
  claim every stroke in @strokes { @storm.holds(stroke) }
  claim every each in @sprites {
    @strokes.has(each.stroke) and each.form.heart.x == each.stroke.x
  }
  // Each sprite has left a stain at its heart.
  claim every index, each in @sprites {
    each.dot_count >= 1
      and @paper.stain_at(each.form.heart) is some(stain)
      and stain.sprite == index
  }
  // Every stain is one of those sprites'.
  claim @paper.has_only_sprites_below(@sprites.size)
  // No sprite is still open at dawn.
  claim every each in @sprites { each.stroke.tick + answer_ticks + breath_ticks < storm.dawn }

// A place where the next sprite might go, and what would grow there.
type Site { stroke: Stroke, form: Form, drops: List<Drop> }

fn Site.tendril_dots(self) -> Int { @drops.count(drop => drop.stain.depth > 0.0) }

pub fn Night.new(seed: Int, canvas: Canvas) -> Night {
  // Every seed gets its night, at any size.
  claim never panics
  claim result.seed == seed and result.canvas == canvas
  claim result.strokes.size == 25 and result.sprites.size >= 1

  var rng = random.new(seed)
  paper = Paper.new(canvas.columns * 2, canvas.sky_rows() * 4)
  storm = Storm { sky_width: paper.width, is_eastbound: rng.chance(0.5) }
  var night = Night { seed, canvas, storm, strokes: [], sprites: [], paper }
  for turn in 0..stroke_count { night.add_stroke(turn, edit rng) }
  night
}

fn Night.add_stroke(edit self, turn: Int, edit rng: Rng) {
  require 0 <= turn < stroke_count
  claim @seed == old @seed and @canvas == old @canvas
  claim @strokes.size == old @strokes.size + 1 and @sprites.size >= max(old @sprites.size, 1)

  tick = storm.turn_start(turn) + rng.between(0, storm.stroke_jitter)
  site = @best_site(turn, tick, edit rng)
  @strokes.push(site.stroke)

  // The first sprite has the whole sky, and always opens.
  is_answered =
    @sprites.is_empty() or (rng.chance(0.9) and site.tendril_dots() >= fewest_tendril_dots)
  if not is_answered { return }

  lay_down(edit @paper, site.drops, proof_only(@sprites.size))
  @sprites.push(Sprite { stroke: site.stroke, form: site.form, dot_count: site.drops.size })
}

// Soaks a new sprite into the paper.
fn lay_down(edit paper: Paper, drops: [Drop], newest: ProofOnly<Int>) {
  proved require newest >= 0 and paper.has_only_sprites_below(newest)
  proved require sprite.have_room(drops, paper, newest)
  claim paper.width == old paper.width and paper.height == old paper.height
  claim paper.has_only_sprites_below(newest + 1)

  // The paper takes every drop, and keeps every stain that it had.
  claim every drop in drops { identical(paper.stain_at(drop.place), some(drop.stain)) }
  claim every y in 0..paper.height, x in 0..paper.width {
    if (old paper).rows[y][x] is not none { identical(paper.rows[y][x], (old paper).rows[y][x]) }
  }

  for at, drop in drops {
    invariant every done in 0..at {
      identical(paper.stain_at(drops[done].place), some(drops[done].stain))
    }

    invariant every left in at..drops.size { paper.stain_at(drops[left].place) is none }
    invariant every y in 0..paper.height, x in 0..paper.width {
      identical(paper.rows[y][x], (old paper).rows[y][x])
        or ((old paper).rows[y][x] is none
          and paper.rows[y][x] is some(stain)
          and stain.sprite == newest)
    }

    _ = paper.soak(drop.place, drop.stain)
  }
}

// Tries the same sprite in several places over the cloud, and keeps the one that suits it best.
fn Night.best_site(self, turn: Int, tick: Tick, edit rng: Rng) -> Site {
  require 0 <= turn < stroke_count, 0 < tick < storm.dawn
  claim result.stroke.tick == tick
  claim @storm.holds(result.stroke) and result.form.heart.x == result.stroke.x
  claim sprite.have_room(result.drops, @paper, @sprites.size)
  claim if result.drops.size > 0 or @sprites.is_empty() {
    sprite.reaches(result.drops, result.form.heart)
  }

  // Large sprites come early, and smaller ones fill in between them.
  lateness = F64(turn) / F64(stroke_count)
  vigor = if turn == 0 { 0.8 } else { 0.25 + 0.75 * mostly_small(edit rng) }
  scale = (1.0 - 0.3 * lateness) * vigor

  // They hang at all heights. Left to choose, each would take the top, where there's most room.
  altitude = rng.float()
  var best = @try_site(tick, scale, altitude, edit rng)
  for _ in 1..sites_tried {
    site = @try_site(tick, scale, altitude, edit rng)
    if @merit(site) > @merit(best) { best = site }
  }

  best
}

fn Night.try_site(self, tick: Tick, scale: F64, altitude: F64, edit rng: Rng) -> Site {
  require 0 < tick < storm.dawn
  require 0.0 <= scale <= 1.001, 0.0 <= altitude <= 1.0
  claim never panics
  claim result.stroke.tick == tick
  claim @storm.holds(result.stroke) and result.form.heart.x == result.stroke.x
  claim sprite.have_room(result.drops, @paper, @sprites.size)
  claim if result.drops.size > 0 or @sprites.is_empty() {
    sprite.reaches(result.drops, result.form.heart)
  }

  stroke = @storm.strike(tick, edit rng)
  height = F64(@paper.height)
  radius = 1.0 + scale * F64(@paper.width) / 14.0
  rise = min(2.0 + scale * height / 7.0, 1.4 * radius)
  sag = (0.34 * (1.0 - altitude) + 0.3 * mostly_small(edit rng)) * (1.0 - 0.5 * scale)
  y = (rise + 2.0 + sag * height).to_int_clamped()
  prove 0 <= stroke.x < @paper.width
  prove 32.0 <= height <= 420.0
  prove 0.0 <= sag <= 0.65
  prove 1.0 <= rise <= 2.01 + height / 6.9
  prove sag * height <= 0.66 * height
  prove 0 <= y < @paper.height
  prove 1.0 <= radius <= 2000.0
  prove height * (0.45 + 0.7 * scale) >= 2.0
  length = min((height * (0.45 + 0.7 * scale)).to_int_clamped(), @paper.height - y)
  form = Form { heart: Place { x: stroke.x, y }, radius, rise, length }
  Site { stroke, form, drops: sprite.grow(@paper, @sprites.size, form, edit rng) }
}

// A number from 0 to 1, which is under a quarter half of the time.
fn mostly_small(edit rng: Rng) -> F64 {
  claim 0.0 <= result <= 1.0001

  root = rng.float()
  root * root
}

// Roomy sites are better, above all for tendrils, and so are those that the cloud will soon leave.
fn Night.merit(self, site: Site) -> F64 {
  F64(site.drops.size + 3 * site.tendril_dots()) * (1.0 + 0.3 * @storm.lag(site.stroke))
}
