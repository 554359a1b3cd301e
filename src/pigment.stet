// How a sprite's pigment looks in one cell, as it arrives, bleeds and dries.
import ./ages { Ages }
import ./night { Night, Sprite, breath_ticks }
import ./paper { Paper, Place }
import ./picture { Cell, dot_bits }
import ./storm { Tick, dawn }
import ./tint { Tint, hex, ramp }

const crimson = hex(0xff2442)
const violet = hex(0xa048f0)
const dry_rose = hex(0xf2a2b8)
const dry_lilac = hex(0xac98f0)

// All the stains in one cell, which are always a single sprite's.
pub type Mark {
  pub readonly bits: u8,
  coverage: F64,  // the part of the cell that's stained
  depth: F64,
  arrives: F64,  // the tick when the pigment gets here
  pub readonly sprite: Int,
}
  // It has time to soak in before dawn.
  claim @arrives <= F64(dawn) - 20.25

// The braille pattern of the dots that are stained in one cell, as Unicode numbers them.
pub spec fn pattern(paper: Paper, column: Int, row: Int) -> Int {
  (x, y) = (2 * column, 4 * row)
  dot(paper, x, y, 0x01)
    + dot(paper, x + 1, y, 0x08)
    + dot(paper, x, y + 1, 0x02)
    + dot(paper, x + 1, y + 1, 0x10)
    + dot(paper, x, y + 2, 0x04)
    + dot(paper, x + 1, y + 2, 0x20)
    + dot(paper, x, y + 3, 0x40)
    + dot(paper, x + 1, y + 3, 0x80)
}

spec fn dot(paper: Paper, x: Int, y: Int, bit: Int) -> Int {
  if 0 <= x < paper.width and 0 <= y < paper.height and paper.rows[y][x] is not none {
    bit
  } else {
    0
  }
}

pub fn mark_at(night: Night, column: Int, row: Int) -> Mark? {
  claim pattern(night.paper, column, row) == if result is some(mark) { Int(mark.bits) } else { 0 }

  var bits: u8 = 0, count = 0, depth = 0.0, delay = 0, owner: Int? = none
  for index, bit in dot_bits {
    place = Place { x: 2 * column + index % 2, y: 4 * row + index / 2 }
    stain = night.paper.stain_at(place) else continue
    bits |= bit
    count += 1
    depth += stain.depth
    delay += stain.delay
    owner = stain.sprite
  }

  sprite = try owner
  arrives = mean_arrival(night.sprites[sprite].opens(), delay, count)
  Mark { bits, coverage: F64(count) / 8.0, depth: depth / F64(count), arrives, sprite }
}

fn mean_arrival(opens: Int, total_delay: Int, count: Int) -> F64 {
  proved require 0 <= opens < dawn - breath_ticks
  proved require 1 <= count <= 8, 0 <= total_delay <= 80 * count
  claim result <= F64(dawn) - 20.25

  F64(opens) + F64(total_delay) / F64(count)
}

// Reddens the air around an open sprite. This is light and not pigment, so it leaves nothing.
pub fn add_halo(sky: Tint, sprite: Sprite, place: Place, tick: Int) -> Tint {
  breath = F64(tick - sprite.opens()) / F64(breath_ticks)
  strength = ramp(0.0, 0.35, breath) - ramp(0.4, 1.0, breath)
  form = sprite.form
  across = F64(place.x - form.heart.x) / (1.6 * form.radius + 4.0)
  below = F64(place.y - form.heart.y)
  down = below / if below < 0.0 { 1.5 * form.rise + 2.0 } else { 0.5 * F64(form.length) + 2.0 }
  sky.mix(crimson, 0.2 * strength * (-across * across - down * down).exp())
}

// Lays the pigment over the sky. `grain`, from 0 to 1, is how much of it the paper takes up here.
pub fn Mark.paint(self, sky: Tint, grain: F64, tick: Tick, ages: Ages) -> Cell {
  claim result.shape == :dots(@bits)
  claim if tick == dawn { result.tone == 255 }

  age = F64(ages.tick_for(@arrives.to_int_clamped(), tick)) - @arrives
  soaked = ramp(0.0, 20.0, age)

  // A tendril turns violet just behind its running tip, while the bell holds its crimson.
  thinness = ramp(0.0, 0.45, @depth)
  bled = ramp(60.0 - 48.0 * thinness, 115.0 - 70.0 * thinness, age)
  dried = ramp(80.0 - 30.0 * @depth, 190.0, age)

  // Each sprite dries to a slightly different shade.
  shade = F64(@sprite * 5 % 8) / 8.0
  stain =
    dry_rose.mix(dry_lilac, (0.5 * shade + 0.9 * @depth + 0.4 * (0.5 - grain)).clamp(0.0, 1.0))
  hue = crimson.mix(violet, bled).mix(stain, dried)
  strength = (1.0 - dried * (0.36 - 0.34 * grain + 0.15 * shade + 0.08 * @depth)) * soaked

  // Water carries some of the pigment into the paper around the dots.
  wash = (0.04 + 0.4 * @coverage + 0.25 * @coverage * @coverage) * (0.65 + 0.6 * grain)
    * (1.0 - 0.3 * dried)
  Cell {
    shape: :dots(@bits),
    front: tint.color(sky.mix(hue, strength)),
    back: tint.color(sky.mix(hue, strength * wash)),
    tone: tint.level(255.0 * soaked),
  }
}
