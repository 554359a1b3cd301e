// How a sprite's pigment looks in one cell, as it arrives, bleeds and dries.
import ./night { Night }
import ./paper { Spot }
import ./picture { Cell, dot_bits }
import ./tint { Tint, hex, ramp }

const crimson = hex(0xff2442)
const violet = hex(0xa048f0)
const dry_rose = hex(0xe2a0b4)
const dry_lilac = hex(0x9a8cdc)

// All the stains in one cell, which are always a single sprite's.
pub type Mark {
  bits: u8,
  coverage: F64,  // the part of the cell that's stained
  depth: F64,
  arrives: F64,  // the tick when the pigment gets here
  pub readonly sprite: Int,
}

pub fn mark_at(night: Night, column: Int, row: Int) -> Mark? {
  var bits: u8 = 0, count = 0.0, depth = 0.0, delay = 0.0, owner: Int? = none
  for index, bit in dot_bits {
    spot = Spot { x: 2 * column + index % 2, y: 4 * row + index / 2 }
    stain = night.paper.stain_at(spot) else continue
    bits |= bit
    count += 1.0
    depth += stain.depth
    delay += F64(stain.delay)
    owner = stain.sprite
  }

  sprite = try owner
  arrives = F64(night.sprites[sprite].opens()) + delay / count
  Mark { bits, coverage: count / 8.0, depth: depth / count, arrives, sprite }
}

// Lays the pigment over the sky. `grain`, from 0 to 1, is how much of it the paper takes up here.
pub fn Mark.paint(self, sky: Tint, grain: F64, tick: Int) -> Cell {
  age = F64(tick) - @arrives
  soaked = ramp(0.0, 20.0, age)

  // The tips turn violet almost at once, while the bell holds its crimson.
  bled = ramp(30.0 - 40.0 * @depth, 90.0 - 50.0 * @depth, age)
  dried = ramp(60.0, 170.0, age)

  // Each sprite dries to a slightly different shade.
  shade = F64(@sprite * 5 % 8) / 8.0
  stain = dry_rose.mix(dry_lilac, (0.5 * shade + 0.9 * @depth).clamp(0.0, 1.0))
  hue = crimson.mix(violet, bled).mix(stain, dried)
  strength = (1.0 - dried * (0.15 + 0.2 * shade + 0.2 * @depth)) * soaked

  // Water carries some of the pigment into the paper around the dots.
  wash = (0.08 + 0.55 * @coverage) * (0.8 + 0.4 * grain) * (1.0 - 0.3 * dried)
  Cell {
    shape: :dots(@bits),
    front: tint.color(sky.mix(hue, strength)),
    back: tint.color(sky.mix(hue, strength * wash)),
    tone: tint.level(255.0 * soaked),
  }
}
