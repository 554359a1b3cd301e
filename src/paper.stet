// The sheet that the sprites are painted on, as a grid of dots. Pigment can only get onto it
// through `soak`, so the rules about stains are all kept here.

// A character cell holds 2 by 4 dots. These are the empty dots that lie between two sprites, at the
// least. They're enough that no cell is ever shared, which lets each sprite keep its own colors.
const channel_width = 2
const channel_height = 3

pub const max_extent = 2000

pub type Extent = Int where 1 <= it <= max_extent

// Pigment reaches every dot of a sprite within four seconds.
pub type Delay = Int where 0 <= it <= 80

// A dot's place. y grows downward.
pub data Place { x: Int, y: Int }

// The pigment in one dot.
pub data Stain {
  sprite: Int,   // which sprite left it
  delay: Delay,  // how many ticks after that sprite opens the pigment gets here
  depth: F64,    // from 0 in the sprite's bell to 1 at the tips of its tendrils
}

pub type Paper {
  pub readonly width: Extent,
  pub readonly height: Extent,
  pub readonly rows: List<List<Stain?>>,
}
  claim @rows.size == @height and every row in @rows { row.size == @width }
  // A dark channel lies between any two sprites, so none crosses or touches another.
  claim every y in 0..@height, x in 0..@width, near_y in 0..@height, near_x in 0..@width {
    if (x - near_x).abs() <= 2 and (y - near_y).abs() <= 3 {
      are_compatible(@rows[y][x], @rows[near_y][near_x])
    }
  }

spec fn are_compatible(first: Stain?, second: Stain?) -> Bool {
  if first is some(a) and second is some(b) { a.sprite == b.sprite } else { true }
}

pub spec fn Paper.has_only_sprites_below(self, count: Int) -> Bool {
  every y in 0..@height, x in 0..@width {
    if @rows[y][x] is some(stain) { 0 <= stain.sprite < count }
  }
}

pub fn Paper.new(width: Extent, height: Extent) -> Paper {
  claim result.width == width and result.height == height
  claim every row in result.rows {
    every dot in row { dot is none }
  }

  blank: Stain? = none
  Paper { width, height, rows: List.filled(height, List.filled(width, blank)) }
}

pub fn Paper.has(self, place: Place) -> Bool { 0 <= place.x < @width and 0 <= place.y < @height }

pub fn Paper.stain_at(self, place: Place) -> Stain? {
  if @has(place) { @rows[place.y][place.x] } else { none }
}

// Says whether the place is on the paper, and clear of every other sprite and its channel.
pub fn Paper.is_open(self, place: Place, sprite: Int) -> Bool {
  claim result
    == (@has(place) and every y in 0..@height, x in 0..@width {
      if (x - place.x).abs() <= 2 and (y - place.y).abs() <= 3 and @rows[y][x] is some(stain) {
        stain.sprite == sprite
      }
    })

  if not @has(place) { return false }
  for y in max(place.y - channel_height, 0)..min(place.y + channel_height + 1, @height) {
    for x in max(place.x - channel_width, 0)..min(place.x + channel_width + 1, @width) {
      if @rows[y][x] is some(stain) and stain.sprite != sprite { return false }
    }
  }

  true
}

// Stains a dot, and returns false if it's stained already or isn't open to that sprite.
pub fn Paper.soak(edit self, place: Place, stain: Stain) -> Bool {
  claim @width == old @width and @height == old @height
  claim result == ((old self).is_open(place, stain.sprite) and (old self).stain_at(place) is none)
  claim if result { identical(@stain_at(place), some(stain)) }

  // A stain never vanishes, and is never painted over.
  claim every y in 0..@height, x in 0..@width {
    if (old @rows)[y][x] is not none or not result or Place { x, y } != place {
      identical(@rows[y][x], (old @rows)[y][x])
    }
  }

  if not @is_open(place, stain.sprite) or @stain_at(place) is not none { return false }
  @rows[place.y][place.x] = stain
  true
}
