// Grows the shape of one sprite: a bell, with tendrils that feel their way down between the stains
// that are already on the paper. It only proposes dots, and the paper has the last word.
import random { Rng }
import ./paper { Extent, Paper, Place, Stain, max_extent }

pub const opening_ticks = 20  // how long pigment takes to reach the rim of the bell
pub const running_ticks = 60  // and then the tip of the longest tendril

// What a sprite would look like on empty paper, in dots.
pub data Form {
  heart: Place,  // the middle of the bell's underside, where the sprite opens
  radius: F64,
  rise: F64,       // the height of the bell
  length: Extent,  // of the longest tendril
} where 1.0 <= radius <= F64(max_extent), rise >= 1.0

pub data Drop { place: Place, stain: Stain }

fn is_in_range(place: Place) -> Bool { 0 <= place.x < max_extent and 0 <= place.y < max_extent }

// The running end of a tendril.
type Tip {
  place: Place,
  lean: F64,         // how far it would like to move sideways for each dot that it falls
  carry: F64 = 0.0,  // sideways movement that hasn't yet added up to a whole dot
  end_y: Int,
}
  claim is_in_range(@place) and @end_y <= 2 * max_extent

type Growth { paper: read Paper, sprite: Int, form: Form, drops: Map<Place, Stain> }
  claim @drops.has(@form.heart)
  claim every place, stain in @drops { stain.sprite == @sprite and @paper.is_open(place, @sprite) }

// The drops are all one sprite's, each has a dot to itself, and the paper has room for them all.
pub spec fn have_room(drops: [Drop], paper: Paper, sprite: Int) -> Bool {
  (every drop in drops {
    drop.stain.sprite == sprite and paper.is_open(drop.place, sprite)
  })
    and every later in 0..drops.size, earlier in 0..later {
      drops[earlier].place != drops[later].place
    }
}

pub spec fn reaches(drops: [Drop], place: Place) -> Bool {
  any drop in drops { drop.place == place }
}

// Returns the sprite's dots, beginning with its heart, or nothing if the heart's place is taken.
pub fn grow(paper: Paper, sprite: Int, form: Form, edit rng: Rng) -> List<Drop> {
  claim never panics
  claim have_room(result, paper, sprite)
  claim if result.size > 0 or paper.is_open(form.heart, sprite) { reaches(result, form.heart) }

  if not paper.is_open(form.heart, sprite) { return [] }
  heart = Stain { sprite, delay: 0, depth: 0.0 }
  var growth = Growth { paper, sprite, form, drops: Map.of_pairs([(form.heart, heart)]) }
  growth.open_bell()
  growth.raise_wisps(edit rng)
  var tips = growth.first_tips(edit rng)
  while tips.pop() is some(tip) { tips.append(growth.run_tendril(tip, edit rng)) }
  growth.drops.map((place, stain) => Drop { place, stain })
}

fn Growth.can_enter(self, place: Place) -> Bool {
  not @drops.has(place) and @paper.is_open(place, @sprite)
}

// How far out in the bell a place is: 0 at the heart, and 1 on the rim.
fn Form.bell_distance(self, place: Place) -> F64 {
  across = F64(place.x - @heart.x) / (@radius + 0.5)
  up = F64(@heart.y - place.y) / @rise

  // The underside is much flatter than the dome.
  height = if up < 0.0 { up * 3.0 } else { up }
  (across * across + height * height).sqrt()
}

fn neighbors(place: Place) -> [Place; 4] {
  [
    Place { ..place, x: place.x + 1 },
    Place { ..place, x: place.x - 1 },
    Place { ..place, y: place.y + 1 },
    Place { ..place, y: place.y - 1 },
  ]
}

// Floods outward from the heart, so the bell presses against an older stain and never jumps it.
fn Growth.open_bell(edit self) {
  var frontier = copy neighbors(@form.heart)[..]
  while frontier.pop() is some(place) {
    if not @can_enter(place) { continue }
    distance = @form.bell_distance(place)
    if distance > 1.0 { continue }
    delay = (distance * F64(opening_ticks)).to_int_clamped(0, opening_ticks)
    @drops[place] = Stain { sprite: @sprite, delay, depth: 0.0 }
    frontier.extend(neighbors(place))
  }
}

// Frays the top of the bell into short streaks, as a real sprite's is.
fn Growth.raise_wisps(edit self, edit rng: Rng) {
  reach = @form.radius.to_int_clamped()
  for offset in -reach..=reach by 2 {
    var place = Place { ..@form.heart, x: @form.heart.x + offset }
    if not @drops.has(place) { continue }
    while @drops.has(place) { place.y -= 1 }
    for _ in 0..(0.7 * @form.rise * rng.float()).round().to_int_clamped() {
      if not @can_enter(place) { break }
      @drops[place] = Stain { sprite: @sprite, delay: opening_ticks, depth: 0.0 }
      place.y -= 1
    }
  }
}

// Hangs a tendril from every few dots of the bell's underside. The middle ones are the longest.
fn Growth.first_tips(self, edit rng: Rng) -> List<Tip> {
  var tips = List<Tip>()
  heart = @form.heart
  reach = @form.radius.to_int_clamped()
  spacing = 3 + reach / 12
  for offset in -reach..=reach {
    var place = Place { x: heart.x + offset, y: heart.y }
    if offset % spacing != 0 or not @drops.has(place) { continue }
    while @drops.has(Place { ..place, y: place.y + 1 }) { place.y += 1 }
    outward = F64(offset) / @form.radius
    share = (1.0 - 0.4 * outward.abs()) * (0.65 + 0.35 * rng.float())
    end_y = heart.y + (share * F64(@form.length)).to_int_clamped(0, @form.length)
    tips.push(Tip { place, lean: -0.2 * outward, end_y })
  }

  tips
}

// Runs one tendril to its end, and returns the forks that branched from it.
fn Growth.run_tendril(edit self, start: Tip, edit rng: Rng) -> List<Tip> {
  var tip = start, forks = List<Tip>()
  while tip.place.y < tip.end_y {
    tip.lean = 0.85 * tip.lean + 0.3 * (rng.float() - 0.5) + @swerve(tip.place)
    tip.carry += tip.lean
    wanted = tip.carry.round().to_int_clamped(-1, 1)
    next = @step_down(tip.place, wanted) else break
    tip.carry = (tip.carry - F64(next.x - tip.place.x)).clamp(-0.5, 0.5)
    tip.place = next

    depth = F64(next.y - @form.heart.y) / F64(@form.length)
    delay = opening_ticks + (depth * F64(running_ticks)).to_int_clamped(0, running_ticks)
    @drops[next] = Stain { sprite: @sprite, delay, depth }
    if depth > 0.25 and rng.chance(0.06) {
      lean = if rng.chance(0.5) { 0.9 } else { -0.9 }
      forks.push(Tip { place: next, lean, end_y: rng.between(next.y, tip.end_y) })
    }
  }

  forks
}

// Feels a little way ahead, and returns a lean toward the nearer way around whatever is there.
fn Growth.swerve(self, place: Place) -> F64 {
  require is_in_range(place)

  for offset in [0, 1, -1, 2, -2, 3, -3, 4, -4, 5, -5] {
    if @paper.is_open(Place { x: place.x + offset, y: place.y + 4 }, @sprite) {
      return 0.4 * F64(offset.sign())
    }
  }

  0.0
}

// Picks the free dot below that's nearest to the wanted one. A tendril ends where it would merge
// with another, which keeps them from clotting.
fn Growth.step_down(self, place: Place, wanted: Int) -> Place? {
  require is_in_range(place), -1 <= wanted <= 1
  claim if result is some(next) { next.y == place.y + 1 and @can_enter(next) }

  for offset in [wanted, 0, 1, -1] {
    below = Place { x: place.x + offset, y: place.y + 1 }
    if @drops.has(below) { return none }
    if @paper.is_open(below, @sprite) { return below }
  }

  none
}
