// The two clocks in the margin: the hours of the night, and the time that the red was really there.
import random
import ./night { Night, Sprite, breath_ticks }
import ./storm { Tick, dawn }

type NightMinutes = Int where 420 <= it <= 600
type RedMs = Int where 960 <= it <= 1040

// What the clocks will read at dawn.
pub type Clocks { night_minutes: NightMinutes, red_ms: RedMs }

pub fn Clocks.new(seed: Int) -> Clocks {
  var rng = random.stream(seed, 1)
  Clocks { night_minutes: rng.between(420, 600), red_ms: rng.between(960, 1040) }
}

fn Clocks.minutes_at(self, tick: Tick) -> Int { @night_minutes * tick / dawn }

// How many ticks of its breath a sprite has had so far.
fn ticks_open(sprite: Sprite, tick: Tick) -> Int { (tick - sprite.opens()).clamp(0, breath_ticks) }

// The red that has shown so far. A larger sprite counts for more, as it really lasts longer.
fn exposure(sprites: [Sprite], tick: Tick) -> Int {
  sprites.sum(sprite => sprite.dot_count * ticks_open(sprite, tick))
}

fn Clocks.red_ms_at(self, night: Night, tick: Tick) -> Int {
  proved require night.sprites.size >= 1
  claim result == @exact_red_ms(night, tick)

  // By dawn, the red has lasted about a second.
  claim if tick == dawn { 960 <= result <= 1040 }

  whole = exposure(night.sprites, dawn)

  // The first sprite has been red, so there's always something to divide by.
  prove whole > 0
  @red_ms * exposure(night.sprites, tick) / whole
}

spec fn exact_exposure(sprites: [Sprite], tick: Tick) -> Int {
  sprites.sum(sprite => sprite.dot_count * ticks_open(sprite, tick))
}

spec fn Clocks.exact_red_ms(self, night: Night, tick: Tick) -> Int {
  whole = exact_exposure(night.sprites, dawn)
  if whole <= 0 { 0 } else { @red_ms * exact_exposure(night.sprites, tick) / whole }
}

// Neither clock ever runs backward.
pub proof fn clocks_run_forward(clocks: Clocks, night: Night, earlier: Tick, later: Tick) {
  require earlier <= later
  claim clocks.minutes_at(earlier) <= clocks.minutes_at(later)
  claim clocks.exact_red_ms(night, earlier) <= clocks.exact_red_ms(night, later)
}

// The red clock runs only while a sprite is open.
pub proof fn red_clock_waits(clocks: Clocks, night: Night, tick: Tick, next: Tick) {
  require next == tick + 1
  require every sprite in night.sprites { not sprite.is_open(tick) }
  claim clocks.exact_red_ms(night, next) == clocks.exact_red_ms(night, tick)
}

// Both clocks start from nothing, and the night lasts 7 to 10 hours.
pub proof fn clocks_span_the_night(clocks: Clocks, night: Night) {
  claim clocks.minutes_at(0) == 0 and clocks.exact_red_ms(night, 0) == 0
  claim 7 * 60 <= clocks.minutes_at(dawn) <= 10 * 60
}

pub fn Clocks.night_text(self, tick: Tick) -> Text {
  minutes = @minutes_at(tick)
  "{minutes / 60}h {(minutes % 60).zero_pad(2)}m of night"
}

// The night clock as it's written in a file's name.
pub fn Clocks.night_label(self, tick: Tick) -> Text {
  minutes = @minutes_at(tick)
  "{minutes / 60}h{(minutes % 60).zero_pad(2)}m"
}

pub fn Clocks.red_text(self, night: Night, tick: Tick) -> Text {
  proved require night.sprites.size >= 1

  ms = @red_ms_at(night, tick)
  "{ms / 1000}.{(ms % 1000).zero_pad(3)}s of red"
}
