// The commands that can be typed, and where they take the night.
import ./night { Night }
import ./storm { Tick, dawn }

const bloom_ticks = 80  // after it opens, when a sprite is at its fullest

pub type Command = enter | next | keep | dawn | quit

pub const commands_hint = "try Enter, next, keep, dawn or quit"

pub fn parse_command(line: [u8]) -> Command? {
  match try line.trim().lower_ascii().utf8() {
    "" => :enter
    "next" | "n" => :next
    "keep" | "k" => :keep
    "dawn" | "d" => :dawn
    "quit" | "q" => :quit
    else => none
  }
}

// The next tick when a sprite is at its fullest, or dawn if there are no more.
pub fn next_bloom(night: Night, now: Tick) -> Tick {
  claim result > now or result == dawn

  for sprite in night.sprites {
    bloom = sprite.opens() + bloom_ticks
    if bloom > now { return bloom }
  }

  dawn
}

// How many ticks pass in each frame.
pub type Speed = Int where 1 <= it <= 6

// A night that's playing by itself.
pub type Playhead {
  speed: Speed,
  pub readonly tick: Tick = 0,
  pub readonly frames_played: Size = 0,  // not counting pauses
  pause_at: Tick = dawn,
}

pub fn Playhead.new(speed: Speed = 1) -> Playhead { Playhead { speed } }

pub fn Playhead.is_paused(self) -> Bool { @pause_at <= @tick < dawn }

pub fn Playhead.play_on(edit self) { @pause_at = dawn }

pub fn Playhead.advance(edit self) {
  claim old @tick <= @tick <= old @tick + @speed
  claim @pause_at == old @pause_at

  // At any speed, it never passes the moment where it's to pause, and only that slows it down.
  claim @tick <= max(old @tick, @pause_at)
  claim @tick == old @tick + @speed or @tick >= @pause_at

  if @tick < @pause_at {
    @tick = min(@tick + @speed, @pause_at)
    @frames_played += 1
  }
}

// Returns false if it's time to leave.
pub fn Playhead.obey(edit self, command: Command, night: Night) -> Bool {
  // No command turns the night back, which would make stains vanish.
  claim @tick >= old @tick

  // Where `next` stops has nothing to do with the speed.
  claim if command is :next { @tick == old @tick and @pause_at == next_bloom(night, @tick) }

  match command {
    :enter => @pause_at = if @is_paused() { dawn } else { @tick }
    :next => @pause_at = next_bloom(night, @tick)
    :keep => {}
    :dawn => @tick = dawn
    :quit => return false
  }

  true
}

expect parse_command(" Next\t") == :next
expect parse_command("") == :enter
expect parse_command(" K ") == :keep
expect parse_command("keep it") is none
expect parse_command("q") == :quit
expect parse_command("dusk") is none
expect parse_command([0xff]) is none
