// In a faster night, a glow would be a flash, and pigment would be violet before it had gently come
// into view. So each of them is painted from when the clocks say, and ages at a pace of its own.
import ./storm { Tick, dawn, ticks_per_second }

const slow_ticks = ticks_per_second  // A glow swells and pigment soaks in, at a tick to a frame.
const later_speed = 3                // and then goes no faster than this

// For each tick so far, how far whatever began then has got. Anything else keeps up with the
// clocks.
pub type Ages { by_start: List<Size> = [] }

pub fn Ages.new() -> Ages { Ages {} }

// Goes on to the next frame, in which the clocks are at `now`.
pub fn Ages.follow(edit self, now: Tick) {
  // In its first second, nothing moves on by more than a tick in a frame.
  claim every start, age in old @by_start {
    if age < 20 { @by_start[start] <= age + 1 }
  }

  // What has kept up so far still does if the clocks move by one tick, as at the usual speed.
  claim every start, age in old @by_start {
    if start <= now <= start + age + 1 { @by_start[start] == now - start }
  }

  @by_start.grow_to(now + 1, 0)
  for start in 0..=now {
    edit age = @by_start[start]
    age = min(age + if age < slow_ticks { 1 } else { later_speed }, now - start)
  }
}

// The tick at which to paint something that begins at `start`.
pub fn Ages.tick_for(self, start: Int, now: Tick) -> Tick {
  claim min(start, now) <= result <= now

  // Nothing lags in the finished painting.
  claim if now == dawn { result == dawn }

  if now < dawn and @by_start.get(start) is some(age) { min(start + age, now) } else { now }
}

test "at the usual speed nothing lags, however the night pauses" (moves: List<Bool>) {
  var ages = Ages(), now = 0
  for is_playing in moves + List.filled(60, true) {
    if is_playing { now += 1 }
    ages.follow(now)
    for start in 0..now + 5 { expect ages.tick_for(start, now) == now }
  }
}

test "in a faster night, the first second isn't hurried, and a pause lets it catch up" {
  var ages = Ages()
  ticks = List.filled_by(42, frame => {
    now = min(6 * frame, 80)
    ages.follow(now)
    ages.tick_for(0, now)
  })

  expect ticks[..3] == [0, 1, 2]
    and ticks[19..23] == [19, 20, 23, 26]
    and ticks[39..] == [77, 80, 80]
}
