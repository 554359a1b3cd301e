import ./samples { smallest }

// The moments where it pauses if `next` is typed at every pause, and at last the dawn.
fn stops(night: Night, speed: Speed) -> List<Int> {
  var head = Playhead(speed), ticks = List<Int>()
  while head.tick < dawn {
    _ = head.obey(:next, night)
    while not head.is_paused() and head.tick < dawn { head.advance() }
    ticks.push(head.tick)
  }

  ticks
}

test "at any speed, next stops at every sprite's fullest in turn" (seed: Int, speed: Speed) {
  night = Night(seed, smallest)
  expect stops(night, speed) == night.sprites.map(sprite => sprite.opens() + 80) + [dawn]
}

test "typed while the night plays, next stops at the first of those that's still to come" (
  seed: Int,
  speed: Speed,
  frames: u16,
) {
  night = Night(seed, smallest)
  var head = Playhead(speed)
  for _ in 0..frames % (dawn / speed) { head.advance() }
  expected = stops(night, 1).first_where(stop => stop > head.tick)
  _ = head.obey(:next, night)
  for _ in 0..dawn { head.advance() }
  expect head.tick == expected
}
