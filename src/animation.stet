// Makes the frames of a night that's playing. `follow` has everything that a frame goes through
// before it's printed, in order.
import ./ages { Ages }
import ./fade { Pace }
import ./linger { Linger }
import ./picture { Palette, Picture }
import ./playhead { Speed }
import ./scene { Scene }
import ./steady { Steady }
import ./storm { Tick, dawn }

const night_pace: Pace = 20  // enough to keep up with any sprite
const dawn_pace: Pace = 4    // a skip to dawn changes the whole picture, so it's much slower

pub type Animation {
  ages: Ages = Ages(),
  faded: Picture,
  linger: Linger?,                         // Only a faster night has one.
  pub readonly steady: Steady,             // the frame to print
  pub readonly is_finished: Bool = false,  // That frame is the painting that a pipe prints.
}

pub fn Animation.new(scene: Scene, palette: Palette, speed: Speed) -> Animation {
  dusk = scene.picture(0)
  Animation {
    steady: Steady(dusk, palette, speed),
    faded: dusk,
    linger: if speed > 1 { Linger(scene.night.canvas, palette) } else { none },
  }
}

// Goes on to the next frame, in which the clocks are at `tick`.
pub fn Animation.follow(edit self, scene: Scene, tick: Tick) {
  claim fade.have_same_size(@faded, old @faded)
  claim every y in 0..@faded.size, x in 0..@faded[y].size {
    fade.is_gentle((old @faded)[y][x], @faded[y][x])
  }

  // 1. Paint the moment. Each glow and sprite has an age of its own, so that a faster night doesn't
  // turn it into a flash. At the usual speed, the ages keep up with the clocks.
  @ages.follow(tick)
  painted = scene.picture(tick, @ages)

  // 2. Fade toward that, so that the picture changes gently even if the clocks jump.
  @faded = fade.step(@faded, painted, if tick == dawn { dawn_pace } else { night_pace })

  // 3. With 256 colors, round it now, since the later steps go by the colors that will be seen.
  var wanted = @steady.round(@faded)

  // 4. In a faster night, let the cloud's light linger, and have the sky wait for it. Otherwise the
  // next step would hold up each spot at a time of its own, and cut the glows up. There's no light
  // before the first stroke, so a `dawn` that's typed sooner fades in alike at any speed.
  is_storming = scene.night.strokes[0].tick <= tick < dawn
  if edit @linger is some(linger) and (is_storming or linger.has_begun()) {
    wanted = linger.follow(wanted)
  }

  // 5. Hold back whatever would still flicker, or make a stain blink, in the terminal's colors.
  @steady.follow(wanted)

  @is_finished = tick == dawn and @faded == painted and @steady.has_reached(painted)
}
