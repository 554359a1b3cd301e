// With 256 colors, the least change in a picture can round to a large step, and the next one can
// round straight back. So each spot remembers what it has shown, and waits if a step would flicker.
import ./flicker { flash_frames, return_frames }
import ./picture { Color, basic_color }

const step_limit = 4000  // in hundredths, as a brightness is

// Before dawn, the cloud's grays are all darker than this. A brighter color with no more blue than
// red is the horizon's or a dry stain's.
const night_gray_limit = 8000

const basic_colors = List.filled_by(240, place => basic_color(16 + place))

// A color that a spot jumped away from, and the first frame without it.
data Jump { from: Color, frame: Int }

// A cell's text or its background, in 256 colors.
pub type BasicSpot {
  pub readonly color: Color,
  pub readonly frame: Size = 0,
  rose_at: Int = -flash_frames,  // the last frame that was brighter than the one before it
  fell_at: Int = -flash_frames,
  jumps: List<Jump> = [],
  history: ProofOnly<List<Color>>,  // its color in every frame so far, at 20 to a second
}
  claim @history.size == @frame + 1 and @history[@frame] == @color
  // Its brightness never moves by as much as 40 in a frame.
  claim every at in 1..=@frame { gain(@history, at).abs() < 4000 }
  // For half a second after a jump, it doesn't come back to the old color, or even near it.
  claim every at in 1..=@frame, later in at..=@frame {
    if later - at <= 10 and is_jump(@history[at - 1], @history[at]) {
      is_jump(@history[at - 1], @history[later])
    }
  }
  // It never turns around twice within two seconds, however slightly, so it can't flash twice.
  claim every first in 1..=@frame, second in first..=@frame, third in second..=@frame {
    if third - first <= 40 {
      not zigzags(gain(@history, first), gain(@history, second), gain(@history, third))
    }
  }
  // What it remembers is true to its history.
  claim -flash_frames <= @rose_at <= @frame and -flash_frames <= @fell_at <= @frame
  claim if @rose_at > @fell_at { @rose_at >= 1 and gain(@history, @rose_at) > 0 }
  claim if @fell_at > @rose_at { @fell_at >= 1 and gain(@history, @fell_at) < 0 }
  claim every at in 1..=@frame {
    (gain(@history, at) <= 0 or at <= @rose_at) and (gain(@history, at) >= 0 or at <= @fell_at)
  }
  claim every at in 1..=@frame {
    if @frame - at <= 10 and is_jump(@history[at - 1], @history[at]) {
      @jumps.has(Jump { from: @history[at - 1], frame: at })
    }
  }

spec fn light(color: Color) -> Int { 30 * color.red + 59 * color.green + 11 * color.blue }

spec fn gain(history: [Color], at: Int) -> Int { light(history[at]) - light(history[at - 1]) }

spec fn zigzags(first: Int, second: Int, third: Int) -> Bool {
  (first > 0 and second < 0 and third > 0) or (first < 0 and second > 0 and third < 0)
}

spec fn is_jump(from: Color, to: Color) -> Bool {
  (Int(from.red) - to.red).abs() > 20
    or (Int(from.green) - to.green).abs() > 20
    or (Int(from.blue) - to.blue).abs() > 20
}

// A blue, a violet or a gray.
spec fn suits_storm(color: Color) -> Bool {
  (color.blue >= color.red and color.blue > color.green) or color.red == color.green == color.blue
}

// Until dawn, the cloud is only asked for these. The rest are the horizon's or a dry stain's.
spec fn suits_night(color: Color) -> Bool {
  suits_storm(color) and (color.blue > color.red or light(color) < 8000)
}

fn differences(a: Color, b: Color) -> [Int; 3] {
  [Int(a.red) - b.red, Int(a.green) - b.green, Int(a.blue) - b.blue]
}

fn are_far(a: Color, b: Color) -> Bool { differences(a, b).any(each => each.abs() > 20) }

fn distance(a: Color, b: Color) -> Int { differences(a, b).sum(each => each * each) }

fn is_stormy(color: Color) -> Bool {
  if color.blue == color.green {
    color.red == color.blue
  } else {
    color.blue >= max(color.red, color.green)
  }
}

fn is_of_night(color: Color) -> Bool {
  is_stormy(color) and (color.blue > color.red or color.brightness() < night_gray_limit)
}

// Returns `to` if it's within one step, and otherwise a color on the way there.
fn step_toward(from: Color, to: Color) -> Color {
  gap = to.brightness() - from.brightness()
  if gap.abs() < step_limit { return to }

  // The quickest way from one blue to another can lead through orange or green.
  is_storm = is_stormy(from) and is_of_night(to)
  within_reach = basic_colors.filter(color => {
    0 < (color.brightness() - from.brightness()) * gap.sign() < step_limit
      and (not is_storm or is_stormy(color))
  })

  within_reach.min_by(color => {
    steps_left = (to.brightness() - color.brightness()).abs() / step_limit
    (steps_left, distance(from, color) + distance(color, to))
  }) else panic("the grays are only 10 apart")
}

pub fn BasicSpot.new(color: Color) -> BasicSpot {
  BasicSpot { color, history: proof_only([color]) }
}

pub fn BasicSpot.can_show(self, color: Color) -> Bool {
  if color == @color { return true }
  change = color.brightness() - @color.brightness()
  rises_again = change > 0 and @fell_at >= @rose_at and @frame - @rose_at < flash_frames
  falls_again = change < 0 and @rose_at >= @fell_at and @frame - @fell_at < flash_frames
  change.abs() < step_limit
    and not rises_again
    and not falls_again
    and @jumps.all(jump => are_far(jump.from, color))
}

// A step toward the wanted color, or its own color if it has to wait.
pub fn BasicSpot.next_color(self, wanted: Color) -> Color {
  claim @can_show(result)

  // However far it has to catch up, the storm keeps its colors on the way.
  claim if suits_storm(@color) and suits_night(wanted) { suits_storm(result) }

  next = step_toward(@color, wanted)
  if @can_show(next) { next } else { @color }
}

// Goes on to the next frame.
pub fn BasicSpot.show(edit self, color: Color) {
  proved require @can_show(color)
  claim @color == color and @frame == old @frame + 1
  claim @history == old @history + [color]

  frame = @frame + 1
  if color.brightness() > @color.brightness() { @rose_at = frame }
  if color.brightness() < @color.brightness() { @fell_at = frame }
  @jumps.retain(jump => jump.frame > frame - return_frames)
  if are_far(@color, color) { @jumps.push(Jump { from: @color, frame }) }
  @frame = frame
  @color = color
  @history = proof_only(@history + [color])
}
