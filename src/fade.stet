// Every moving picture passes through here on its way to the terminal. So however the night jumps,
// as it does when it's skipped to dawn, what's shown can only change a little in each frame.
import ./picture { Cell, Color, Picture }

// The most that a level, from 0 to 255, changes in one frame.
pub type Pace = Int where 1 <= it <= 20

pub spec fn is_gentle(before: Cell, after: Cell) -> Bool {
  after.shape == before.shape
    and is_near(before.front, after.front, 20)
    and is_near(before.back, after.back, 20)
    and (Int(before.tone) - after.tone).abs() <= 20
}

pub spec fn is_near(a: Color, b: Color, limit: Int) -> Bool {
  (Int(a.red) - b.red).abs() <= limit
    and (Int(a.green) - b.green).abs() <= limit
    and (Int(a.blue) - b.blue).abs() <= limit
}

pub spec fn have_same_size(a: Picture, b: Picture) -> Bool {
  a.size == b.size and every y in 0..a.size { a[y].size == b[y].size }
}

fn step_level(from: u8, to: u8, pace: Pace) -> u8 {
  // It never overshoots, so a fade can't flicker, and it always arrives.
  claim (Int(result) - to).abs() == max((Int(from) - to).abs() - pace, 0)
  claim min(from, to) <= result <= max(from, to)

  u8(Int(to).clamp(from - pace, from + pace))
}

pub fn step_color(from: Color, to: Color, pace: Pace) -> Color {
  Color {
    red: step_level(from.red, to.red, pace),
    green: step_level(from.green, to.green, pace),
    blue: step_level(from.blue, to.blue, pace),
  }
}

fn step_cell(from: Cell, to: Cell, pace: Pace) -> Cell {
  claim is_gentle(from, result)

  Cell {
    shape: from.shape,
    front: step_color(from.front, to.front, pace),
    back: step_color(from.back, to.back, pace),
    tone: step_level(from.tone, to.tone, pace),
  }
}

// Returns the frame that follows `shown`, on the way to `target`.
pub fn step(shown: Picture, target: Picture, pace: Pace) -> Picture {
  require shown.size == target.size
  require every y in 0..shown.size { shown[y].size == target[y].size }

  // Brightness always changes gently.
  claim have_same_size(result, shown)
  claim every y in 0..shown.size, x in 0..shown[y].size { is_gentle(shown[y][x], result[y][x]) }

  List.filled_by(shown.size, y => {
    List.filled_by(shown[y].size, x => step_cell(shown[y][x], target[y][x], pace))
  })
}

test "a fade arrives at its target" (from: Cell, to: Cell, pace: Pace) {
  target: Picture = [[Cell { ..to, shape: from.shape }]]
  var shown: Picture = [[from]]
  for _ in 0..255.ceil_div(pace) { shown = step(shown, target, pace) }
  expect shown == target
}
