// In a faster night, the cloud's light comes and goes so quickly that its spots would have to wait
// to keep from flickering, each at a time of its own, which would cut the glows up. So here they
// all wait alike: light stays for two seconds, and may also come a little late. The sky waits
// longer still, so that no sprite opens before its stroke has lit the cloud.
import ./flicker { flash_frames, return_frames, turn_frames }
import ./night { Canvas, answer_ticks }
import ./picture { Cell, Color, Palette, Picture }

// How long a spot that has just dimmed would have to wait before it could brighten.
table late_frames(palette: Palette) -> Size {
  :full  => 0
  :basic => return_frames
  :plain => turn_frames
}

// A glow swells by a tick in each frame, and needs `answer_ticks` of them before its sprite opens.
// The clocks get there in as few as two frames, so the sky waits for the rest.
const answer_frames = answer_ticks - 2

// 1 to look for the brightest, and -1 for the dimmest.
type Lean = Int where it == 1 or it == -1

spec fn light(color: Color) -> Int { 30 * color.red + 59 * color.green + 11 * color.blue }

spec fn is_extreme(found: Int, levels: [Int], lean: Int) -> Bool {
  (any at in 0..levels.size { levels[at] == found }) and every at in 0..levels.size {
    if lean == 1 { levels[at] <= found } else { levels[at] >= found }
  }
}

// Each part of a cell, as it was at its brightest or its dimmest in these frames.
fn extreme(frames: [Cell], lean: Lean) -> Cell {
  require frames.size >= 1
  claim is_extreme(light(result.front), frames.map(cell => light(cell.front)), lean)
  claim is_extreme(light(result.back), frames.map(cell => light(cell.back)), lean)
  claim is_extreme(result.tone, frames.map(cell => Int(cell.tone)), lean)

  var found = frames[0]
  for cell in frames {
    if lean * (cell.front.brightness() - found.front.brightness()) >= 0 { found.front = cell.front }
    if lean * (cell.back.brightness() - found.back.brightness()) >= 0 { found.back = cell.back }
    if lean * (Int(cell.tone) - found.tone) >= 0 { found.tone = cell.tone }
  }

  found
}

spec fn are_close(left: Cell, right: Cell, limit: Int) -> Bool {
  (light(left.front) - light(right.front)).abs() <= limit
    and (light(left.back) - light(right.back)).abs() <= limit
    and 100 * (Int(left.tone) - right.tone).abs() <= limit
}

// Lingering makes no edge: it leaves two cells no further apart than they were in some frame.
pub proof fn stays_soft(left: List<Cell>, right: List<Cell>, lean: Lean, limit: Int) {
  require left.size == right.size and left.size >= 1
  require every at in 0..left.size { are_close(left[at], right[at], limit) }
  claim are_close(extreme(left, lean), extreme(right, lean), limit)
}

// Adds the newest frame, and keeps only `age` of those before it.
fn remember<T>(edit frames: List<T>, take newest: T, age: Size) {
  frames.push(newest)
  if frames.size > age + 1 { _ = frames.remove(0) }
}

type CloudCell { painted: List<Cell> = [], held: List<Cell> = [] }

fn CloudCell.follow(edit self, wanted: Cell, late: Size) -> Cell {
  // The brightest of many frames has no short peak, and the dimmest of many has no short dip.
  remember(edit @painted, wanted, flash_frames)
  remember(edit @held, extreme(@painted, 1), late)
  extreme(@held, -1)
}

pub type Linger {
  late: Size,
  cloud: List<List<CloudCell>>,  // every row below the sky
  skies: List<Picture> = [],     // those that are waiting to be shown, from the oldest
}

pub fn Linger.new(canvas: Canvas, palette: Palette) -> Linger {
  row = List.filled(canvas.columns, CloudCell {})
  Linger { late: late_frames(palette), cloud: List.filled(canvas.rows - canvas.sky_rows(), row) }
}

// Once it has, it needs every frame, or the sky would jump ahead and the glows would go out.
pub fn Linger.has_begun(self) -> Bool { not @skies.is_empty() }

// Goes on to the next frame, and returns what to show in place of `wanted`.
pub fn Linger.follow(edit self, take wanted: Picture) -> Picture {
  var band = wanted.split_off(wanted.size - @cloud.size)
  for y, edit row in band {
    for x, edit cell in row { cell = @cloud[y][x].follow(cell, @late) }
  }

  remember(edit @skies, wanted, @late + answer_frames)
  @skies[0] + band
}
