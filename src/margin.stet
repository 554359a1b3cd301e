// The words under the picture.
import ./scene { Scene }
import ./storm { Tick, dawn }

// The two clocks, one at each end of the line, with the first of the notes that fits between them.
pub fn clocks(scene: Scene, tick: Tick, notes: [Text], width: Int) -> Text {
  left = " {scene.clocks.night_text(tick)}"
  right = "{scene.clocks.red_text(scene.night, tick)} "
  room = max(width - left.size - right.size, 0)
  middle =
    notes.first_where(note => note.size + 2 <= room).map(note => centered(note, room)) else ""
  left + middle.pad_end(room) + right
}

// The two lines under the finished painting. Only a window limits their `room`.
pub fn caption(scene: Scene, room: Int = Int.max_value()) -> List<Text> {
  width = min(scene.night.canvas.columns, room)
  [centered(title(scene, room), width), centered(times(scene, dawn), width)]
}

// A number that was cut short would be another night's, so the title gives way a part at a time.
pub fn title(scene: Scene, room: Int = Int.max_value()) -> Text {
  number = "no. {scene.night.seed}"
  sized = "{number}, {scene.night.canvas.columns} by {scene.night.canvas.rows}"
  ["One Second of Red, {sized}", sized, number].first_where(each => each.size <= room) else ""
}

pub fn times(scene: Scene, tick: Tick) -> Text {
  "{scene.clocks.night_text(tick)}, {scene.clocks.red_text(scene.night, tick)}"
}

fn centered(text: Str, width: Int) -> Text { " ".repeat(max((width - text.size) / 2, 0)) + text }

expect centered("ab", 7) == "  ab"
expect centered("too long", 4) == "too long"
