// The words under the picture.
import ./scene { Scene }
import ./storm { dawn }

// The two lines under the finished painting.
pub fn caption(scene: Scene) -> List<Text> {
  width = scene.night.canvas.columns
  times = "{scene.clocks.night_text(dawn)}, {scene.clocks.red_text(scene.night, dawn)}"
  [centered("One Second of Red, no. {scene.night.seed}", width), centered(times, width)]
}

fn centered(text: Str, width: Int) -> Text { " ".repeat(max((width - text.size) / 2, 0)) + text }

expect centered("ab", 7) == "  ab"
expect centered("too long", 4) == "too long"
