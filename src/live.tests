import ./night { Canvas }

fn puzzled_margin(scene: Scene, tick: Int, width: Int) -> Text {
  margin.clocks(scene, tick, notes(Playhead(), is_puzzled: true), width)
}

const smallest = Canvas { columns: 40, rows: 12 }

test "a night of ten hours still has room for a hint in the narrowest picture" {
  line = puzzled_margin(Scene(243, smallest), dawn, 40)
  expect line.starts_with(" 10h 00m of night ") and line.contains("q?")
}
