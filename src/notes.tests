import ./margin
import ./night { Canvas, Columns }
import ./scene { Scene }
import ./storm { Tick }

fn puzzled_margin(scene: Scene, tick: Tick, width: Int) -> Text {
  margin.clocks(scene, tick, choices(Playhead(), Hint(:puzzled)), width)
}

const smallest = Canvas { columns: 40, rows: 12 }

test "a night of ten hours still has room for a hint in the narrowest picture" {
  line = puzzled_margin(Scene(243, smallest), dawn, 40)
  expect line.starts_with(" 10h 00m of night ") and line.contains("q?")
}

test "at every width and time, the margin is one full line with a hint between its clocks" (
  tick: Tick,
  width: Columns,
) {
  scene = Scene(each(7, 243), smallest)  // Their clocks differ in length at dawn.
  for now in [tick, dawn] {
    for columns in [width, 40, 41, 60, 61, 62, 66, 67, 68] {
      line = puzzled_margin(scene, now, columns)
      expect line.size == columns and line.ends_with("s of red ")
      expect line.contains(" of night ") and (line.contains("q? ") or line.contains("or quit "))
    }
  }
}

test "at every width and time, a paused margin is one full line that says so between its clocks" (
  tick: Tick,
) {
  scene = Scene(each(7, 243), smallest)
  var head = Playhead()
  _ = head.obey(:enter, scene.night)
  for now in [tick, dawn] {
    (night_clock, red_clock) =
      (scene.clocks.night_text(now), scene.clocks.red_text(scene.night, now))
    for columns in 40..=500 {
      line = margin.clocks(scene, now, choices(head, hint: none), columns)
      expect line.size == columns and line.contains(" paused")
      expect line.starts_with(" {night_clock} ") and line.ends_with(" {red_clock} ")
    }
  }
}

test "the opening note lasts for 15 seconds of play, and a later pause still says so" {
  var head = Playhead(each(1..=6))
  for _ in 0..15 * 20 {
    expect choices(head, hint: none).last() == "q quits"
    head.advance()
  }

  expect choices(head, hint: none).is_empty()
  _ = head.obey(:enter, Scene(7, smallest).night)
  expect choices(head, hint: none).last() == "paused"
}

test "a keep's note is the longest that fits, even in a night of ten hours" {
  (seed, columns, answer, note) = each(
    (7, 41, Answer.kept("a.png"), "kept"),
    (7, 42, Answer.kept("a.png"), "kept a.png"),
    (7, 40, Answer.not_kept, "not kept"),
    (243, 40, Answer.kept("a.png"), "kept"),
    (243, 40, Answer.not_kept, "failed"),
  )

  line = margin.clocks(Scene(seed, smallest), dawn, choices(Playhead(), Hint(answer)), columns)
  expect line.size == columns and line[17..columns - 14].trim() == note
}
