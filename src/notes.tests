// These tests read the margin's notes, first as they're chosen and then on a terminal.
import tasks
import server/scenarios { start_command }
import ./margin
import ./night { Columns }
import ./samples { smallest }
import ./scene { Scene }
import ./storm { Tick }
import ./tool { FittingColumns, Session, Typed, Wait, screen, type_line, wait_frames, with_tool }

fn puzzled_margin(scene: Scene, tick: Tick, width: Int) -> Text {
  margin.clocks(scene, tick, choices(Playhead(), Hint(:puzzled)), width)
}

type Action = typing(Typed) | resizing(FittingColumns)
type Actions = List<(Action, Wait)> where it.size <= 5

test "a night of ten hours still has room for a hint in the narrowest picture" {
  line = puzzled_margin(Scene(243, smallest), dawn, 40)
  expect line.starts_with(" 10h 00m of night ") and line.contains("q?")
}

test "at every width and time, the margin is one full line with a hint between its clocks" (
  tick: Tick,
  width: Columns,
) {
  scene = Scene(each(7, 243), smallest)  // Their clocks differ in length at dawn.
  for now in [tick, dawn] {
    for columns in [width, 40, 41, 60, 61, 62, 66, 67, 68] {
      line = puzzled_margin(scene, now, columns)
      expect line.size == columns and line.ends_with("s of red ")
      expect line.contains(" of night ") and (line.contains("q? ") or line.contains("or quit "))
    }
  }
}

test "at every width and time, a paused margin is one full line that says so between its clocks" (
  tick: Tick,
) {
  scene = Scene(each(7, 243), smallest)
  var head = Playhead()
  _ = head.obey(:enter, scene.night)
  for now in [tick, dawn] {
    (night_clock, red_clock) =
      (scene.clocks.night_text(now), scene.clocks.red_text(scene.night, now))
    for columns in 40..=500 {
      line = margin.clocks(scene, now, choices(head, hint: none), columns)
      expect line.size == columns and line.contains(" paused")
      expect line.starts_with(" {night_clock} ") and line.ends_with(" {red_clock} ")
    }
  }
}

test "the opening note lasts for 15 seconds of play, and a later pause still says so" {
  var head = Playhead(each(1..=6))
  for _ in 0..15 * 20 {
    expect choices(head, hint: none).last() == "q quits"
    head.advance()
  }

  expect choices(head, hint: none).is_empty()
  _ = head.obey(:enter, Scene(7, smallest).night)
  expect choices(head, hint: none).last() == "paused"
}

test "a keep's note is the longest that fits, even in a night of ten hours" {
  (seed, columns, answer, note) = each(
    (7, 41, Answer.kept("a.png"), "kept"),
    (7, 42, Answer.kept("a.png"), "kept a.png"),
    (7, 40, Answer.not_kept, "not kept"),
    (243, 40, Answer.kept("a.png"), "kept"),
    (243, 40, Answer.not_kept, "failed"),
  )

  line = margin.clocks(Scene(seed, smallest), dawn, choices(Playhead(), Hint(answer)), columns)
  expect line.size == columns and line[17..columns - 14].trim() == note
}

test "an unknown command gets a hint in the margin" with scenarios {
  with_tool(() => {
    process = start_command("--color plain", has_terminal: true)
    process.type_text("dusk\r")
    _ = tasks.sleep(1s)
    expect screen(process)[21].contains("try Enter, next, keep, dawn or quit")
    process.signal(:int)
    expect process.wait_for_exit(1s) == 130
    expect screen(process)[21].ends_with("0.000s of red")
  })
}

test "an unknown command gets a hint at any width, between both clocks" with scenarios {
  (columns, hint) =
    each((40, "n, d, q?"), (66, "n, d, q?"), (67, "try Enter, next, keep, dawn or quit"))
  with_tool(() => {
    process = start_command("--columns {columns} --rows 12 --color plain", has_terminal: true)
    process.type_text("dusk\r")
    _ = tasks.sleep(200ms)
    margin = screen(process)[12]
    expect margin.starts_with(" 0h 00m of night ") and margin.ends_with(" 0.000s of red")
    expect margin.contains(hint)
  })
}

test "the margin says how to pause, and that it's paused, in the longest words that fit"
    with scenarios {
  (columns, opening, paused) = each(
    (40, "q quits", "paused"),
    (52, "q quits", "paused"),
    (53, "Enter pauses; q quits", "paused: Enter goes on"),
    (70, "Enter pauses; q quits", "paused: Enter goes on"),
    (71, "Enter pauses; q quits", "paused: Enter, next, keep, dawn or quit"),
    (77, "Enter pauses; q quits", "paused: Enter, next, keep, dawn or quit"),
    (
      78,
      "Enter pauses; or type next, keep, dawn or quit",
      "paused: Enter, next, keep, dawn or quit",
    ),
  )

  with_tool(() => {
    session = Session(columns)
    expect session.note() == opening
    type_line(session.process, "")
    expect session.note() == paused
    type_line(session.process, "next")
    expect session.note() == opening
    _ = tasks.sleep(10s)
    expect session.note() == paused
  })
}

test "a paused night says so again after a hint, and in a window that has shrunk" with scenarios {
  with_tool(() => {
    var session = Session(80)
    _ = tasks.sleep(6s)
    type_line(session.process, "")
    stopped = session.clocks()
    type_line(session.process, "what")
    _ = tasks.sleep(4s)
    expect session.note() == "try Enter, next, keep, dawn or quit"
    _ = tasks.sleep(2s)
    expect session.note() == "paused: Enter, next, keep, dawn or quit"
      and session.clocks() == stopped
    for (columns, note) in [(50, "paused"), (38, "paused"), (37, ""), (30, "")] {
      session.resize(columns)
      expect session.note() == note and session.clocks() == stopped
    }
  })
}

test "another mistyped line starts the hint's five seconds again, and a command ends them"
    with scenarios {
  with_tool(() => {
    session = Session(40)
    type_line(session.process, "what")
    _ = tasks.sleep(3s)
    type_line(session.process, "what")
    wait_frames(99)
    expect session.note() == "n, d, q?"
    wait_frames(1)
    expect session.note() == "q quits"
    type_line(session.process, "what")
    type_line(session.process, "")
    expect session.note() == "paused"
  })
}

test "at any width, a night that stands still says why, except for a hint's 100 frames" (
  columns: FittingColumns,
  actions: Actions,
) with scenarios {
  set_time_limit(120s)
  with_tool(() => {
    var session = Session(80, "--seed 7 --columns {columns}")
    var frame = 0, hint_until = 0, still_since = 0, clocks = session.clocks()
    for (action, frames) in actions {
      match action {
        :typing(typed) => {
          type_line(session.process, typed.line)
          hint_until = if typed is :nonsense { frame + 100 } else { frame }
          still_since = frame
        }
        :resizing(width) => session.resize(width)
      }

      var said_paused = false
      for waited in 0..=frames {
        if waited > 0 { wait_frames(1) }
        if session.clocks() != clocks {
          expect not said_paused
          clocks = session.clocks()
          still_since = frame
        }

        note = session.note()
        said_paused = note.starts_with("paused")
        is_hint = note == "try Enter, next, keep, dawn or quit" or note == "n, d, q?"
        expect is_hint == (frame < hint_until)

        // While it plays, the night's clock moves at least once in nine frames.
        if frame - still_since >= 9 { expect is_hint or said_paused }
        frame += 1
      }
    }
  })
}

test "at any speed, the opening note lasts for 300 frames of play, and a hint for 100"
    with scenarios {
  speed = each(1, 2, 6)
  with_tool(() => {
    session = Session(40, "--seed 7 --speed {speed}")
    type_line(session.process, "what")
    wait_frames(99)
    expect session.note() == "n, d, q?"
    wait_frames(1)
    expect session.note() == "q quits"
    type_line(session.process, "")
    _ = tasks.sleep(20s)
    type_line(session.process, "")
    wait_frames(197)
    expect session.note() == "q quits"
    wait_frames(1)
    expect session.note() == ""
  })
}
