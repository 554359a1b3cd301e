// These tests run the program with --speed, to see what that changes and what it leaves alone.
import tasks
import server/scenarios { run_command, start_command }
import ./picture { Palette }
import ./pigment
import ./tool {
  Session, piped_lines, screen, small_night_7, type_line, wait_frames, wait_half_a_frame, with_tool,
}
import ./viewer { Viewer }

// Types `next` at once, and returns the cells that were crimson in any frame. After these frames,
// the picture has to be the one that a pipe prints.
fn crimson_by_first_pause(arguments: Str, frames: Int) -> Set<(Int, Int)> {
  process = start_command(arguments, has_terminal: true)
  var watching = Viewer(12), crimson = Set<(Int, Int)>()
  process.type_text("next\r")
  wait_half_a_frame()
  for _ in 0..frames {
    watching.watch_frame(process)
    for row, line in watching.lines {
      for column, cell in viewer.read_line(line) {
        if pigment.is_crimson(cell.front) { _ = crimson.add((row, column)) }
      }
    }
  }

  expect watching.trimmed_lines() == piped_lines(arguments, "n\nq\n")[..12]
  crimson
}

test "in a pipe, the speed changes nothing" with scenarios {
  (speed, input) = each((1, ""), (6, "next\n\nquit\n"), (5, "n\nwhat\nq\n"), (3, "dawn\n"))
  with_tool(() => {
    expect run_command("{small_night_7} --speed {speed}", input: input)
      == run_command(small_night_7, input: input)
  })
}

test "with --speed 1, every frame is the same as without it" with scenarios {
  color = each(Palette.all)
  with_tool(() => {
    runs = ["", "--speed 1"].map(speed => {
      start_command("{small_night_7} --color {color.name} {speed}", has_terminal: true)
    })

    wait_half_a_frame()
    for line in ["next", "", "dawn"] {
      for run in runs { run.type_text("{line}\r") }
      _ = tasks.sleep(9s)
    }

    expect runs[0].exit_code() == 0 and runs[0].terminal_output() == runs[1].terminal_output()
  })
}

test "the clocks reach dawn after 170 seconds divided by the speed" with scenarios {
  set_time_limit(120s)
  (speed, seconds) = each((2, 85), (3, 57), (6, 28))
  with_tool(() => {
    process = start_command("{small_night_7} --color plain --speed {speed}", has_terminal: true)
    _ = tasks.sleep(1s * seconds - 500ms)
    expect not process.terminal_output().contains("9h 11m of night")
    _ = tasks.sleep(1s)
    expect process.terminal_output().contains("9h 11m of night")
    expect process.wait_for_exit(3s) == 0
    expect screen(process)[..14] == piped_lines(small_night_7)
  })
}

test "after a pause, the night goes on at its speed" with scenarios {
  with_tool(() => {
    fast = Session(40, "--seed 7 --speed 5")
    type_line(fast.process, "")
    _ = tasks.sleep(20s)
    expect fast.note() == "paused" and fast.clocks() == " 0h 00m of night0.000s of red "
    type_line(fast.process, "")
    wait_frames(59)
    clocks = fast.clocks()

    usual = Session(40)
    wait_frames(5 * 60)
    expect usual.clocks() == clocks
  })
}

test "at any speed, a skip to dawn at once fades in just as it does without one" with scenarios {
  color = each(Palette.all)
  with_tool(() => {
    runs = ["", "--speed 6"].map(speed => {
      start_command("{small_night_7} --color {color.name} {speed}", has_terminal: true)
    })

    for run in runs { run.type_text("dawn\r") }
    for run in runs { expect run.wait_for_exit(7s) == 0 }
    expect runs[0].terminal_output() == runs[1].terminal_output()
    expect not runs[1].terminal_output().contains("9h 11m of night q quits")
    expect screen(runs[1])[12..14]
      == ["   One Second of Red, no. 7, 40 by 12", "     9h 11m of night, 1.006s of red"]
  })
}

test "the fastest night's sprite is as crimson as ever, and its picture catches up at a pause"
    with scenarios {
  color = each(Palette.all)
  with_tool(() => {
    arguments = "{small_night_7} --color {color.name}"
    fast = crimson_by_first_pause("{arguments} --speed 6", 6 * 20)
    if color is :full {
      expect fast.size > 20 and fast == crimson_by_first_pause(arguments, 8 * 20)
    }
  })
}
