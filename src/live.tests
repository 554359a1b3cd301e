// These tests play a night on a terminal, and type commands.
import tasks
import server/scenarios { start_command }
import ./tool { piped_lines, screen, small_night_7, watch, watch_twice, with_tool }

test "on a terminal the night plays by itself, and the painting remains" with scenarios {
  set_time_limit(120s)
  with_tool(() => {
    process = watch(small_night_7)
    expect process.wait_for_exit(165s) is none
    expect process.wait_for_exit(15s) == 0
    expect screen(process)[..14] == piped_lines(small_night_7)
  })
}

test "Enter pauses and goes on, and next waits at a sprite" with scenarios {
  with_tool(() => {
    process = watch(small_night_7)
    process.type_text("next\r")
    _ = tasks.sleep(10s)
    at_bloom = screen(process)
    piped = piped_lines(small_night_7, "\nq\n")
    expect at_bloom[..12] == piped[..12]
    expect at_bloom[12] == " 0h 24m of night  paused  0.167s of red"
    expect piped[12] == " 0h 24m of night          0.167s of red "

    process.type_text("\r")
    _ = tasks.sleep(2s)
    process.type_text("\r")
    _ = tasks.sleep(1s)
    paused = screen(process)
    expect paused[12] > at_bloom[12]
    _ = tasks.sleep(5s)
    expect screen(process) == paused

    process.type_text("quit\r")
    expect process.wait_for_exit(1s) == 0
    expect screen(process)[..12] == paused[..12]
    expect screen(process)[12] == paused[12].replace("paused", " ".repeat(6))
  })
}

test "a paused night goes on when its input ends" with scenarios {
  set_time_limit(120s)
  with_tool(() => {
    process =
      start_command("--columns 40 --rows 12 --color plain", piped_input: "\n", has_terminal: true)
    expect process.wait_for_exit(3m) == 0
  })
}

test "a skip to dawn fades slowly into the same painting" with scenarios {
  with_tool(() => {
    process = watch(small_night_7)
    process.type_text("da")
    _ = tasks.sleep(1s)
    process.type_text("wn\r")
    expect process.wait_for_exit(2s) is none
    expect process.wait_for_exit(3s) == 0
    expect screen(process)[..14] == piped_lines(small_night_7)
  })
}

test "an unknown command neither pauses the night nor ends a pause" with scenarios {
  is_paused = each(false, true)
  with_tool(() => {
    (puzzled, left_alone) = watch_twice(small_night_7)
    _ = tasks.sleep(5s)
    if is_paused {
      for process in [puzzled, left_alone] { process.type_text("\r") }
    }

    puzzled.type_text("dusk\r")
    _ = tasks.sleep(3s)

    (seen, expected) = (screen(puzzled), screen(left_alone))
    expect seen[..12] == expected[..12] and seen[13..] == expected[13..]
    covered_note = if is_paused { " paused " } else { "q quits " }
    expect seen[12].replace("n, d, q?", covered_note) == expected[12]
  })
}

test "a flood of typing doesn't hurry the night" with scenarios {
  with_tool(() => {
    (flooded, left_alone) = watch_twice(small_night_7)
    flooded.type_text("dusk\r".repeat(200))
    _ = tasks.sleep(5s)
    expect screen(flooded)[..12] == screen(left_alone)[..12]
    expect screen(flooded)[12].starts_with(" 0h 16m of night")
  })
}
