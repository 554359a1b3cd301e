// These tests stop a night in every way, and look for its title.
import tasks
import server/scenarios { CommandResult, run_command, start_command }
import ./emulator { Emulator }
import ./tool { LastLine, Wait, piped_lines, small_night_7, small_title_7, wait_frames, with_tool }

const night_11_two_sprites: [u8] = embed "golden/night-11-two-sprites.txt"

table Output | settings: Str | has_terminal: Bool {
  terminal   | ""            | true
  dumb       | "TERM=dumb"   | true
  pipe       | ""            | false
}

type Word = next | keep | dawn | dusk
type Words = List<(Word, Wait)> where it.size <= 3

test "after quit, standard error has the whole title, and the output doesn't" with scenarios {
  with_tool(() => {
    expect run_command(small_night_7, input: "q\n") == CommandResult { stderr: small_title_7 }
    expect run_command("--seed 11 --speed 6", input: "n\nn\nq\n") == CommandResult {
      stdout: night_11_two_sprites.utf8_lossy(),
      stderr: "One Second of Red, no. 11, 80 by 21\n",
    }

    for (seed, options) in [(Int.min_value(), ""), (9, "--speed 6 --color full --save night.png")] {
      result = run_command("--seed {seed} --columns 40 --rows 12 {options}", input: "next\nquit\n")
      expect result.exit_code == 0 and result.stdout.lines().size == 14
      expect result.stderr == "One Second of Red, no. {seed}, 40 by 12\n"
    }
  })
}

test "a quit that comes after the caption gets no title" with scenarios {
  with_tool(() => {
    arguments = "--seed 61 --columns 40 --rows 12 --speed 3 --color basic"
    expect run_command(arguments, input: "dawn\nquit\n")
      == CommandResult { stdout: run_command(arguments).stdout }
  })
}

test "the title is told even if --save then fails" with scenarios {
  with_tool(() => {
    name = "red-7-40x12-0h00m.png"
    result = run_command("{small_night_7} --save {name}", input: "k\nq\n")
    expect result.exit_code == 1 and result.stdout == ""
    expect result.stderr.lines() == [
      "kept {name}",
      "One Second of Red, no. 7, 40 by 12",
      "one-second-of-red: \"{name}\": it already exists",
    ]
  })
}

test "on a terminal, the title is left below the clocks, and its number paints the night again"
    with scenarios {
  ending = each(LastLine.quit, :interrupt)
  with_tool(() => {
    process = start_command("--color plain", has_terminal: true)
    var terminal = Emulator(80, 24)
    terminal.type_text(process, "next\n")
    _ = tasks.sleep(10s)
    terminal.type_text(process, ending.typed)
    if ending is :interrupt { process.signal(:int) }
    expect process.wait_for_exit(1s) == ending.exit_code
    terminal.follow(process)

    lines = terminal.lines()
    seed = lines[22].trim_prefix("One Second of Red, no. ").trim_suffix(", 80 by 21")
    expect lines[22] == "One Second of Red, no. {seed}, 80 by 21" and lines[23] == ""
    expect lines[..22]
      == piped_lines("--seed {seed}", "n\nq\n")[..22].map(line => { Text(line.trim_end()) })
  })
}

test "however a night ends, it gives its title just once, in its caption or on standard error" (
  seed: Int?,
  words: Words,
  is_disk_full: Bool,
) with scenarios {
  set_time_limit(240s)
  (output, ending) = (each(Output.all), each(LastLine.all))
  with_tool(() => {
    size = "--columns 41 --rows 12 --color plain"
    chosen = if seed is some(number) { "--seed {number}" } else { "" }
    process = start_command(
      "{output.settings} {chosen} {size} --save night.png",
      has_terminal: output.has_terminal,
    )

    if is_disk_full {
      scenarios.main_host().edit_disk(disk => { disk.free_bytes = 1000 })
    }

    wait_frames(1)
    for (word, frames) in words {
      process.type_text("{word.name}\n")
      wait_frames(frames + 1)
    }

    if ending is :interrupt { process.signal(:int) } else { process.type_text(ending.typed) }
    expect process.wait_for_exit(7s) is not none
    titles = process.stderr().lines().filter(line => line.contains("One Second of Red"))
    if process.stdout().contains(" of night, ") {
      expect titles.is_empty()
      return
    }

    expect titles.size == 1
    told = titles[0].trim_prefix("One Second of Red, no. ").trim_suffix(", 41 by 12")
    expect titles[0] == "One Second of Red, no. {told}, 41 by 12"
    expect told.to_int() is some(number) and number == (seed else number)
  })
}
