// These tests give the program commands while its output is a pipe or a dumb terminal.
import server/scenarios { CommandResult, run_command }
import ./samples { usual }
import ./tool { piped_hint, small_night_7, small_title_7, watch, with_tool }

const night_276_every_sprite: [u8] = embed "golden/night-276-every-sprite.txt"

test "through a pipe, each line shows the next sprite, and the painting is the same"
    with scenarios {
  with_tool(() => {
    lines = run_command("--seed 7", input: "\nnext\n").stdout.lines()
    expect lines.size == 3 * 23
    expect lines[21] == " 0h 24m of night" + " ".repeat(50) + "0.155s of red "
    expect lines[44] > lines[21]
    expect lines[46..] == run_command("--seed 7").stdout.lines()
  })
}

test "dawn comes after the last sprite, and the rest of the input is left alone" with scenarios {
  with_tool(() => {
    result = run_command("--seed 7", input: "\n".repeat(40) + "nonsense\n")
    sprites = Scene(7, usual).night.sprites
    expect result.stdout.lines().size == (sprites.size + 1) * 23 and result.stderr == ""
  })
}

test "next brings the dawn after the last sprite, even in a night that runs out of them early"
    with scenarios {
  with_tool(() => {
    expect run_command("--seed 276 --columns 40 --rows 12", input: "n\n".repeat(30) + "nonsense\n")
      == CommandResult { stdout: night_276_every_sprite.utf8_lossy() }
  })
}

test "an unknown command gets a hint, and quit prints no picture" with scenarios {
  with_tool(() => {
    expect run_command(small_night_7, input: "dusk\nquit\n")
      == CommandResult { stderr: piped_hint + small_title_7 }
  })
}

test "through a pipe, a line that isn't a command doesn't move the night" with scenarios {
  with_tool(() => {
    expect run_command("--seed 7", input: "n\nn\ndusk\nn\nquit\n").stdout
      == run_command("--seed 7", input: "n\nn\nn\nquit\n").stdout
  })
}

test "a dumb terminal gets one picture after another" with scenarios {
  with_tool(() => {
    process = watch("TERM=dumb {small_night_7}")
    process.type_text("dawn\r")
    expect process.wait_for_exit(1s) == 0
    expect not process.terminal_output().contains("\u{1b}")
  })
}
