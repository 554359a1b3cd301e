// Shows the night where a picture can't be printed over the last one, as in a pipe or a file. Time
// stands still between lines of input, and the end of the input brings the dawn.
import io
import ./album { Album }
import ./basic
import ./ending { Ending }
import ./input { Input, Line }
import ./interrupt { until_interrupted }
import ./margin
import ./picture { Palette }
import ./playhead
import ./scene { Scene }
import ./storm { Tick, dawn }

pub fn show(scene: Scene, palette: Palette, edit album: Album) -> Ending {
  if Terminal.is_terminal(:input) {
    io.print_error("Waiting for a command: {playhead.commands_hint}.")
  }

  ending = play(scene, palette, edit album)
  ending.close(scene, () => {
    // A terminal's echo of Ctrl-C doesn't end its line.
    if ending is :interrupted and Terminal.is_terminal(:error) { io.print_error("") }
  })

  ending
}

fn play(scene: Scene, palette: Palette, edit album: Album) -> Ending {
  var typing = Input()
  var tick: Tick = 0
  while tick < dawn {
    line = read_line(edit typing) else return :interrupted
    match line {
      :command(:enter | :next) => tick = playhead.next_bloom(scene.night, tick)
      :command(:dawn) | :end_of_input => tick = dawn
      :command(:keep) => {
        until_interrupted(() => keep(scene, tick, edit album)) else return :interrupted
        album.report_failures()
        continue
      }
      :command(:quit) => return :quit(tick)
      :not_a_command => {
        io.print_error("That isn't a command: {playhead.commands_hint}.")
        continue
      }
    }

    print_still(scene, tick, palette)
  }

  :finished
}

// Returns none at Ctrl-C.
fn read_line(edit typing: Input) -> Line? {
  // This also puts the last picture before any title. A closed pipe ends the program here, and
  // isn't taken for Ctrl-C.
  _ = Stdout.flush()

  // Nothing is lost when Ctrl-C cancels a read, so that's no failure to report.
  try until_interrupted(() => {
    some(typing.read_line()) catch io.Error { reason: :canceled, .. } { none }
  })
}

// A write that Ctrl-C cancels is reported like any other that fails, after the title.
fn keep(scene: Scene, tick: Tick, edit album: Album) {
  kept = album.keep(scene, tick) catch e { return album.add_failure(e) }
  if kept is some(name) { io.print_error("kept {name}") }
}

fn print_still(scene: Scene, tick: Tick, palette: Palette) {
  exact = scene.picture(tick)
  still = if palette is :basic { basic.round(exact) } else { exact }
  for row in still { Console.print(picture.line(row, palette)) }
  words = if tick == dawn {
    margin.caption(scene)
  } else {
    [margin.clocks(scene, tick, [], scene.night.canvas.columns), ""]
  }

  for each in words { Console.print(each) }
}
