// The ways that a night can end, on a terminal or anywhere else, and what follows from each.
import io
import ./margin
import ./scene { Scene }
import ./storm { Tick, dawn }

pub type Ending =
  | finished     // The painting is whole, and gets its caption.
  | quit(Tick)   // The clocks were at this moment, which can be dawn if the picture lagged.
  | interrupted  // by Ctrl-C or SIGTERM

// The moment that `--save` writes, if any.
pub fn Ending.moment_to_save(self) -> Tick? {
  match self {
    :finished => dawn
    :quit(tick) => tick
    :interrupted => none
  }
}

// Ends the night's output with `print_last`. Without a caption, only the title says how to paint
// this night again, so that goes to standard error. On a terminal it goes below all the rest.
// Anywhere else it goes first, in case the last of the output is never taken.
pub fn Ending.close<E>(self, scene: Scene, print_last: fn() fails E) {
  if self is :finished {
    print_last()
  } else if Terminal.is_terminal(:error) {
    print_last()
    io.print_error(margin.title(scene))
  } else {
    io.print_error(margin.title(scene))
    print_last()
  }
}
