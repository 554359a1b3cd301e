// Gives work a chance to tidy up after Ctrl-C.
import sockets

// At Ctrl-C this cancels the work and returns none, and main's return then ends in that signal.
pub fn until_interrupted<R, E>(work: fn() -> R fails E) -> R? {
  // A slow terminal needs a while to take the last picture.
  (outcome, received) = sockets.until_signal([:int, :term], 5s, work)
  signal = received else return outcome
  Signals.exit_with_signal(signal)
  none
}
