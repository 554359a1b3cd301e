// What the margin says between the clocks, on a terminal.
import ./playhead { Playhead }
import ./storm { dawn, ticks_per_second }

const hint_frames = 5 * ticks_per_second  // Frames go on during a pause, and ticks don't.
const opening_note_frames = 15 * ticks_per_second

// The answer to a typed line.
pub type Answer = puzzled | kept(Text) | not_kept

// An answer that stays in the margin for a while.
pub type Hint { answer: Answer, frames_left: Int } where frames_left >= 1

pub fn Hint.new(take answer: Answer) -> Hint { Hint { answer, frames_left: hint_frames } }

// What's left of it once it has been shown in a frame.
pub fn Hint.after_frame(take self) -> Hint? {
  if @frames_left > 1 { Hint { ..self, frames_left: @frames_left - 1 } } else { none }
}

// What the margin might say, longest first. The shortest of each fits the narrowest picture.
pub fn choices(head: Playhead, hint: Hint?) -> List<Text> {
  if hint is some(showing) {
    return match showing.answer {
      :puzzled => [playhead.commands_hint, "n, d, q?", "n,d,q?"]
      :kept(name) => ["kept {name}", "kept"]
      :not_kept => ["not kept", "failed"]
    }
  }

  if head.is_paused() {
    return ["paused: Enter, next, keep, dawn or quit", "paused: Enter goes on", "paused"]
  }

  if head.frames_played >= opening_note_frames or head.tick == dawn { return [] }
  ["Enter pauses; or type next, keep, dawn or quit", "Enter pauses; q quits", "q quits"]
}
