// How many frames have to pass so that a change isn't seen as flicker. Each count has a little to
// spare, for frames that arrive unevenly.

// Two seconds. In any colors, no spot flashes twice within this time.
pub const flash_frames = 44

// Half a second. With 256 colors, no spot jumps to another color and back within this time.
pub const return_frames = 12

// A second. Without color, no cell turns around within this time of a change.
pub const turn_frames = 22
