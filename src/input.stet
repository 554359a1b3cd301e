// Reads commands from standard input, without ever holding a long line.
import io
import ./playhead { Command }

const max_line_bytes = 1000  // before the newline
const byte_order_mark = "\u{feff}"

pub type Line = command(Command) | not_a_command | end_of_input

// `is_too_long` says that the start of the current line has been dropped.
pub type Input { reader: io.Reader, is_too_long: Bool = false }

pub fn Input.new() -> Input { Input { reader: io.stdin() } }

// If a time limit makes this fail partway through a line, the next call goes on with that line.
pub fn Input.read_line(edit self) -> Line {
  size = @find_line_end()
  line = @parse_line(size)
  has_newline = size < @reader.buffered().size
  @reader.skip(if has_newline { size + 1 } else { size })
  @is_too_long = false
  line
}

// What the line that ends after `size` bytes of the buffer means.
fn Input.parse_line(self, size: Size) -> Line {
  if @is_too_long { return :not_a_command }
  if @reader.buffered().is_empty() { return :end_of_input }
  whole = @reader.buffered()[..size]
  typed = if @reader.position() == 0 {
    whole.strip_prefix(byte_order_mark) else whole
  } else {
    whole
  }

  if playhead.parse_command(typed) is some(command) { :command(command) } else { :not_a_command }
}

// Reads as far as a newline or the end of the input, and drops the line's bytes if they pile up.
// Returns how many of them are left in the buffer.
fn Input.find_line_end(edit self) -> Size {
  loop {
    size = @reader.buffered().find_or_end('\n')
    has_newline = size < @reader.buffered().size
    if size > max_line_bytes {
      @reader.skip(size)
      @is_too_long = true
    } else if has_newline or @reader.fill(size + 1) == size {
      return size
    }
  }
}
