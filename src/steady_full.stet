// Steadies a moving picture in 24-bit color. Dots are printed as a space while they have their
// background's color, and pigment that's barely there can round back to it. So each cell keeps its
// dots once it has had them.
import ./picture { Cell, Letter, Picture }

fn next_letter(before: Letter, wanted: Cell) -> Letter {
  claim result.front == wanted.front and result.back == wanted.back

  // A stain never blinks, even on a terminal that forces contrast.
  claim if wanted.shape is :dots(_) and before.char != ' ' { result.char == before.char }

  letter = wanted.letter()
  is_stained = wanted.shape is :dots(_) and before.char != ' '
  if is_stained { Letter { ..letter, char: before.char } } else { letter }
}

pub type SteadyFull { pub readonly letters: List<List<Letter>> }

pub fn SteadyFull.new(first: Picture) -> SteadyFull {
  SteadyFull { letters: first.map(row => row.map(cell => cell.letter())) }
}

// Goes on to the next frame, which has just the colors of `wanted`.
pub fn SteadyFull.follow(edit self, wanted: Picture) {
  for y, row in wanted {
    for x, cell in row { @letters[y][x] = next_letter(@letters[y][x], cell) }
  }
}
