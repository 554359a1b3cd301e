// Steadies a moving picture without color. The least change of tone can swap one character for
// another, and the next can swap it straight back. So each cell waits before it turns around.
import ./flicker { turn_frames }
import ./picture { Glyph, Ink, Picture }

type PlainCell {
  glyph: Glyph,
  frame: Size = 0,
  rose_at: Int = -turn_frames,  // the last frame that had more ink than the one before it
  fell_at: Int = -turn_frames,
  history: ProofOnly<List<Ink>>,  // its ink in every frame so far, at 20 to a second
}
  claim @history.size == @frame + 1 and @history[@frame] == @glyph.ink
  // It changes by one shade or one dot at a time.
  claim every at in 1..=@frame { gain(@history, at).abs() <= 1 }
  // It never turns around within a second of a change, so it can't flash twice within two.
  claim every first in 1..=@frame, second in first..=@frame {
    if second - first <= 20 {
      not are_opposed(gain(@history, first), gain(@history, second))
    }
  }
  // A stain never loses a dot.
  claim if @glyph.shape is :dots(_) {
    every at in 1..=@frame { gain(@history, at) >= 0 }
  }
  // What it remembers is true to its history.
  claim every at in 1..=@frame {
    (gain(@history, at) <= 0 or at <= @rose_at) and (gain(@history, at) >= 0 or at <= @fell_at)
  }

spec fn gain(history: [Ink], at: Int) -> Int { history[at] - history[at - 1] }

spec fn are_opposed(first: Int, second: Int) -> Bool {
  (first > 0 and second < 0) or (first < 0 and second > 0)
}

fn PlainCell.new(glyph: Glyph) -> PlainCell {
  PlainCell { glyph, history: proof_only([glyph.ink]) }
}

fn PlainCell.follow(edit self, wanted: Ink) {
  claim @glyph.shape == old @glyph.shape and @history == old @history + [@glyph.ink]
  claim min(old @glyph.ink, wanted) <= @glyph.ink <= max(old @glyph.ink, wanted)

  @frame += 1
  if wanted > @glyph.ink and @frame - @fell_at >= turn_frames {
    @glyph.ink += 1
    @rose_at = @frame
  } else if wanted < @glyph.ink
      and @frame - @rose_at >= turn_frames
      and @glyph.shape is not :dots(_) {
    @glyph.ink -= 1
    @fell_at = @frame
  }

  @history = proof_only(@history + [@glyph.ink])
}

pub type SteadyPlain { cells: List<List<PlainCell>> }

pub fn SteadyPlain.new(first: Picture) -> SteadyPlain {
  SteadyPlain { cells: first.map(row => row.map(cell => PlainCell(cell.glyph()))) }
}

pub fn SteadyPlain.shown(self) -> List<List<Glyph>> {
  @cells.map(row => row.map(cell => cell.glyph))
}

// Goes on to the next frame, which is as near to `wanted` as it can safely be.
pub fn SteadyPlain.follow(edit self, wanted: Picture) {
  for y, row in wanted {
    for x, cell in row { @cells[y][x].follow(cell.glyph().ink) }
  }
}

test "a glow isn't held up, but a shade that comes straight back is" {
  var cell = PlainCell(Glyph { shape: :halves, ink: 1 })
  for wanted in [2, 3] + List.filled(21, 3) + [2, 1] {
    cell.follow(wanted)
    expect cell.glyph.ink == wanted
  }

  cell.follow(2)
  expect cell.glyph.ink == 1
}
