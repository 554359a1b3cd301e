fn pigment(sprite: Int) -> Stain { Stain { sprite, delay: 0, depth: 0.0 } }

fn paper_with_one_dot() -> Paper {
  var paper = Paper.new(12, 12)
  expect paper.soak(Place { x: 5, y: 5 }, pigment(0))
  paper
}

test "a sprite can spread beside its own pigment, but not over it" {
  var paper = paper_with_one_dot()
  expect paper.soak(Place { x: 6, y: 5 }, pigment(0))
  expect not paper.soak(Place { x: 5, y: 5 }, Stain { ..pigment(0), delay: 9 })
  expect paper.stain_at(Place { x: 5, y: 5 }) == pigment(0)
}

test "another sprite can come right up to the channel, and no nearer" {
  var paper = paper_with_one_dot()
  (x, y, is_allowed) = each((7, 5, false), (8, 5, true), (5, 8, false), (5, 9, true), (3, 2, false))
  expect paper.soak(Place { x, y }, pigment(1)) == is_allowed
}

test "pigment can't leave the paper" {
  var paper = Paper.new(12, 12)
  (x, y) = each((-1, 0), (0, -1), (12, 0), (0, 12))
  expect not paper.soak(Place { x, y }, pigment(0))
}
