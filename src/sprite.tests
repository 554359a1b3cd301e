const jellyfish = Form { heart: Place { x: 20, y: 8 }, radius: 7.0, rise: 6.0, length: 36 }

fn grown(paper: Paper, seed: Int) -> List<Drop> {
  var rng = random.new(seed)
  grow(paper, 1, jellyfish, edit rng)
}

// An older stain, right in the way of the middle tendril.
fn paper_with_obstacle() -> Paper {
  var paper = Paper.new(40, 50)
  for y in 20..24 {
    expect paper.soak(Place { x: 20, y }, Stain { sprite: 0, delay: 0, depth: 0.0 })
  }

  paper
}

test "a sprite opens at its heart, and its pigment runs downward" (seed: Int) {
  drops = grown(Paper.new(40, 50), seed)
  expect drops[0].place == jellyfish.heart and drops[0].stain.delay == 0
  expect drops.any(drop => drop.place.y > 22)
  tendrils = drops.filter(drop => drop.stain.depth > 0.0).sorted_by(drop => drop.place.y)
  expect tendrils.map(drop => drop.stain.delay).is_sorted()
  expect drops.all(drop => drop.stain.delay <= opening_ticks + running_ticks)
}

test "a sprite is all of one piece, and the paper accepts all of it" (seed: Int) {
  var paper = paper_with_obstacle()
  drops = grown(paper, seed)
  for index, drop in drops {
    expect paper.soak(drop.place, drop.stain)
    expect index == 0 or drops[..index].any(earlier => {
      (earlier.place.x - drop.place.x).abs() <= 1 and (earlier.place.y - drop.place.y).abs() <= 1
    })
  }
}

test "a lone tendril feels its way around an older stain" {
  var rng = random.new(each(0..10))
  drops = grow(paper_with_obstacle(), 1, Form { ..jellyfish, radius: 1.0 }, edit rng)
  expect drops.any(drop => drop.place.y > 27)
}

test "nothing grows where the heart's place is taken" {
  var rng = random.new(0)
  form = Form { ..jellyfish, heart: Place { x: 21, y: 21 } }
  expect grow(paper_with_obstacle(), 1, form, edit rng).is_empty()
}
