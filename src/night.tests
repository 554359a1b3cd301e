import ./samples { SmallCanvas, smallest, usual }

const one_row_taller = Canvas { columns: 80, rows: 22 }

test "a seed always paints the same night, and the next seed a different one" {
  seed = each(-1, 0, 1, 2, Int.max_value() - 1)
  canvas = each(usual, one_row_taller)
  expect Night(seed, canvas).paper.rows == Night(seed, canvas).paper.rows
  expect Night(seed, canvas).paper.rows != Night(seed + 1, canvas).paper.rows
}

test "seeds that differ in any one bit paint different nights" (seed: Int, choice: u8) {
  other = if choice % 64 == 63 { seed ^ Int.min_value() } else { seed ^ (1 << (choice % 64)) }
  expect Night(seed, smallest).paper.rows != Night(other, smallest).paper.rows
}

test "each sprite's stain starts directly above its stroke" {
  night = Night(each(0..10), each(usual, one_row_taller, smallest))
  for index, each in night.sprites {
    first = night.paper.stain_at(Place { x: each.stroke.x, y: each.form.heart.y })
    expect first is some(stain) and stain.sprite == index and stain.delay == 0
    expect each.opens() > each.stroke.tick
  }
}

test "by dawn a forest hangs across the whole sky" {
  (canvas, fewest) = each((usual, 11), (one_row_taller, 12))  // A shorter sky fills up sooner.
  night = Night(each(0..20), canvas)
  expect night.sprites.size >= fewest
  for left in 0..night.paper.width by 20 {
    expect night.paper.rows.any(row => row[left..left + 20].any(dot => dot is not none))
  }
}

test "only one sprite is open at a time, even in the smallest sky" (seed: Int) {
  sprites = Night(seed, smallest).sprites
  expect sprites.size >= 4
  for index in 1..sprites.size {
    expect sprites[index - 1].opens() + breath_ticks <= sprites[index].opens()
  }
}

test "a sky of any shape gets its sprites" (seed: Int, canvas: Canvas) {
  set_time_limit(120s)
  night = Night(seed, canvas)
  expect night.sprites.size >= 4
  expect night.sprites.sum(sprite => sprite.dot_count)
    == night.paper.rows.sum(row => row.count(dot => dot is not none))
}

test "the first sprite is never a blot, though it opens without being judged" (
  seed: Int,
  size: SmallCanvas,
) {
  night = Night(seed, Canvas { columns: size.columns, rows: size.rows })
  expect night.sprites[0].stroke == night.strokes[0]
  tendril_dots = night.paper.rows.sum(row => {
    row.count(dot => dot is some(stain) and stain.sprite == 0 and stain.depth > 0.0)
  })

  expect tendril_dots >= fewest_tendril_dots
}
