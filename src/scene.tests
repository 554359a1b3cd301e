// These tests look only at the pictures, as someone watching would.
import ./picture { Color }
import ./samples { smallest, usual }

// From 0 to 765. Unlike brightness, it counts a sprite's red and the cloud's blue in full.
fn level_sum(color: Color) -> Int { Int(color.red) + color.green + color.blue }

fn change(from: Color, to: Color) -> Int {
  max(
    (Int(from.red) - to.red).abs(),
    max((Int(from.green) - to.green).abs(), (Int(from.blue) - to.blue).abs()),
  )
}

// Follows one painted color from tick to tick, where the viewer follows the brightness of what's
// printed. Its `level_sum` peaks when it rises by more than 30 and then falls by more than 30, and
// those peaks have to be at least two seconds apart.
type SumPeaks { extreme: Int, extreme_at: Int = 0, is_rising: Bool = false, last_peak: Int? = none }

fn SumPeaks.see(edit self, color: Color, tick: Int) {
  level = level_sum(color)
  if @is_rising and level < @extreme - 30 {
    if @last_peak is some(peak) { expect @extreme_at - peak >= 2 * storm.ticks_per_second }
    @last_peak = @extreme_at
    @is_rising = false
  } else if not @is_rising and level > @extreme + 30 {
    @is_rising = true
  }

  if (if @is_rising { level > @extreme } else { level < @extreme }) {
    @extreme = level
    @extreme_at = tick
  }
}

// Follows the same cells through a whole night.
fn watch_all_night(cells_at: fn(Tick) -> List<Cell>) {
  var before = cells_at(0)
  var fronts = before.map(cell => SumPeaks { extreme: level_sum(cell.front) })
  var backs = before.map(cell => SumPeaks { extreme: level_sum(cell.back) })
  for tick in 1..=dawn {
    after = cells_at(tick)
    for index, cell in after {
      was = before[index]
      expect cell.shape == was.shape
      expect change(was.front, cell.front) <= 20 and change(was.back, cell.back) <= 20
      fronts[index].see(cell.front, tick)
      backs[index].see(cell.back, tick)
      if cell.shape is not :dots(_) { continue }
      expect cell.tone >= was.tone
      if change(was.front, was.back) > 2 { expect change(cell.front, cell.back) > 2 }
      if was.tone == 255 { expect change(cell.front, cell.back) >= 25 }
    }

    before = after
  }
}

test "all night, colors change gently, nothing strobes, and no stain vanishes" {
  set_time_limit(120s)
  scene = Scene(each(1, 2), smallest)
  watch_all_night(tick => scene.picture(tick).flat_map(row => row))
}

test "all night at any size, a column through a sprite is as gentle, and keeps its stains" (
  seed: Int,
  canvas: Canvas,
  choice: u8,
  offset: i8,
) {
  set_time_limit(240s)
  scene = Scene(seed, canvas)
  sprite = scene.night.sprites[choice % scene.night.sprites.size]
  aside = offset % (sprite.form.radius.to_int_clamped() + 1)
  column = ((sprite.form.heart.x + aside) / 2).clamp(0, canvas.columns - 1)
  watch_all_night(tick => scene.column(column, tick))
}

test "all night at any size, every sprite's heart is as gentle, and keeps its stain" (
  seed: Int,
  canvas: Canvas,
) {
  set_time_limit(240s)
  scene = Scene(seed, canvas)
  hearts = scene.night.sprites.map(sprite => sprite.form.heart)
  watch_all_night(tick => {
    open = scene.night.sprites.filter(sprite => sprite.is_open(tick))
    hearts.map(heart => scene.sky_cell(open, heart.x / 2, heart.y / 4, tick))
  })
}

// One column of `picture`, which is much quicker to paint than all of it.
fn Scene.column(self, column: Int, tick: Tick) -> List<Cell> {
  cloud = Cloud(@night, tick)
  open = @night.sprites.filter(sprite => sprite.is_open(tick))
  List.filled_by(@night.canvas.rows, row => {
    if row < @night.canvas.sky_rows() {
      @sky_cell(open, column, row, tick)
    } else {
      @storm_cell(cloud, column, row, tick)
    }
  })
}

test "a column is the same as in the whole picture" (seed: Int, tick: Tick, choice: u8) {
  scene = Scene(seed, smallest)
  column = choice % smallest.columns
  expect scene.column(column, tick) == scene.picture(tick).map(row => row[column])
}

test "the sky is clean at dusk, and shows every stain at dawn" {
  expect_every_stain_at_dawn(Scene(each(0..5), usual))
}

test "any night of any size shows every stain at dawn" (seed: Int, canvas: Canvas) {
  set_time_limit(120s)
  expect_every_stain_at_dawn(Scene(seed, canvas))
}

fn expect_every_stain_at_dawn(scene: Scene) {
  dusk_picture = scene.picture(0)
  dawn_picture = scene.picture(dawn)
  expect dusk_picture.all(row => row.all(cell => cell.shape is not :dots(_) or cell.tone == 0))
  for y, row in scene.night.paper.rows {
    for x, dot in row {
      cell = dawn_picture[y / 4][x / 2]
      bit = picture.dot_bits[y % 4 * 2 + x % 2]
      is_shown = cell.shape is :dots(bits) and (bits & bit) != 0 and cell.tone == 255
      expect is_shown == (dot is not none)
    }
  }
}

test "as each sprite opens, the cloud is glowing directly below it" {
  scene = Scene(each(0..8), usual)
  for sprite in scene.night.sprites {
    before = scene.picture(sprite.stroke.tick)
    opening = scene.picture(sprite.opens())
    gains = List.filled_by(usual.columns, column => {
      var gain = 0
      for row in usual.sky_rows()..usual.rows {
        gain += level_sum(opening[row][column].front) - level_sum(before[row][column].front)
      }

      gain
    })

    column = sprite.form.heart.x / 2
    brightest = gains.find_max_by(gain => gain) else panic("there are columns")
    expect gains[column] > 300 and (brightest - column).abs() <= 3

    heart = scene.picture(sprite.opens() + 30)[sprite.form.heart.y / 4][column].front
    expect heart.red > 200 and heart.green < 80 and heart.blue < 110
  }
}

// The picture that there would be if no sprite were still to open.
pub fn picture_without_later_sprites(scene: Scene, tick: Tick) -> Picture {
  var patches = copy scene.patches
  for edit row in patches {
    for edit patch in row {
      if patch.content is :pigment(mark) and scene.night.sprites[mark.sprite].opens() >= tick {
        patch.content = :air
      }
    }
  }

  Scene { ..scene, patches }.picture(tick)
}
