const canvas = night.Canvas { columns: 80, rows: 22 }

test "the clocks start from nothing, and end on the night's totals" {
  plan = Night(1, canvas)
  clocks = Clocks { night_minutes: 485, red_ms: 1007 }
  expect clocks.night_text(0) == "0h 00m of night"
  expect clocks.red_text(plan, 0) == "0.000s of red"
  expect clocks.night_text(dawn) == "8h 05m of night" and clocks.night_label(dawn) == "8h05m"
  expect clocks.red_text(plan, dawn) == "1.007s of red"
}

test "the red clock runs for every sprite, and stands still between them" {
  seed = each(0..5)
  plan = Night(seed, canvas)
  clocks = Clocks(seed)
  var counted = 0
  for sprite in plan.sprites {
    expect clocks.red_ms_at(plan, sprite.opens()) == counted
    after = clocks.red_ms_at(plan, sprite.opens() + breath_ticks)
    expect after > counted
    counted = after
  }

  expect clocks.red_ms_at(plan, dawn) == counted
}

// All the digits in a clock's text, as one number.
fn reading(text: Str) -> Int {
  text.bytes.filter(byte => byte.is_digit()).to_int() else panic("a clock has digits")
}

test "the clocks' text never goes back, and the red's only moves while a sprite is open" (
  seed: Int,
) {
  plan = Night(seed, canvas)
  clocks = Clocks(seed)
  for tick in 0..dawn {
    expect reading(clocks.night_text(tick + 1)) >= reading(clocks.night_text(tick))
    gain = reading(clocks.red_text(plan, tick + 1)) - reading(clocks.red_text(plan, tick))
    expect if plan.sprites.any(sprite => sprite.is_open(tick)) { gain >= 0 } else { gain == 0 }
  }

  expect 960 <= reading(clocks.red_text(plan, dawn)) <= 1040
}
