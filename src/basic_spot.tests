type Index = Int where 16 <= it <= 255

test "a spot soon reaches a color that it's left to reach" (earlier: List<Index>, last: Index) {
  var spot = BasicSpot(basic_color(16))
  for index in earlier { spot.show(spot.next_color(basic_color(index))) }
  wanted = basic_color(last)
  for _ in 0..3 * 20 { spot.show(spot.next_color(wanted)) }
  expect spot.color == wanted
}

test "a single swell of light isn't held up" {
  var spot = BasicSpot(basic_color(232))
  for index in [235, 238] + List.filled(15, 241) + [238, 235, 232] {
    expect spot.next_color(basic_color(index)) == basic_color(index)
    spot.show(spot.next_color(basic_color(index)))
  }
}
