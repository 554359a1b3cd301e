const crimson = Color { red: 255, green: 0, blue: 95 }
const slate = Color { red: 28, green: 27, blue: 30 }
const ink = Cell { shape: :dots(0xff), front: crimson, back: slate, tone: 255 }

test "a color is only named when it changes" {
  cells = [ink, Cell { ..ink, shape: :star }, Cell { ..ink, shape: :halves }]
  expect line(cells, :full) == "\u{1b}[48;2;28;27;30m\u{1b}[38;2;255;0;95m⣿·▀\u{1b}[0m"
  expect line(cells, :basic) == "\u{1b}[48;5;234m\u{1b}[38;5;197m⣿·▀\u{1b}[0m"
}

test "pigment that hasn't arrived prints as a space" {
  expect line([Cell { ..ink, front: slate }], :full) == "\u{1b}[48;2;28;27;30m \u{1b}[0m"
}

test "without color, dots fill in from the top and a wash is shaded" {
  tones: List<u8> = [0, 64, 128, 255]
  expect line(tones.map(tone => Cell { ..ink, tone }), :plain) == " ⠉⠛⣿"
  expect line(tones.map(tone => Cell { ..ink, shape: :halves, tone }), :plain) == " :=#"
}

test "every color has a basic one" (color: Color) { expect 16 <= color.basic_index() <= 255 }

test "each of the 256 colors is sent as itself" {
  for index in 16..256 { expect basic_color(index).basic_index() == index }
}
