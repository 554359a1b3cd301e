usage: one-second-of-red [options]
Paints a night of red sprites above a distant storm.
  --seed N      which night to paint (default: a new one)
  --columns N   the picture's width (default: fit the terminal) (40 to 500)
  --rows N      the picture's height (default: fit the terminal) (12 to 150)
  --color NAME  24-bit, 256 colors or none (default: what the terminal has) (one of full, basic, plain)
  --speed N     on a terminal, play the night N times as fast (1 to 6) (1 by default)
  --save FILE   write the last picture to this new file, as a PNG
  -h, --help
