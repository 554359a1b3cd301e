# One Second of Red

A thunderhead drifts along the bottom of your terminal. Now and then it glows, and a red sprite opens
high above it, runs downward, and dries to a pale stain. After a little under three minutes it's dawn,
and the painting remains, captioned with the hours of the night and the one second that was red.

## Running it

Build it with `stet release`, and then:

    out/main                                  # a new night
    out/main --seed 7                         # the same night each time, at the same size
    out/main --seed 7 < /dev/null > night.txt # just the finished painting, without color

It looks best in a large terminal with 24-bit color, and needs a font with braille. If your terminal
has 24-bit color but doesn't say so, add `--color full`. `--columns` and `--rows` set the size.

It reads commands as whole lines:

| Type | On a terminal | When the output is a pipe or a file |
|-|-|-|
| Enter | pauses, or goes on | prints the next sprite |
| `next` or `n` | plays until a sprite is at its fullest, and pauses | prints the next sprite |
| `dawn` or `d` | fades to the finished painting | prints the finished painting |
| `quit` or `q` | leaves the picture as it is | stops |
| the end of the input | plays on until dawn | prints the finished painting |

## With 256 colors

`--color basic` uses 256 colors, which is what the program often chooses inside tmux. The cloud is then
a deeper blue and violet, the sky is nearly black, and the sprites have no halo.

The steps between those colors are coarse, so these limits hold for every spot, which is a cell's text
or its background. Brightness is 0.3 red + 0.59 green + 0.11 blue.

- No spot flashes twice within two seconds. A flash is a rise of more than 10 in brightness, and then a
  fall of more than 10.
- No spot jumps to another color and back within half a second. A jump moves red, green or blue by more
  than 20, and coming within 20 of the old color counts as going back.
- No spot's brightness moves by more than 40 in one frame.

A spot waits if a change would break a limit. So it can lag by about two seconds, and the night can end
that much later. The painting that remains is the one that a pipe prints.

## What's proved

- Adding pigment to the paper never erases or covers a stain, and two sprites are always parted by a
  channel of at least 2 dots sideways or 3 dots vertically.
- In the night's plan, each sprite's heart is directly above one of the strokes, and each stroke is
  within the cloud's reach at that moment.
- From one frame to the next on a terminal, no cell changes its shape, and no level of its colors moves
  by more than 20 in 255. This is about the cells, before they're rounded to 256 colors or turned into
  text.
- With 256 colors, whatever a spot is asked to show, its colors keep the three limits above, counting 20
  frames to a second. Once a cell's dots differ from their background, they differ in every later frame.
  That a spot ever reaches the color it's asked for is only tested.
- Rounding a cell to 256 colors keeps its shape, and leaves dots that have soaked in brighter than their
  background.
- The counts behind both clocks never fall as the night goes on, and no command turns the night back.
- At dawn the red clock has counted from 960 to 1,040 thousandths of a second. That there was a sprite
  to count is checked at run time.

## What's only tested

- That the pictures are true to the plan: the cloud glows under each opening sprite, every stain is
  drawn, and none fades from sight.
- That nothing strobes in 24-bit color: no spot flashes twice within two seconds.
- That the text sent to a terminal is true to the cells and spots, a frame at a time, and so keeps their
  limits, and that it ends in the painting that a pipe prints.
- That the red clock stands still between sprites, that a seed repeats its night, and that other seeds
  differ.
- That with 256 colors the cloud is mostly blue or violet and shows its glow, and that the sprites are
  the same ones, and go from crimson to violet to pale rose or lilac.
- The sprites' shapes, the commands, the margin and the caption.

## The code

`night` plans everything from the seed, with `storm`, `sprite` and `paper`. `scene` paints any moment of
that plan, with `cloud` and `pigment`. `live` plays it through `fade` and `display`, and `stills` prints
it to a pipe. For 256 colors, `basic` rounds each picture, and `steady` shows it through a `spot` for
each color, which keeps the limits.
